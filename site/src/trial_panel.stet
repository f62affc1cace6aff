// What there is to do while a repair needs a trial, or could have another.
import calls
import ../../src/repairs { Detail }
import ../../src/trials { Version }
import ./layout { Field }
import ./result_fields { ResultFields }

pub view TrialPanel(repair: Detail) {
  if repair.stage is :trial_differs {
    <h2>"The trial got other counts"</h2>
    <p>"It can't be approved until {repair.author} edits it, or a new trial agrees."</p>
  } else if repair.allowed.has(:record_trial) {
    <h2>"Try it elsewhere"</h2>
    <p>
      "Run version {repair.version} on a copy of the database, and enter the rows that it changed."
    </p>
  } else {
    <h2>"Waiting for a trial"</h2>
    <p>
      "Ask a colleague to try it on a copy of the database. You can't enter the trial of your own repair, or of one that you wrote."
    </p>
  }
  if repair.stage is :needs_trial and repair.trial is not none {
    <p class="alert warning">
      "{repair.author} tried it before becoming its author, so that trial doesn't count."
    </p>
  }
  if repair.allowed.has(:record_trial) { <TrialForm repair={repair}/> }
}

// The form starts over at each version, so that counts from one aren't sent for the next.
pub view TrialForm(repair: Detail) {
  live decision = calls.deciding_on(Version { number: repair.number, version: repair.version })

  <form
    key={repair.version}
    on.submit={
      await Server.trials.record(@decision.seen, form)
      form.reset()
    }
  >
    <ResultFields expected={repair.expected}/>
    <Field
      label="Where you tried it"
      name="place"
      placeholder="Staging, with last night's data"
      required
    />
    <button class="primary">"Record the trial"</button>
  </form>
}
