// What there is to do once a trial agrees.
import calls
import ../../src/approvals
import ../../src/repairs { Detail }
import ./reason_button { ReasonButton }
import ./trial_panel { TrialForm }

pub view ApprovalPanel(repair: Detail) {
  live decision = calls.deciding_on(repair.revision)

  <h2>
    if repair.allowed.has(:approve) {
      "Ready for your approval"
    } else if repair.holds.is_empty() {
      "Waiting for a lead"
    } else {
      "Waiting for the hold to lift"
    }
  </h2>
  <p>
    "{repair.trial?.by.name else ""} got the expected counts in every table. An approval covers this exact script and those counts."
  </p>
  if repair.differing_trials > 0 {
    <p class="alert warning">
      "{repair.differing_trials.with_noun("earlier trial", "earlier trials")} of this version got other counts. See the history."
    </p>
  }
  if repair.allowed.has(:approve) {
    <button class="primary" on.click={await Server.approvals.approve(@decision.seen)}>
      "Approve version {repair.version}"
    </button>
  }
  if repair.allowed.has(:record_trial) {
    <details>
      <summary>"Record another trial"</summary>
      <TrialForm repair={repair}/>
    </details>
  }
}

pub view TakeBackButton(repair: Detail) {
  live decision = calls.deciding_on(repair.revision)

  <ReasonButton
    label="Take back the approval"
    question="Take back this approval?"
    detail="The repair can't be run until a lead approves it again."
    accept="Take it back"
    on.send={await Server.approvals.take_back(@decision.seen, value)}
  />
}
