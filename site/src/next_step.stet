// The card that says what a repair is waiting for, and lets this person do it if they may.
import ../../share/corrections
import ../../src/known_versions
import ../../src/repairs { Detail }
import ./approval_panel { ApprovalPanel, TakeBackButton }
import ./mismatch_panel { MismatchPanel }
import ./run_panels { RunningPanel, StartPanel }
import ./trial_panel { TrialForm, TrialPanel }

pub view NextStep(repair: Detail) {
  // The page follows the author's edits, which someone who has already read or run the script may
  // not notice. This is kept here because the panels, and their decisions, come and go.
  var known_here = repair.version

  // The server's memory covers earlier visits, and this page's covers going on in another tab.
  live earlier_known = if repair.known_version is some(known) and known < repair.version {
    some(known)
  } else {
    none
  }

  live last_read = @earlier_known else @known_here

  // An author is told of someone else's edit even before there's a run to start.
  live must_be_told = repair.allowed.any(step => {
    step is :record_trial | :approve | :start_run
      or (step is :revise and @earlier_known is not none)
  })

  // A call gives up in a long outage, and the reader has seen the script all the same.
  task note_opening {
    run while repair.known_version is none

    loop {
      await Server.known_versions.open(repair.number, @known_here) catch _ {}
      await sleep(5s)
    }
  }

  <aside class="card stack next-step" aria-label="Next step">
    if repair.version != @last_read and @must_be_told {
      <h2>"It has been edited"</h2>
      <p class="alert warning">
        "Version {repair.version} has replaced version {@last_read} since you last read it. Read its script and its counts before you go on."
      </p>
      <button
        on.click={
          version = repair.version  // A newer one may come with the answer.
          await Server.known_versions.go_on(repair.number, version)
          @known_here = version
        }
      >
        "Go on with version {repair.version}"
      </button>
    } else if corrections.should_be_withdrawn(repair.stage, repair.unawaited_by) {
      <UnawaitedPanel repair={repair}/>
    } else {
      <StagePanel repair={repair}/>
    }
    if repair.allowed.has(:take_back_approval) { <TakeBackButton repair={repair}/> }
  </aside>
}

view UnawaitedPanel(repair: Detail) {
  <h2>"Nothing to correct"</h2>
  <p>
    "It can't be approved or started unless its original awaits a correction in a table that it lists. {repair.author} should withdraw it."
  </p>
  if repair.allowed.has(:record_trial) {
    <details>
      <summary>"Record a trial anyway"</summary>
      <TrialForm repair={repair}/>
    </details>
  }
}

view StagePanel(repair: Detail) {
  match repair.stage {
    :needs_trial | :trial_differs => <TrialPanel repair={repair}/>
    :needs_approval => <ApprovalPanel repair={repair}/>
    :approved => <StartPanel repair={repair}/>
    :running => <RunningPanel repair={repair}/>
    :mismatch | :needs_correcting | :explained | :corrected => <MismatchPanel repair={repair}/>
    :done => {
      <h2>"Done"</h2>
      <p>"The real run changed the expected number of rows in every table."</p>
    }
    :withdrawn => {
      <h2>"Withdrawn"</h2>
      <p>"This script mustn't be run. The history says why."</p>
    }
  }
}
