// The card that says what a repair is waiting for, and lets this person do it if they may.
import ../../share/corrections
import ../../src/repairs { Detail }
import ./approval_panel { ApprovalPanel, TakeBackButton }
import ./edited_card { UnlessEdited }
import ./mismatch_panel { MismatchPanel }
import ./run_panels { RunningPanel, StartPanel }
import ./trial_panel { TrialForm, TrialPanel }

pub view NextStep(repair: Detail) {
  <aside class="card stack next-step" aria-label="Next step">
    <UnlessEdited repair={repair}>
      if corrections.should_be_withdrawn(repair.stage, repair.unawaited_by) {
        <UnawaitedPanel repair={repair}/>
      } else {
        <StagePanel repair={repair}/>
      }
    </UnlessEdited>
    if repair.allowed.has(:take_back_approval) { <TakeBackButton repair={repair}/> }
  </aside>
}

view UnawaitedPanel(repair: Detail) {
  <h2>"Nothing to correct"</h2>
  <p>
    "It can't be approved or started unless its original awaits a correction in a table that it lists. {repair.author} should withdraw it."
  </p>
  if repair.allowed.has(:record_trial) {
    <details>
      <summary>"Record a trial anyway"</summary>
      <TrialForm repair={repair}/>
    </details>
  }
}

view StagePanel(repair: Detail) {
  match repair.stage {
    :needs_trial | :trial_differs => <TrialPanel repair={repair}/>
    :needs_approval => <ApprovalPanel repair={repair}/>
    :approved => <StartPanel repair={repair}/>
    :running => <RunningPanel repair={repair}/>
    :mismatch | :needs_correcting | :explained | :corrected => <MismatchPanel repair={repair}/>
    :done => {
      <h2>"Done"</h2>
      <p>"The real run changed the expected number of rows in every table."</p>
    }
    :withdrawn => {
      <h2>"Withdrawn"</h2>
      <p>"This script mustn't be run. The history says why."</p>
    }
  }
}
