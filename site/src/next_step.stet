// The card that says what a repair is waiting for, and lets this person do it if they may.
import ../../src/repairs { Detail }
import ./approval_panel { ApprovalPanel, TakeBackButton }
import ./mismatch_panel { MismatchPanel }
import ./run_panels { RunningPanel, StartPanel }
import ./trial_panel { TrialPanel }

pub view NextStep(repair: Detail) {
  <aside class="card stack next-step" aria-label="Next step">
    match repair.stage {
      :needs_trial | :trial_differs => <TrialPanel repair={repair}/>
      :needs_approval => <ApprovalPanel repair={repair}/>
      :approved => <StartPanel repair={repair}/>
      :running => <RunningPanel repair={repair}/>
      :mismatch | :explained => <MismatchPanel repair={repair}/>
      :done => {
        <h2>"Done"</h2>
        <p>"The real run changed the expected number of rows in every table."</p>
      }
      :withdrawn => {
        <h2>"Withdrawn"</h2>
        <p>"This script mustn't be run. The history says why."</p>
      }
    }
    if repair.allowed.has(:take_back_approval) { <TakeBackButton repair={repair}/> }
  </aside>
}
