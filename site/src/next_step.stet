// The card that says what a repair is waiting for, and lets this person do it if they may.
import ../../src/repairs { Detail }
import ./approval_panel { ApprovalPanel, TakeBackButton }
import ./trial_panel { TrialPanel }

pub view NextStep(repair: Detail) {
  <aside class="card stack next-step" aria-label="Next step">
    match repair.stage {
      :needs_trial | :trial_differs => <TrialPanel repair={repair}/>
      :needs_approval => <ApprovalPanel repair={repair}/>
      :approved => <h2>"Approved"</h2>
    }
    if repair.allowed.has(:take_back_approval) { <TakeBackButton repair={repair}/> }
  </aside>
}
