// The card that says what a repair is waiting for, and lets this person do it if they may.
import ../../src/repairs { Detail }
import ./trial_panel { TrialPanel }

pub view NextStep(repair: Detail) {
  <aside class="card stack next-step" aria-label="Next step">
    match repair.stage {
      :needs_trial | :trial_differs => <TrialPanel repair={repair}/>
      :needs_approval => <h2>"Waiting for a lead"</h2>
    }
  </aside>
}
