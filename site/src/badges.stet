import icons { Icon }
import ../../share/stages { Stage }

pub view StageBadge(stage: Stage, is_held: Bool) {
  <span class="badges">
    <span class="badge stage {stage.tone}">{stage.label}</span>
    if is_held {
      <span class="badge danger held"><Icon name={icons.lock}/>"On hold"</span>
    }
  </span>
}
