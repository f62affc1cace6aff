import ../../share/stages { Stage }

pub view StageBadge(stage: Stage) {
  <span class="badge stage {stage.tone}">{stage.label}</span>
}
