// What the desk and the page make of a correction's obstacles. A repair that has been run or
// withdrawn has none.
import ./stages { Stage }

// `unawaited_by` is its original, if that awaits no correction in a table that it lists. One that's
// running can't be withdrawn, and has to be recorded or called off.
pub fn should_be_withdrawn(stage: Stage, unawaited_by: Int?) -> Bool {
  unawaited_by is not none and stage is not :running
}

// The other correction that this one has to wait for. Once it has started it waits for nothing, and
// `running_correction` is usually the repair itself.
pub fn waits_for(stage: Stage, running_correction: Int?) -> Int? {
  if stage is :running { none } else { running_correction }
}
