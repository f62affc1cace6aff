// The rules on starting a run, calling it off and recording it.
part of state

fn keep_run_rules(before: State, after: State, edit tx: saved_state.Tx) {
  is_as_approved = tx.keeps_rule(
    "a repair is run only as it was approved",
    all_saved(before, after, (was, now) => runs_as_approved(tx.user_id, was, now)),
  )
  proved require is_as_approved

  is_recorded_once = tx.keeps_rule(
    "a run's counts are recorded once, by its author or a lead",
    all_saved(before, after, (was, now) => run_is_final(tx.user_id, tx.role, was, now)),
  )
  proved require is_recorded_once

  is_called_off_in_time = tx.keeps_rule(
    "the author or a lead calls off a run, before it's recorded",
    all_changed(before, after, (was, now) => start_stands(tx.user_id, tx.role, was, now)),
  )
  proved require is_called_off_in_time
}

fn runs_as_approved(user_id: Str, was: Repair?, now: Repair) -> Bool {
  earlier = was else return now.start is none and now.run is none
  is_locked = earlier.start is not none or earlier.run is not none
  is_same =
    now.plan == earlier.plan and now.trial == earlier.trial and now.approval == earlier.approval
  if is_locked and not is_same { return false }

  start = now.start else return true
  earlier.start == start
    or (is_same and now.approval is not none and start.by == user_id and user_id == now.author_id)
}

fn run_is_final(user_id: Str, rank: Int, was: Repair?, now: Repair) -> Bool {
  match (was?.run, now.run) {
    (none, none) => true
    (none, some(run)) =>
      was?.start is not none and run.by == user_id and is_author_or_lead(user_id, rank, now)
    (some(_), none) => false
    (some(earlier), some(run)) =>
      run.by == earlier.by and run.at == earlier.at and run.counts == earlier.counts
  }
}

fn start_stands(user_id: Str, rank: Int, was: Repair, now: Repair) -> Bool {
  if was.start is none or now.start == was.start { return true }
  now.start is none and now.run is none and is_author_or_lead(user_id, rank, now)
}

// This is the harm that the other rules are there to prevent, whatever the order of the steps.
// `State.invariants` asks it of every repair.
fn has_second_person(repair: Repair) -> Bool {
  approval = repair.approval else return repair.start is none and repair.run is none
  is_colleague(approval.by, repair)
    and repair.trial is some(trial)
    and is_colleague(trial.by, repair)
}
