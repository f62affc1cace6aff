// The rules on trials.
part of state

fn keep_trial_rules(before: State, after: State, edit tx: saved_state.Tx) {
  is_by_colleague = tx.keeps_rule(
    "a trial is entered by someone other than the author",
    all_saved(before, after, (was, now) => is_tried_by_colleague(tx.user_id, was, now)),
  )
  proved require is_by_colleague

  stands_until_replaced = tx.keeps_rule(
    "a trial stands until an edit, or a new one before approval",
    all_changed(before, after, (was, now) => trial_stands(was, now)),
  )
  proved require stands_until_replaced
}

fn is_tried_by_colleague(user_id: Str, was: Repair?, now: Repair) -> Bool {
  trial = now.trial else return true
  was?.trial == trial or (trial.by == user_id and is_colleague(user_id, now))
}

// A lead approves a trial that was already saved, so the two never change together.
fn trial_stands(was: Repair, now: Repair) -> Bool {
  if now.trial == was.trial { return true }
  if now.trial is none { return now.plan != was.plan }
  was.approval is none and now.approval is none
}
