// The rules on approvals.
part of state

fn keep_approval_rules(before: State, after: State, edit tx: saved_state.Tx) {
  is_by_lead = tx.keeps_rule(
    "only a lead approves, and never their own repair",
    all_saved(before, after, (was, now) => is_approved_by_lead(tx.user_id, tx.role, was, now)),
  )
  proved require is_by_lead

  stands_until_ended = tx.keeps_rule(
    "only a lead or an edit ends an approval",
    all_changed(before, after, (was, now) => approval_stands(tx.role, was, now)),
  )
  proved require stands_until_ended
}

fn is_approved_by_lead(user_id: Str, rank: Int, was: Repair?, now: Repair) -> Bool {
  approval = now.approval else return true
  was?.approval == approval
    or (approval.by == user_id and rank >= Role.lead.rank() and is_colleague(user_id, now))
}

// An approval ends with an edit, or when a lead takes it back. It's never swapped for another.
fn approval_stands(rank: Int, was: Repair, now: Repair) -> Bool {
  if was.approval is none or now.approval == was.approval { return true }
  now.approval is none and (now.plan != was.plan or rank >= Role.lead.rank())
}

// `State.invariants` asks this of every repair.
fn approval_is_backed(repair: Repair) -> Bool {
  if repair.approval is none { return true }
  trial = repair.trial else return false
  is_colleague(trial.by, repair) and are_expected(repair.plan, trial.counts)
}
