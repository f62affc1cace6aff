// The rule on withdrawing a repair.
part of state

fn keep_withdrawal_rules(before: State, after: State, edit tx: saved_state.Tx) {
  is_for_good = tx.keeps_rule(
    "the author or a lead withdraws a repair, before its run and for good",
    all_saved(before, after, (was, now) => withdrawal_is_final(tx.user_id, tx.role, was, now)),
  )
  proved require is_for_good
}

fn withdrawal_is_final(user_id: Str, rank: Int, was: Repair?, now: Repair) -> Bool {
  if was is some(earlier) and earlier.withdrawal is not none and earlier.run is none {
    return now == earlier
  }

  withdrawal = now.withdrawal else return true
  was?.withdrawal == withdrawal
    or (now.start is none and withdrawal.by == user_id and is_author_or_lead(user_id, rank, now))
}
