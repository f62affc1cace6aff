// The rules on giving a repair to another author.
part of state

fn keep_handover_rules(before: State, after: State, edit tx: saved_state.Tx) {
  is_by_lead_in_time = tx.keeps_rule(
    "only a lead hands a repair over, before its run starts",
    all_changed(before, after, (was, now) => is_handed_over_by_lead(tx.role, was, now)),
  )
  proved require is_by_lead_in_time

  changes_only_author = tx.keeps_rule(
    "a handover changes only the author",
    all_changed(before, after, (was, now) => handover_keeps_the_rest(was, now)),
  )
  proved require changes_only_author
}

fn is_handed_over_by_lead(rank: Int, was: Repair, now: Repair) -> Bool {
  if now.author_id == was.author_id { return true }
  rank >= Role.lead.rank() and was.start is none and was.run is none and was.withdrawal is none
}

fn handover_keeps_the_rest(was: Repair, now: Repair) -> Bool {
  now.author_id == was.author_id
    or now == Repair { ..was, author_id: now.author_id, first_author_id: now.first_author_id }
}
