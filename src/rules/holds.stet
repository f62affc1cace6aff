// The rule on holds, and the harm that must never come of lifting one.
part of state

fn keep_hold_rules(before: State, after: State, edit tx: saved_state.Tx) {
  waits_for_holds = tx.keeps_rule(
    "no repair is approved or started while its table is held",
    all_saved(before, after, (was, now) => respects_holds(after, was, now)),
  )
  proved require waits_for_holds
}

// This reads every repair, and doesn't rely on the index that the mutations use.
fn respects_holds(db: State, was: Repair?, now: Repair) -> Bool {
  // The mutations' proofs are in terms of `is_held`, and this takes them the rest of the way.
  claim if not db.is_held(now) { result }

  if not is_newly_approved_or_started(was, now) { return true }

  named = script_names.of(now.plan.script)
  db.repairs.all().values().all(other => {
    run = other.run else return true
    (other.plan.expected.keys() + run.counts.keys()).all(table => {
      is_held = is_unexplained(other, table)
        or (awaits_correction(other, table) and not original_awaits(db, now, table))
      not (is_held and (now.plan.expected.has(table) or named.has(table)))
    })
  })
}

// This is the harm that the rules on explanations and corrections are there to prevent: that a
// table comes off hold on one person's word, or that a closed mismatch holds it again.
spec fn State.eases_no_hold_alone(self, before: State, user_id: Str, rank: Int) -> Bool {
  every number: Int {
    every table: TableName { @eases_hold_fairly(before, user_id, rank, number, table) }
  }
}

spec fn State.eases_hold_fairly(
  self,
  before: State,
  user_id: Str,
  rank: Int,
  number: Int,
  table: TableName,
) -> Bool {
  was = before.repairs.row(number) else return true
  now = @repairs.row(number) else return false
  is_unchanged = is_unexplained(now, table) == is_unexplained(was, table)
    and has_open_mismatch(now, table) == has_open_mismatch(was, table)
  is_accepted = offer_on(was, table) is some(offer)
    and explanation_of(now, table)?.acceptance?.by == user_id
    and rank >= Role.lead.rank()
    and user_id != offer.by
    and is_colleague(user_id, was)
  is_put_right = awaits_correction(was, table)
    and corrector_of(now, table) is some(by)
    and @repairs.row(by) is some(correction)
    and correction.corrects == number
    and is_settled(correction, table)
  was.run is none
    or is_unchanged
    or (has_open_mismatch(was, table) and (is_accepted or is_put_right))
}
