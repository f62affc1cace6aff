// The rules on corrections, from writing one up to closing its original's mismatch.
part of state

fn keep_correction_rules(before: State, after: State, edit tx: saved_state.Tx) {
  is_linked = tx.keeps_rule(
    "a correction is linked for good to a repair that awaited one",
    all_saved(before, after, (was, now) => link_is_fixed(before, was, now)),
  )
  proved require is_linked

  is_awaited = tx.keeps_rule(
    "a correction is approved or started only while it's awaited",
    all_saved(before, after, (was, now) => is_still_awaited(after, was, now)),
  )
  proved require is_awaited

  is_alone = tx.keeps_rule(
    "no start leaves two corrections of one repair running",
    after.repairs.all_changes(before.repairs, (number, was, now) => {
      starts_alone(after, number, was, now else return true)
    }),
  )
  proved require is_alone

  is_put_right = tx.keeps_rule(
    "a table is corrected once, by a correction that put it right",
    after.repairs.all_changes(before.repairs, (number, was, now) => {
      is_corrected_fairly(after, number, was, now else return true)
    }),
  )
  proved require is_put_right

  closes_original = tx.keeps_rule(
    "putting a table right closes the original's mismatch",
    all_changed(before, after, (was, now) => closes_its_original(after, was, now)),
  )
  proved require closes_original
}

fn link_is_fixed(before: State, was: Repair?, now: Repair) -> Bool {
  if was is some(earlier) { return now.corrects == earlier.corrects }
  original = before.repairs.get(now.corrects else return true) else return false
  original.run is some(run)
    and run.explanations.any((table, _) => awaits_correction(original, table))
}

fn is_still_awaited(db: State, was: Repair?, now: Repair) -> Bool {
  if now.corrects is none or not is_newly_approved_or_started(was, now) { return true }
  now.plan.expected.any((table, _) => original_awaits(db, now, table))
}

// This reads every repair, and doesn't rely on the index that the mutations use.
fn starts_alone(db: State, number: Int, was: Repair?, now: Repair) -> Bool {
  if now.corrects is none or not is_new(was?.start, now.start) { return true }
  db.repairs.all().to_list().all(((other, it)) => {
    other == number or it.corrects != now.corrects or it.start is none or it.run is not none
  })
}

fn is_corrected_fairly(db: State, number: Int, was: Repair?, now: Repair) -> Bool {
  earlier = was?.run?.corrected_by else Map()
  later = now.run?.corrected_by else Map()
  earlier.all((table, by) => later.get(table) == by) and later.all((table, by) => {
    if earlier.has(table) { return true }
    correction = db.repairs.get(by) else return false
    awaits_correction(was else return false, table)
      and correction.corrects == number
      and is_settled(correction, table)
  })
}

fn closes_its_original(db: State, was: Repair, now: Repair) -> Bool {
  now.plan.expected.all((table, _) => {
    is_settled(was, table) or not is_settled(now, table) or not original_awaits(db, now, table)
  })
}
