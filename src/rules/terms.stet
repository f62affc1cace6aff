// What the rules in this folder are written in. Apart from reading a script, they share no code
// with the mutations' checks, so that one slip can't get past both.
part of state

// Tests each repair that a change added or changed. `was` is none for one that it added.
fn all_saved(before: State, after: State, is_fair: fn(Repair?, Repair) -> Bool) -> Bool {
  after.repairs.all_changes(before.repairs, (_, was, now) => is_fair(was, now else return true))
}

// The same for just those that were there before.
fn all_changed(before: State, after: State, is_fair: fn(Repair, Repair) -> Bool) -> Bool {
  after.repairs.all_changes(before.repairs, (_, was, now) => {
    is_fair(was else return true, now else return true)
  })
}

// ## People

// Someone who isn't its author, and wrote no version of it.
fn is_colleague(user_id: Str, repair: Repair) -> Bool {
  user_id != repair.author_id
    and repair.first_author_id != user_id
    and not repair.editor_ids.has(user_id)
}

fn is_author_or_lead(user_id: Str, rank: Int, repair: Repair) -> Bool {
  user_id == repair.author_id or rank >= Role.lead.rank()
}

// ## Steps

fn is_new(was: Stamp?, now: Stamp?) -> Bool { now is not none and now != was }

fn is_newly_approved_or_started(was: Repair?, now: Repair) -> Bool {
  is_new(was?.approval, now.approval) or is_new(was?.start, now.start)
}

fn is_reworded(was: Repair, now: Repair) -> Bool {
  now.title != was.title or now.reason != was.reason
}

fn are_expected(plan: Plan, counts: Counts) -> Bool {
  plan.expected.all((table, rows) => (counts.get(table) else 0) == rows)
    and counts.all((table, rows) => (plan.expected.get(table) else 0) == rows)
}

// ## Mismatches

fn is_unexplained(repair: Repair, table: TableName) -> Bool {
  run = repair.run else return false
  (repair.plan.expected.get(table) else 0) != (run.counts.get(table) else 0)
    and not run.explanations.has(table)
}

fn awaits_correction(repair: Repair, table: TableName) -> Bool {
  run = repair.run else return false
  (repair.plan.expected.get(table) else 0) != (run.counts.get(table) else 0)
    and run.explanations.get(table)?.acceptance?.finding == Finding.needs_correcting
    and not run.corrected_by.has(table)
}

fn has_open_mismatch(repair: Repair, table: TableName) -> Bool {
  is_unexplained(repair, table) or awaits_correction(repair, table)
}

fn original_awaits(db: State, correction: Repair, table: TableName) -> Bool {
  original = db.repairs.get(correction.corrects else return false) else return false
  awaits_correction(original, table)
}

// It expected to change some rows, and either changed that many or has had its mismatch closed.
fn is_settled(repair: Repair, table: TableName) -> Bool {
  repair.run is not none
    and (repair.plan.expected.get(table) else 0) > 0
    and not has_open_mismatch(repair, table)
}

fn offer_on(repair: Repair, table: TableName) -> Offer? { repair.run?.offers.get(table) }

fn explanation_of(repair: Repair, table: TableName) -> Explanation? {
  repair.run?.explanations.get(table)
}

fn corrector_of(repair: Repair, table: TableName) -> Int? { repair.run?.corrected_by.get(table) }

fn is_acceptance_of(offer: Offer, explanation: Explanation) -> Bool {
  explanation.by == offer.by
    and explanation.at == offer.at
    and explanation.text == offer.text
    and explanation.acceptance?.finding == offer.finding
}
