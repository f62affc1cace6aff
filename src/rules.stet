// The rules in NOTES.md, each as a test of one repair before and after a change. Apart from reading
// a script, they share no code with the mutations' checks, so that one slip can't get past both.
part of state

fn is_written_by(user_id: Str, was: Repair?, now: Repair) -> Bool {
  earlier = was else return now.author_id == user_id
  is_same = earlier.title == now.title and earlier.reason == now.reason and earlier.plan == now.plan
  is_same or (earlier.author_id == user_id and now.author_id == user_id)
}

fn is_handed_over_by_lead(rank: Int, was: Repair, now: Repair) -> Bool {
  if now.author_id == was.author_id { return true }
  rank >= Role.lead.rank() and was.start is none and was.run is none and was.withdrawal is none
}

fn handover_keeps_the_rest(was: Repair, now: Repair) -> Bool {
  now.author_id == was.author_id
    or now == Repair { ..was, author_id: now.author_id, first_author_id: now.first_author_id }
}

// The rules that ask for a second person go by this record.
fn remembers_writers(user_id: Str, was: Repair?, now: Repair) -> Bool {
  earlier = was else return now.first_author_id is none and now.editor_ids.is_empty()
  is_edited = now.plan != earlier.plan
  (now.first_author_id else now.author_id) == (earlier.first_author_id else earlier.author_id)
    and earlier.editor_ids.all(id => now.editor_ids.has(id))
    and now.editor_ids.all(id => earlier.editor_ids.has(id) or (is_edited and id == user_id))
    and (not is_edited or now.editor_ids.has(user_id))
}

// Someone who isn't its author, and wrote no version of it.
fn is_colleague(user_id: Str, repair: Repair) -> Bool {
  user_id != repair.author_id
    and repair.first_author_id != user_id
    and not repair.editor_ids.has(user_id)
}

// Only the listed tables are sure to be counted. A repair that was saved when fewer forms of script
// were known can still take its other steps.
fn lists_its_tables(was: Repair?, now: Repair) -> Bool {
  if was is some(earlier) and earlier.plan == now.plan and not is_reworded(earlier, now) {
    return true
  }

  sql_writes.tables(now.plan.script).all(table => now.plan.expected.has(table))
}

fn is_tried_by_colleague(user_id: Str, was: Repair?, now: Repair) -> Bool {
  trial = now.trial else return true
  was?.trial == trial or (trial.by == user_id and is_colleague(user_id, now))
}

fn is_approved_by_lead(user_id: Str, rank: Int, was: Repair?, now: Repair) -> Bool {
  approval = now.approval else return true
  was?.approval == approval
    or (approval.by == user_id and rank >= Role.lead.rank() and is_colleague(user_id, now))
}

fn signs_known_version(
  before: State,
  user_id: Text,
  number: Int,
  was: Repair?,
  now: Repair,
) -> Bool {
  is_newly_tried = now.trial is not none and now.trial != was?.trial
  is_signed_off =
    is_newly_tried or is_new(was?.approval, now.approval) or is_new(was?.start, now.start)
  not (is_signed_off and knows_only_earlier(before, user_id, number, now))
}

// Someone who knows no version at all has no edit to be told of.
fn knows_only_earlier(db: State, user_id: Text, number: Int, repair: Repair) -> Bool {
  knows_some_version(db, user_id, number, repair)
    and not knows_some_version(db, user_id, number, repair, from: repair.plan.version)
}

// They know the version that's saved as known to them, and each that they wrote. A colleague wrote
// none, so a trial or an approval doesn't read the history.
fn knows_some_version(
  db: State,
  user_id: Text,
  number: Int,
  repair: Repair,
  from: Int = Int.min_value(),
) -> Bool {
  if db.known_versions.get((user_id, number)) is some(version) and version >= from { return true }
  not is_colleague(user_id, repair) and db.history.all().under(number).values().any(entry => {
    entry.by == user_id and entry.event is :planned(plan) and plan.version >= from
  })
}

fn edit_cancels(was: Repair, now: Repair) -> Bool {
  now.plan == was.plan
    or (now.plan.version > was.plan.version and now.trial is none and now.approval is none)
}

// This reads every repair, and doesn't rely on the index that the mutations use.
fn respects_holds(db: State, was: Repair?, now: Repair) -> Bool {
  is_newly_approved = now.approval is not none and now.approval != was?.approval
  is_newly_started = now.start is not none and now.start != was?.start
  if not (is_newly_approved or is_newly_started) { return true }

  named = script_names.of(now.plan.script)
  db.repairs.all().values().all(other => {
    run = other.run else return true
    (other.plan.expected.keys() + run.counts.keys()).all(table => {
      is_held = is_unexplained(other, table)
        or (awaits_correction(other, table) and not original_awaits(db, now, table))
      not (is_held and (now.plan.expected.has(table) or named.has(table)))
    })
  })
}

fn original_awaits(db: State, correction: Repair, table: TableName) -> Bool {
  original = db.repairs.get(correction.corrects else return false) else return false
  awaits_correction(original, table)
}

fn is_still_awaited(db: State, was: Repair?, now: Repair) -> Bool {
  is_signed_off = is_new(was?.approval, now.approval) or is_new(was?.start, now.start)
  if now.corrects is none or not is_signed_off { return true }
  now.plan.expected.any((table, _) => original_awaits(db, now, table))
}

// This too reads every repair, and not the index.
fn starts_alone(db: State, number: Int, was: Repair?, now: Repair) -> Bool {
  if now.corrects is none or not is_new(was?.start, now.start) { return true }
  db.repairs.all().to_list().all(((other, it)) => {
    other == number or it.corrects != now.corrects or it.start is none or it.run is not none
  })
}

fn link_is_fixed(before: State, was: Repair?, now: Repair) -> Bool {
  if was is some(earlier) { return now.corrects == earlier.corrects }
  original = before.repairs.get(now.corrects else return true) else return false
  original.run is some(run)
    and run.explanations.any((table, _) => awaits_correction(original, table))
}

fn is_unexplained(repair: Repair, table: TableName) -> Bool {
  run = repair.run else return false
  (repair.plan.expected.get(table) else 0) != (run.counts.get(table) else 0)
    and not run.explanations.has(table)
}

fn awaits_correction(repair: Repair, table: TableName) -> Bool {
  run = repair.run else return false
  (repair.plan.expected.get(table) else 0) != (run.counts.get(table) else 0)
    and run.explanations.get(table)?.acceptance?.finding == Finding.needs_correcting
    and not run.corrected_by.has(table)
}

fn has_open_mismatch(repair: Repair, table: TableName) -> Bool {
  is_unexplained(repair, table) or awaits_correction(repair, table)
}

fn runs_as_approved(user_id: Str, was: Repair?, now: Repair) -> Bool {
  earlier = was else return now.start is none and now.run is none
  is_locked = earlier.start is not none or earlier.run is not none
  is_same =
    now.plan == earlier.plan and now.trial == earlier.trial and now.approval == earlier.approval
  if is_locked and not is_same { return false }

  start = now.start else return true
  earlier.start == start
    or (is_same and now.approval is not none and start.by == user_id and user_id == now.author_id)
}

fn run_is_final(user_id: Str, rank: Int, was: Repair?, now: Repair) -> Bool {
  match (was?.run, now.run) {
    (none, none) => true
    (none, some(run)) =>
      was?.start is not none and run.by == user_id and is_author_or_lead(user_id, rank, now)
    (some(_), none) => false
    (some(earlier), some(run)) =>
      run.by == earlier.by and run.at == earlier.at and run.counts == earlier.counts
  }
}

fn is_offered_by_author_or_lead(user_id: Str, rank: Int, was: Repair?, now: Repair) -> Bool {
  run = now.run else return true
  run.offers.all((table, offer) => {
    was?.run?.offers.get(table) == offer
      or (offer.by == user_id and is_author_or_lead(user_id, rank, now))
  })
}

// What counts as a table's explanation changes only to the one that was waiting, word for word.
fn is_decided_by_second_lead(user_id: Str, rank: Int, was: Repair, now: Repair) -> Bool {
  earlier = was.run else return true
  later = now.run else return true
  earlier.explanations.all((table, _) => later.explanations.has(table))
    and earlier.offers.all(
      (table, offer) => later.offers.has(table) or is_second_lead(user_id, rank, was, offer)
    )
    and later.explanations.all((table, explanation) => {
      if earlier.explanations.get(table) == explanation { return true }
      offer = earlier.offers.get(table) else return false
      is_second_lead(user_id, rank, was, offer)
        and is_acceptance_of(offer, explanation)
        and explanation.acceptance?.by == user_id
        and not later.offers.has(table)
    })
}

fn is_second_lead(user_id: Str, rank: Int, repair: Repair, offer: Offer) -> Bool {
  rank >= Role.lead.rank() and is_colleague(user_id, repair) and user_id != offer.by
}

fn is_acceptance_of(offer: Offer, explanation: Explanation) -> Bool {
  explanation.by == offer.by
    and explanation.at == offer.at
    and explanation.text == offer.text
    and explanation.acceptance?.finding == offer.finding
}

fn is_corrected_fairly(db: State, number: Int, was: Repair?, now: Repair) -> Bool {
  earlier = was?.run?.corrected_by else Map()
  later = now.run?.corrected_by else Map()
  earlier.all((table, by) => later.get(table) == by) and later.all((table, by) => {
    if earlier.has(table) { return true }
    correction = db.repairs.get(by) else return false
    awaits_correction(was else return false, table)
      and correction.corrects == number
      and is_settled(correction, table)
  })
}

fn closes_its_original(db: State, was: Repair, now: Repair) -> Bool {
  now.plan.expected.all((table, _) => {
    is_settled(was, table) or not is_settled(now, table) or not original_awaits(db, now, table)
  })
}

// It expected to change some rows, and either changed that many or has had its mismatch closed.
fn is_settled(repair: Repair, table: TableName) -> Bool {
  repair.run is not none
    and (repair.plan.expected.get(table) else 0) > 0
    and not has_open_mismatch(repair, table)
}

fn withdrawal_is_final(user_id: Str, rank: Int, was: Repair?, now: Repair) -> Bool {
  if was is some(earlier) and earlier.withdrawal is not none and earlier.run is none {
    return now == earlier
  }

  withdrawal = now.withdrawal else return true
  was?.withdrawal == withdrawal
    or (now.start is none and withdrawal.by == user_id and is_author_or_lead(user_id, rank, now))
}

// An approval ends with an edit, or when a lead takes it back. It's never swapped for another.
fn approval_stands(rank: Int, was: Repair, now: Repair) -> Bool {
  if was.approval is none or now.approval == was.approval { return true }
  now.approval is none and (now.plan != was.plan or rank >= Role.lead.rank())
}

fn start_stands(user_id: Str, rank: Int, was: Repair, now: Repair) -> Bool {
  if was.start is none or now.start == was.start { return true }
  now.start is none and now.run is none and is_author_or_lead(user_id, rank, now)
}

// A lead approves a trial that was already saved, so the two never change together.
fn trial_stands(was: Repair, now: Repair) -> Bool {
  if now.trial == was.trial { return true }
  if now.trial is none { return now.plan != was.plan }
  was.approval is none and now.approval is none
}

// Otherwise a table could be explained in advance, and its mismatch would never hold anything.
fn explains_only_mismatches(was: Repair?, now: Repair) -> Bool {
  run = now.run else return true
  earlier = was else return run.offers.is_empty() and run.explanations.is_empty()
  run.offers.all(
    (table, offer) => offer_on(earlier, table) == offer or has_open_mismatch(earlier, table)
  )
    and run.explanations.all(
      (table, it) => explanation_of(earlier, table) == it or has_open_mismatch(earlier, table)
    )
}

fn offer_on(repair: Repair, table: TableName) -> Offer? { repair.run?.offers.get(table) }

fn explanation_of(repair: Repair, table: TableName) -> Explanation? {
  repair.run?.explanations.get(table)
}

fn corrector_of(repair: Repair, table: TableName) -> Int? { repair.run?.corrected_by.get(table) }

fn is_dated(time: Moment, was: Repair?, now: Repair) -> Bool {
  now.written_at == (was?.written_at else time)
    and (now.trial is none or now.trial == was?.trial or now.trial?.at == time)
    and is_stamped(time, was?.approval, now.approval)
    and is_stamped(time, was?.start, now.start)
    and is_stamped(time, was?.withdrawal, now.withdrawal)
    and (now.run is none or now.run?.at == (was?.run?.at else time))
    and are_explanations_dated(time, was, now)
}

fn are_explanations_dated(time: Moment, was: Repair?, now: Repair) -> Bool {
  run = now.run else return true
  run.offers.all((table, it) => was?.run?.offers.get(table) == it or it.at == time)
    and run.explanations.all(
      (table, it) => was?.run?.explanations.get(table) == it or it.acceptance?.at == time
    )
}

fn is_stamped(time: Moment, was: Stamp?, now: Stamp?) -> Bool {
  now is none or now == was or now?.at == time
}

fn is_author_or_lead(user_id: Str, rank: Int, repair: Repair) -> Bool {
  user_id == repair.author_id or rank >= Role.lead.rank()
}

fn approval_is_backed(repair: Repair) -> Bool {
  if repair.approval is none { return true }
  trial = repair.trial else return false
  is_colleague(trial.by, repair) and are_expected(repair.plan, trial.counts)
}

fn are_expected(plan: Plan, counts: Counts) -> Bool {
  plan.expected.all((table, rows) => (counts.get(table) else 0) == rows)
    and counts.all((table, rows) => (plan.expected.get(table) else 0) == rows)
}

// This is the harm that the other rules are there to prevent, whatever the order of the steps.
fn has_second_person(repair: Repair) -> Bool {
  approval = repair.approval else return repair.start is none and repair.run is none
  is_colleague(approval.by, repair)
    and repair.trial is some(trial)
    and is_colleague(trial.by, repair)
}

// And this is the harm that the rules on explanations and corrections are there to prevent: that a
// table comes off hold on one person's word, or that a closed mismatch holds it again.
spec fn State.eases_no_hold_alone(self, before: State, user_id: Str, rank: Int) -> Bool {
  every number: Int {
    every table: TableName { @eases_hold_fairly(before, user_id, rank, number, table) }
  }
}

spec fn State.eases_hold_fairly(
  self,
  before: State,
  user_id: Str,
  rank: Int,
  number: Int,
  table: TableName,
) -> Bool {
  was = before.repairs.row(number) else return true
  now = @repairs.row(number) else return false
  is_unchanged = is_unexplained(now, table) == is_unexplained(was, table)
    and has_open_mismatch(now, table) == has_open_mismatch(was, table)
  is_accepted = offer_on(was, table) is some(offer)
    and explanation_of(now, table)?.acceptance?.by == user_id
    and rank >= Role.lead.rank()
    and user_id != offer.by
    and is_colleague(user_id, was)
  is_put_right = awaits_correction(was, table)
    and corrector_of(now, table) is some(by)
    and @repairs.row(by) is some(correction)
    and correction.corrects == number
    and is_settled(correction, table)
  was.run is none
    or is_unchanged
    or (has_open_mismatch(was, table) and (is_accepted or is_put_right))
}
