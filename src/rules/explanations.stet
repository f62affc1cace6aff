// The rules on explaining a mismatch, and on a lead's decision on that.
part of state

fn keep_explanation_rules(before: State, after: State, edit tx: saved_state.Tx) {
  is_by_author_or_lead = tx.keeps_rule(
    "the author or a lead explains a mismatch",
    all_saved(
      before,
      after,
      (was, now) => is_offered_by_author_or_lead(tx.user_id, tx.role, was, now),
    ),
  )
  proved require is_by_author_or_lead

  is_by_second_lead = tx.keeps_rule(
    "a lead who wrote neither decides on an explanation",
    all_changed(
      before,
      after,
      (was, now) => is_decided_by_second_lead(tx.user_id, tx.role, was, now),
    ),
  )
  proved require is_by_second_lead

  is_of_open_mismatch = tx.keeps_rule(
    "only an open mismatch is explained",
    all_saved(before, after, (was, now) => explains_only_mismatches(was, now)),
  )
  proved require is_of_open_mismatch
}

fn is_offered_by_author_or_lead(user_id: Str, rank: Int, was: Repair?, now: Repair) -> Bool {
  run = now.run else return true
  run.offers.all((table, offer) => {
    was?.run?.offers.get(table) == offer
      or (offer.by == user_id and is_author_or_lead(user_id, rank, now))
  })
}

// What counts as a table's explanation changes only to the one that was waiting, word for word.
fn is_decided_by_second_lead(user_id: Str, rank: Int, was: Repair, now: Repair) -> Bool {
  earlier = was.run else return true
  later = now.run else return true
  earlier.explanations.all((table, _) => later.explanations.has(table))
    and earlier.offers.all(
      (table, offer) => later.offers.has(table) or is_second_lead(user_id, rank, was, offer)
    )
    and later.explanations.all((table, explanation) => {
      if earlier.explanations.get(table) == explanation { return true }
      offer = earlier.offers.get(table) else return false
      is_second_lead(user_id, rank, was, offer)
        and is_acceptance_of(offer, explanation)
        and explanation.acceptance?.by == user_id
        and not later.offers.has(table)
    })
}

fn is_second_lead(user_id: Str, rank: Int, repair: Repair, offer: Offer) -> Bool {
  rank >= Role.lead.rank() and is_colleague(user_id, repair) and user_id != offer.by
}

// Otherwise a table could be explained in advance, and its mismatch would never hold anything.
fn explains_only_mismatches(was: Repair?, now: Repair) -> Bool {
  run = now.run else return true
  earlier = was else return run.offers.is_empty() and run.explanations.is_empty()
  run.offers.all(
    (table, offer) => offer_on(earlier, table) == offer or has_open_mismatch(earlier, table)
  )
    and run.explanations.all(
      (table, it) => explanation_of(earlier, table) == it or has_open_mismatch(earlier, table)
    )
}
