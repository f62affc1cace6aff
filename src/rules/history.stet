// The history tells what happened to a repair and when, all of it and nothing else.
part of state

fn keep_history_rules(before: State, after: State, edit tx: saved_state.Tx) {
  is_timely = tx.keeps_rule(
    "each step carries the time that it was saved",
    all_saved(before, after, (was, now) => is_dated(tx.now, was, now)),
  )
  proved require is_timely

  is_logged = tx.keeps_rule(
    "every change to a repair is in its history",
    after.repairs.all_changes(before.repairs, (number, _, _) => {
      after.history.count_under(number) > before.history.count_under(number)
    }),
  )
  proved require is_logged

  only_grows = tx.keeps_rule(
    "the history is only added to, in one's own name",
    after.history.all_changes(before.history, (_, was, now) => {
      was is none and now is some(entry) and entry.by == tx.user_id and entry.at == tx.now
    }),
  )
  proved require only_grows

  // A job or a visitor has the id "", which would pass for anyone's colleague. This is only
  // guarded, since the prover doesn't know that a signed-in caller's id is never "".
  is_signed = after.history.all_changes(before.history, (_, _, _) => tx.user_id != "")
  tx.guard_rule("only someone who is signed in takes a step", is_signed)

  is_true = tx.keeps_rule(
    "an entry goes last in the history, and is true",
    after.history.all_changes(before.history, ((number, position), _, entry) => {
      before.history.count_under(number) < position <= after.history.count_under(number)
        and after.repairs.get(number) is some(now)
        and is_true_of(entry else return true, before.repairs.get(number), now)
    }),
  )
  proved require is_true

  is_told = tx.keeps_rule(
    "each step has an entry of its own",
    after.repairs.all_changes(before.repairs, (number, was, now) => {
      tells_all(added_events(before, after, number), was, now else return true)
    }),
  )
  proved require is_told
}

fn is_dated(time: Moment, was: Repair?, now: Repair) -> Bool {
  now.written_at == (was?.written_at else time)
    and (now.trial is none or now.trial == was?.trial or now.trial?.at == time)
    and is_stamped(time, was?.approval, now.approval)
    and is_stamped(time, was?.start, now.start)
    and is_stamped(time, was?.withdrawal, now.withdrawal)
    and (now.run is none or now.run?.at == (was?.run?.at else time))
    and are_explanations_dated(time, was, now)
}

fn are_explanations_dated(time: Moment, was: Repair?, now: Repair) -> Bool {
  run = now.run else return true
  run.offers.all((table, it) => was?.run?.offers.get(table) == it or it.at == time)
    and run.explanations.all(
      (table, it) => was?.run?.explanations.get(table) == it or it.acceptance?.at == time
    )
}

fn is_stamped(time: Moment, was: Stamp?, now: Stamp?) -> Bool {
  now is none or now == was or now?.at == time
}

// Whether an entry that a change adds is true of that change.
fn is_true_of(entry: Entry, was: Repair?, now: Repair) -> Bool {
  earlier = was else return entry.event is :planned(plan) and plan == now.plan and plan.version == 1

  match entry.event {
    :planned(plan) => plan == now.plan and plan.version == earlier.plan.version + 1
    :reworded(title, reason) =>
      title == earlier.title and reason == earlier.reason and is_reworded(earlier, now)
    :tried(trial, agreed) => now.trial == trial
      and trial.by == entry.by
      and trial.at == entry.at
      and agreed == are_expected(now.plan, trial.counts)
    :approved(version) =>
      earlier.approval is none and now.approval is not none and version == now.plan.version
    :approval_taken_back(_) => is_taken_back(earlier, now)
    :started => earlier.start is none and now.start is not none
    :called_off(_) => earlier.start is not none and now.start is none
    :ran(counts, agreed) =>
      earlier.run is none and now.run?.counts == counts and agreed == are_expected(now.plan, counts)
    :explained(_, _) => false
    :offered(table, finding, text) => has_open_mismatch(earlier, table)
      and offer_on(now, table) == Offer { by: entry.by, at: entry.at, finding, text }
    :accepted(table, finding) => offer_on(earlier, table) is some(offer)
      and offer.finding == finding
      and offer_on(now, table) is none
      and explanation_of(now, table) is some(explanation)
      and is_acceptance_of(offer, explanation)
    :sent_back(table, _) => offer_on(earlier, table) is not none
      and offer_on(now, table) is none
      and explanation_of(now, table) == explanation_of(earlier, table)
    :corrected(tables, correction) => not tables.is_empty()
      and tables.all(
        table => corrector_of(earlier, table) is none and corrector_of(now, table) == correction
      )
    :handed_over(from, to, _) => from == earlier.author_id and to == now.author_id and from != to
    :withdrawn(_) => earlier.withdrawal is none and now.withdrawal is not none
    :commented(_) => true
  }
}

// Whether these events tell of every step that a change took.
fn tells_all(events: Added, was: Repair?, now: Repair) -> Bool {
  earlier = was else return events.any(it => it is :planned(_))
  (now.plan == earlier.plan or events.any(it => it is :planned(_)))
    and (not is_reworded(earlier, now) or events.any(it => it is :reworded(_, _)))
    and (now.trial is none or now.trial == earlier.trial or events.any(it => it is :tried(_, _)))
    and (not is_new(earlier.approval, now.approval) or events.any(it => it is :approved(_)))
    and (not is_taken_back(earlier, now) or events.any(it => it is :approval_taken_back(_)))
    and (not is_new(earlier.start, now.start) or events.any(it => it is :started))
    and (earlier.start is none or now.start is not none or events.any(it => it is :called_off(_)))
    and (earlier.run is not none or now.run is none or events.any(it => it is :ran(_, _)))
    and (not is_new(earlier.withdrawal, now.withdrawal) or events.any(it => it is :withdrawn(_)))
    and (now.author_id == earlier.author_id or events.any(it => it is :handed_over(_, _, _)))
    and tells_of_explanations(events, earlier, now)
    and (now.run?.corrected_by else Map()).all((table, _) => {
      corrector_of(earlier, table) is not none
        or events.any(it => it is :corrected(tables, _) and tables.has(table))
    })
}

fn tells_of_explanations(events: Added, was: Repair, now: Repair) -> Bool {
  earlier = was.run else return true
  later = now.run else return true
  are_offers_told = later.offers.all((table, offer) => {
    earlier.offers.get(table) == offer
      or events.any(it => it == :offered(table, offer.finding, offer.text))
  })

  are_offers_told and earlier.offers.all((table, _) => {
    later.offers.has(table) or events.any(it => decided_table(it) == table)
  })
}

fn decided_table(event: Event) -> TableName? {
  match event {
    :accepted(table, _) | :sent_back(table, _) => table
    else => none
  }
}

// What a change added to the end of a repair's history. One change takes at most two steps, as an
// edit of both the title and the script does. The proof is far quicker with these than with a list.
data Added { first: Entry?, second: Entry? }

fn added_events(before: State, after: State, number: Int) -> Added {
  old_size = before.history.count_under(number)
  Added {
    first: after.history.get((number, old_size + 1)),
    second: after.history.get((number, old_size + 2)),
  }
}

fn Added.any(self, is_wanted: fn(Event) -> Bool) -> Bool {
  (@first is some(one) and is_wanted(one.event)) or (@second is some(two) and is_wanted(two.event))
}

// An approval that an edit cancels has no entry of its own.
fn is_taken_back(was: Repair, now: Repair) -> Bool {
  was.approval is not none and now.approval is none and now.plan == was.plan
}

// A repair's version stands for its script and counts, and the size of its history for all of it.
// So a page only has to send those numbers back, to say what it showed.
pub spec fn State.follows(self, earlier: State) -> Bool {
  every number: Int {
    if earlier.repairs.row(number) is some(was) {
      (old_size, new_size) =
        (earlier.history.count_in(:under(number)), @history.count_in(:under(number)))
      @repairs.row(number) is some(now)
        and (now.plan == was.plan or now.plan.version > was.plan.version)
        and (new_size > old_size or (new_size == old_size and now == was))
    }
  }
}
