// Why a change that closes a chain of mismatches keeps `State.rules`. It's the only kind that edits
// more than one repair.
part of state

// ## What `close_originals` does

spec fn is_only_corrected(was: Repair, now: Repair, tables: [TableName], by: Int) -> Bool {
  was.run is some(earlier)
    and now.run is some(later)
    and identical(now, Repair { ..was, run: Run { ..earlier, corrected_by: later.corrected_by } })
    and every table: TableName {
      later.corrected_by.get(table)
        == if tables.has(table) { some(by) } else { earlier.corrected_by.get(table) }
    }
}

spec fn State.history_size(self, number: Int) -> Int { @history.count_in(:under(number)) }

// Nothing has changed but repairs in `from..to`, each by one entry that closes some of its tables.
spec fn State.has_only_closed(self, earlier: State, tx: Tx, from: Int, to: Int) -> Bool {
  identical(@names, earlier.names)
    and identical(@known_versions, earlier.known_versions)
    and (every number: Int {
      if @history_size(number) == earlier.history_size(number) {
        identical(@repairs.row(number), earlier.repairs.row(number))
      } else {
        from <= number < to and @has_closed_some_of(earlier, number)
      }
    })
    and every key: (Int, Int) {
      identical(@history.row(key), earlier.history.row(key))
        or (earlier.history.row(key) is none
          and key.1 == earlier.history_size(key.0) + 1
          and key.1 == @history_size(key.0)
          and @history.row(key) is some(entry)
          and entry.by == tx.user_id
          and entry.at == tx.now)
    }
}

spec fn State.has_closed_some_of(self, earlier: State, number: Int) -> Bool {
  @history_size(number) == earlier.history_size(number) + 1
    and @history_size(number) <= Int.max_value()
    and @history.row((number, @history_size(number)))?.event is some(:corrected(tables, by))
    and earlier.repairs.row(number) is some(was)
    and @repairs.row(number) is some(now)
    and @repairs.row(by) is some(correction)
    and number < by
    and correction.corrects == number
    and is_only_corrected(was, now, tables, by)
    and not tables.is_empty()
    and tables.all(table => awaits_correction(was, table) and is_settled(correction, table))
}

// Its original awaits nothing that it has put right.
spec fn State.has_passed_on(self, number: Int) -> Bool {
  every table: TableName {
    if @repairs.row(number) is some(repair) and is_settled(repair, table) {
      not @is_awaited_on(repair, table)
    }
  }
}

proof fn closings_add_up(
  first: State,
  second: State,
  third: State,
  tx: Tx,
  closed: Int,
  from: Int,
  to: Int,
) {
  require closed < from <= to
  require second.has_only_closed(first, tx, from, to)
  require third.has_only_closed(second, tx, closed, closed + 1)
  claim third.has_only_closed(first, tx, closed, to)
}

// ## What the rules ask of it

// A mutation that may close an original claims this, since the rules' proofs can't follow the
// chain.
pub spec fn State.has_closed_by_the_rules(self, before: State, tx: Tx) -> Bool {
  @follows(before)
    and @has_closed_fairly(before)
    and @has_told_all(before)
    and @has_told_truly(before)
    and @has_changed_only_runs(before, tx)
    and @has_signed_entries(before, tx)
    and @eases_no_hold_alone(before, tx.user_id, tx.role)
}

spec fn State.has_closed_fairly(self, before: State) -> Bool {
  every number: Int {
    identical(@repairs.row(number), before.repairs.row(number)) or @is_fair_at(before, number)
  }
}

spec fn State.is_fair_at(self, before: State, number: Int) -> Bool {
  before.repairs.row(number) is some(was)
    and @repairs.row(number) is some(now)
    and is_corrected_fairly(self, number, was, now)
    and closes_its_original(self, was, now)
}

spec fn State.has_told_all(self, before: State) -> Bool {
  every number: Int {
    if not identical(@repairs.row(number), before.repairs.row(number)) {
      size = before.history_size(number)
      @history_size(number) == size + 1
        and @repairs.row(number) is some(now)
        and if size + 2 <= Int.max_value() {
          added = Added {
            first: @history.row((number, size + 1)),
            second: @history.row((number, size + 2)),
          }

          tells_all(added, before.repairs.row(number), now)
        }
    }
  }
}

spec fn State.has_changed_only_runs(self, before: State, tx: Tx) -> Bool {
  every number: Int {
    if not identical(@repairs.row(number), before.repairs.row(number)) {
      before.repairs.row(number) is some(was)
        and @repairs.row(number) is some(now)
        and changes_only_run(tx, was, now)
    }
  }
}

pub spec fn changes_only_run(tx: Tx, was: Repair, now: Repair) -> Bool {
  identical(now, Repair { ..was, run: now.run })
    and run_is_final(tx.user_id, tx.role, was, now)
    and is_offered_by_author_or_lead(tx.user_id, tx.role, was, now)
    and is_decided_by_second_lead(tx.user_id, tx.role, was, now)
    and withdrawal_is_final(tx.user_id, tx.role, was, now)
    and explains_only_mismatches(was, now)
    and is_dated(tx.now, was, now)
    and (has_second_person(now) or not has_second_person(was))
}

spec fn State.has_signed_entries(self, before: State, tx: Tx) -> Bool {
  every key: (Int, Int) {
    identical(@history.row(key), before.history.row(key))
      or (before.history.row(key) is none
        and @history.row(key) is some(entry)
        and entry.by == tx.user_id
        and entry.at == tx.now)
  }
}

spec fn State.has_told_truly(self, before: State) -> Bool {
  every key: (Int, Int) {
    if not identical(@history.row(key), before.history.row(key)) {
      before.history_size(key.0) < key.1 <= @history_size(key.0)
        and @history.row(key) is some(entry)
        and entry.event is not :planned(_)
        and @repairs.row(key.0) is some(now)
        and is_true_of(entry, before.repairs.row(key.0), now)
    }
  }
}

// ## From the one to the other

// The entry is true of the change, and tells all of it.
pub spec fn is_one_step(entry: Entry, was: Repair, now: Repair) -> Bool {
  opaque

  entry.event is not :planned(_)
    and now.plan == was.plan
    and is_true_of(entry, was, now)
    and every second: Entry? { tells_all(Added { first: entry, second }, was, now) }
}

pub spec fn has_same_correctors(was: Repair, now: Repair) -> Bool {
  every table: TableName { corrector_of(now, table) == corrector_of(was, table) }
}

spec fn State.has_one_step_at(self, before: State, number: Int) -> Bool {
  @history_size(number) == before.history_size(number) + 1
    and @history_size(number) <= Int.max_value()
    and @history.row((number, @history_size(number))) is some(entry)
    and before.repairs.row(number) is some(was)
    and @repairs.row(number) is some(now)
    and is_one_step(entry, was, now)
}

spec fn State.is_same_at(self, before: State, number: Int) -> Bool {
  @history_size(number) == before.history_size(number)
    and identical(@repairs.row(number), before.repairs.row(number))
}

spec fn State.has_only_appended(self, before: State) -> Bool {
  every key: (Int, Int) {
    identical(@history.row(key), before.history.row(key))
      or (key.1 == before.history_size(key.0) + 1 and key.1 == @history_size(key.0))
  }
}

spec fn State.has_saved_only(self, before: State, number: Int) -> Bool {
  @has_one_step_at(before, number)
    and @has_only_appended(before)
    and every other: Int { other == number or @is_same_at(before, other) }
}

// Each repair has taken at most one step.
spec fn State.has_stepped(self, before: State) -> Bool {
  @has_only_appended(before) and every number: Int {
    @is_same_at(before, number) or @has_one_step_at(before, number)
  }
}

proof fn a_closing_is_a_step(before: State, after: State, number: Int) {
  claim if after.has_closed_some_of(before, number) { after.has_one_step_at(before, number) }
}

proof fn a_closing_is_fair(before: State, after: State, number: Int) {
  claim if after.has_closed_some_of(before, number) and after.has_passed_on(number) {
    after.is_fair_at(before, number)
  }
}

proof fn closing_takes_steps(before: State, saved: State, after: State, tx: Tx, number: Int) {
  require saved.has_saved_only(before, number)
  require after.has_only_closed(saved, tx, Int.min_value(), number)
  claim after.has_stepped(before)

  prove after.has_only_appended(before)
  prove after.has_one_step_at(before, number)
  prove every other: Int {
    after.is_same_at(saved, other) or after.has_one_step_at(saved, other)
  } by {
    a_closing_is_a_step(saved, after, other)
  }
}

proof fn closing_is_fair(before: State, saved: State, after: State, tx: Tx, number: Int) {
  require saved.has_saved_only(before, number)
  require before.row(number) is some(was)
    and saved.row(number) is some(now)
    and has_same_correctors(was, now)
  require after.has_only_closed(saved, tx, Int.min_value(), number)
  require after.has_passed_on(number)
  require every other: Int {
    after.history_size(other) == saved.history_size(other) or after.has_passed_on(other)
  }

  claim after.has_closed_fairly(before)

  prove after.is_same_at(saved, number)
  prove after.is_fair_at(before, number)
  prove every other: Int {
    after.is_same_at(saved, other) or after.is_fair_at(saved, other)
  } by {
    a_closing_is_fair(saved, after, other)
  }
}

proof fn steps_are_told(before: State, after: State) {
  require after.has_stepped(before)
  claim after.follows(before)
  claim after.has_told_all(before)
  claim after.has_told_truly(before)
}

proof fn closing_changes_only_runs(before: State, after: State, tx: Tx, number: Int) {
  require after.has_only_closed(before, tx, Int.min_value(), number)
  claim after.has_changed_only_runs(before, tx)
}

proof fn no_hold_is_eased_alone(before: State, after: State, tx: Tx) {
  require after.has_changed_only_runs(before, tx) and after.has_closed_fairly(before)
  claim after.eases_no_hold_alone(before, tx.user_id, tx.role)
}
