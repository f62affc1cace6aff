// How a correction closes its original's mismatches.
part of state

// Saves a step that may have put a table right, and closes the mismatches that awaited that.
pub fn State.save_and_close(edit self, tx: Tx, number: Int, repair: Repair, event: Event) {
  proved require event is :ran(_, _) | :accepted(_, _)
  proved require @row(number) is some(was)
    and is_one_step(Entry { by: tx.user_id, at: tx.now, event }, was, repair)
    and has_same_correctors(was, repair)
    and changes_only_run(tx, was, repair)
  claim @has_closed_by_the_rules(old self, tx)

  @save(tx, number, repair, event)
  spec saved = self
  @close_originals(tx, number)
  proof closing_changes_only_runs(saved, self, tx, number)
  proof closing_is_fair(old self, saved, self, tx, number)
  proof closing_takes_steps(old self, saved, self, tx, number)
  proof steps_are_told(old self, self)
  proof no_hold_is_eased_alone(old self, self, tx)
}

// The original may be a correction too, so one step can close a whole chain of them.
fn State.close_originals(edit self, tx: Tx, number: Int) {
  claim @has_only_closed(old self, tx, Int.min_value(), number)
  claim @has_passed_on(number)
  claim every other: Int {
    @history_size(other) == (old self).history_size(other) or @has_passed_on(other)
  }

  var latest = number
  loop {
    invariant latest <= number and @has_only_closed(old self, tx, latest, number)
    invariant latest == number or @has_passed_on(number)
    invariant every other: Int {
      other == latest
        or @history_size(other) == (old self).history_size(other)
        or @has_passed_on(other)
    }

    spec midway = self
    closed = @close_original(tx, latest) else return
    proof closings_add_up(old self, midway, self, tx, closed, latest, number)
    latest = closed
  }
}

// Returns the original's number if this closed any of its mismatches.
fn State.close_original(edit self, tx: Tx, number: Int) -> Int? {
  claim @has_passed_on(number)
  claim if result is some(closed) {
    closed < number and @has_only_closed(old self, tx, closed, closed + 1)
  } else {
    identical(self, old self)
  }

  correction = @repairs.get(number) else panic("it has just been saved")
  original_number = try correction.corrects
  if original_number >= number { panic("a correction is written up after its original") }

  original = @repairs.get(original_number) else panic("no repair is deleted")
  tables = original.uncorrected().filter(table => correction.has_put_right(table))
  if tables.is_empty() { return none }

  @save(tx, original_number, as_corrected(original, tables, number), :corrected(tables, number))
  original_number
}

fn as_corrected(repair: Repair, tables: [TableName], by: Int) -> Repair {
  claim is_only_corrected(repair, result, tables, by)

  run = repair.run else panic("a repair with a mismatch has been run")
  var corrected_by = run.corrected_by
  for done, table in tables {
    invariant every other: TableName {
      corrected_by.get(other)
        == if tables[..done].has(other) { some(by) } else { run.corrected_by.get(other) }
    }

    corrected_by[table] = by
  }

  Repair { ..repair, run: Run { ..run, corrected_by } }
}
