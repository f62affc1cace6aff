// How a correction closes its original's mismatches.
part of state

// This follows any step that may have put a table right. The original may be a correction too, so
// one step can close a whole chain of them.
pub fn State.close_originals(edit self, tx: Tx, number: Int) {
  var latest = number
  loop { latest = @close_original(tx, latest) else return }
}

// Returns the original's number if this closed any of its mismatches.
fn State.close_original(edit self, tx: Tx, number: Int) -> Int? {
  correction = @repairs.get(number) else panic("it has just been saved")
  original_number = try correction.corrects
  if original_number >= number { panic("a correction is written up after its original") }

  var original = @repairs.get(original_number) else panic("no repair is deleted")
  tables = original.uncorrected().filter(table => correction.has_put_right(table))
  if tables.is_empty() { return none }

  edit run = original.run else panic("a repair with a mismatch has been run")
  for table in tables { run.corrected_by[table] = number }
  @save(tx, original_number, original, :corrected(tables, number))
  original_number
}
