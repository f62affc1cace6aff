// The rules on writing up a repair, and on editing it.
part of state

fn keep_write_up_rules(before: State, after: State, edit tx: saved_state.Tx) {
  is_never_deleted = tx.keeps_rule(
    "no repair is deleted",
    after.repairs.all_changes(before.repairs, (_, _, repair) => repair is not none),
  )
  proved require is_never_deleted

  is_by_author = tx.keeps_rule(
    "only its author writes or edits a repair",
    all_saved(before, after, (was, now) => is_written_by(tx.user_id, was, now)),
  )
  proved require is_by_author

  knows_writers = tx.keeps_rule(
    "a repair remembers just who wrote its versions",
    all_saved(before, after, (was, now) => remembers_writers(tx.user_id, was, now)),
  )
  proved require knows_writers

  lists_tables = tx.keeps_rule(
    "a write-up lists the tables found in its script",
    all_saved(before, after, (was, now) => lists_its_tables(was, now)),
  )
  proved require lists_tables

  cancels_sign_offs = tx.keeps_rule(
    "an edit cancels the trial and the approval",
    all_changed(before, after, (was, now) => edit_cancels(was, now)),
  )
  proved require cancels_sign_offs
}

fn is_written_by(user_id: Str, was: Repair?, now: Repair) -> Bool {
  earlier = was else return now.author_id == user_id
  is_same = earlier.title == now.title and earlier.reason == now.reason and earlier.plan == now.plan
  is_same or (earlier.author_id == user_id and now.author_id == user_id)
}

// The rules that ask for a second person go by this record.
fn remembers_writers(user_id: Str, was: Repair?, now: Repair) -> Bool {
  earlier = was else return now.first_author_id is none and now.editor_ids.is_empty()
  is_edited = now.plan != earlier.plan
  (now.first_author_id else now.author_id) == (earlier.first_author_id else earlier.author_id)
    and earlier.editor_ids.all(id => now.editor_ids.has(id))
    and now.editor_ids.all(id => earlier.editor_ids.has(id) or (is_edited and id == user_id))
    and (not is_edited or now.editor_ids.has(user_id))
}

// Only the listed tables are sure to be counted. A repair that was saved when fewer forms of script
// were known can still take its other steps.
fn lists_its_tables(was: Repair?, now: Repair) -> Bool {
  if was is some(earlier) and earlier.plan == now.plan and not is_reworded(earlier, now) {
    return true
  }

  sql_writes.tables(now.plan.script).all(table => now.plan.expected.has(table))
}

fn edit_cancels(was: Repair, now: Repair) -> Bool {
  now.plan == was.plan
    or (now.plan.version > was.plan.version and now.trial is none and now.approval is none)
}
