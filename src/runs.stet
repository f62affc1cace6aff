// Running an approved repair on the real database.
import calls { Seen }
import server/backend { Tx }
import ../share/counts
import ./count_lines { CountLine }
import ./repair { Prose, Run, Stamp }
import ./state { Revision, State }

// This comes before the script is run. From here on the repair can't be edited, so a bad run can't
// be hidden by changing what it was expected to do.
export mutation start(edit db: State, edit tx: Tx, seen: Seen<Revision>) {
  var repair = db.repair_as_seen(tx, seen, :start_run)
  repair.start = Stamp { by: tx.user_id, at: tx.now }
  db.save(tx, seen.value.number, repair, :started)
}

// For a run that was started, but never reached the database or was rolled back.
export mutation call_off(edit db: State, edit tx: Tx, seen: Seen<Revision>, reason: Prose) {
  var repair = db.repair_as_seen(tx, seen, :call_off_run)
  repair.start = none
  db.save(tx, seen.value.number, repair, :called_off(reason))
}

export mutation record(edit db: State, edit tx: Tx, seen: Seen<Revision>, lines: List<CountLine>) {
  var repair = db.repair_as_seen(tx, seen, :record_run)
  changed = count_lines.read_results(lines, repair.plan.expected)
  repair.run = Run { by: tx.user_id, at: tx.now, counts: changed }
  db.save(tx, seen.value.number, repair, :ran(changed, counts.agree(repair.plan.expected, changed)))
}
