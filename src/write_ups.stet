// Writing up a repair.
import calls
import server/backend { Tx }
import ../share/sql_writes
import ./count_lines { CountLine }
import ./repair { Plan, Prose, Repair, Script, Title }
import ./state { State }

// The script is plain Text here, since that's what the page's code editor edits.
pub data WriteUp { title: Title, reason: Prose, script: Text, lines: List<CountLine> }

// Returns the new repair's number.
export mutation add(edit db: State, edit tx: Tx, write_up: WriteUp) -> Int {
  db.add_repair(Repair {
    author_id: tx.user_id,
    written_at: tx.now,
    title: write_up.title,
    reason: write_up.reason,
    plan: plan_of(write_up),
  })
}

fn plan_of(write_up: WriteUp) -> Plan {
  script = Script.of(write_up.script)
    else fail calls.invalid("Paste a script of up to 200 KB.", field: "script")
  expected = count_lines.read(write_up.lines)

  // A table that was left off the list would escape its hold.
  if sql_writes.tables(script).first_where(table => not expected.has(table)) is some(missing) {
    fail calls.invalid("The script changes {missing}, so list it, even if it's with 0 rows.")
  }

  Plan { script, expected }
}
