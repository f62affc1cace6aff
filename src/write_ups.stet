// Writing up a repair.
import server/backend { Tx }
import ./count_lines { CountLine }
import ./repair { Plan, Prose, Repair, Script, Title }
import ./state { State }

pub data WriteUp { title: Title, reason: Prose, script: Script, lines: List<CountLine> }

// Returns the new repair's number.
export mutation add(edit db: State, edit tx: Tx, write_up: WriteUp) -> Int {
  db.add_repair(Repair {
    author_id: tx.user_id,
    written_at: tx.now,
    title: write_up.title,
    reason: write_up.reason,
    plan: plan_of(write_up),
  })
}

fn plan_of(write_up: WriteUp) -> Plan {
  Plan { script: write_up.script, expected: count_lines.read(write_up.lines) }
}
