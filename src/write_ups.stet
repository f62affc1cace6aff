// Writing up a repair or a correction, and editing or withdrawing it.
import calls { Edit, Seen }
import server/backend { Tx, User }
import ../share/counts { TableName }
import ../share/sql_writes
import ./count_lines { CountLine }
import ./events { Event }
import ./repair { Plan, Prose, Repair, Script, Stamp, Title }
import ./state { Revision, State }

// The script is plain Text here, since that's what the page's code editor edits.
pub data WriteUp { title: Title, reason: Prose, script: Text, lines: List<CountLine> }

// Returns the new repair's number.
export mutation add(edit db: State, edit tx: Tx, write_up: WriteUp) -> Int {
  claim if succeeds {
    db.row(result) is some(saved)
      and saved.plan.script == write_up.script
      and count_lines.are_typed(saved.plan.expected, write_up.lines)
      and saved.corrects is none
  }

  db.add_repair(tx, new_repair(tx, write_up))
}

// The same for a correction of the repair `original`.
export mutation correct(edit db: State, edit tx: Tx, original: Int, write_up: WriteUp) -> Int {
  claim if succeeds {
    db.row(result) is some(saved)
      and saved.plan.script == write_up.script
      and count_lines.are_typed(saved.plan.expected, write_up.lines)
      and saved.corrects == original
  }

  claim if (old db).permits(old tx, original, :correct) and plan_of never failed { succeeds }

  _ = db.repair_for(tx, original, :correct)
  db.add_repair(tx, Repair { ..new_repair(tx, write_up), corrects: original })
}

// The tables that await a correction of this repair. It's refused if there are none.
export query to_correct(user: User, db: State, number: Int) -> List<TableName> {
  db.repair_for_form(user, number, :correct).uncorrected()
}

// What the editor starts from. It's refused to anyone who couldn't save an edit.
export query one(user: User, db: State, number: Int) -> WriteUp {
  write_up_of(db.repair_for_form(user, number, :revise))
}

export mutation revise(edit db: State, edit tx: Tx, number: Int, change: Edit<WriteUp>) -> WriteUp {
  claim if succeeds {
    db.row(number) is some(saved)
      and any Edit<WriteUp>.over(_, _, _) returned typed {
        saved.plan.script == typed.script
          and count_lines.are_typed(saved.plan.expected, typed.lines)
      }
  }

  var repair = db.repair_for(tx, number, :revise)
  write_up = change.over(write_up_of(repair))
  plan = plan_of(write_up)

  if write_up.title != repair.title or write_up.reason != repair.reason {
    earlier = Event.reworded(repair.title, repair.reason)
    repair.title = write_up.title
    repair.reason = write_up.reason
    db.save(tx, number, repair, earlier)
  }

  if plan.script != repair.plan.script or plan.expected != repair.plan.expected {
    repair.plan = Plan { ..plan, version: repair.plan.version + 1 }
    repair.editor_ids.add(tx.user_id)
    repair.trial = none
    repair.approval = none
    db.save(tx, number, repair, :planned(repair.plan))
  }

  write_up_of(repair)
}

// The repair stays in the log, and nothing more can be done with it.
export mutation withdraw(edit db: State, edit tx: Tx, seen: Seen<Revision>, reason: Prose) {
  claim succeeds == (old db).permits_as_seen(old tx, seen, :withdraw)
  claim if succeeds {
    db.row(seen.value.number) is some(saved) and saved.withdrawal is not none
  }

  var repair = db.repair_as_seen(tx, seen, :withdraw)
  repair.withdrawal = Stamp { by: tx.user_id, at: tx.now }
  db.save(tx, seen.value.number, repair, :withdrawn(reason))
}

fn new_repair(tx: Tx, write_up: WriteUp) -> Repair {
  Repair {
    author_id: tx.user_id,
    written_at: tx.now,
    title: write_up.title,
    reason: write_up.reason,
    plan: plan_of(write_up),
  }
}

fn write_up_of(repair: Repair) -> WriteUp {
  lines = repair.plan.expected.map((table, rows) => CountLine { table, rows })
  WriteUp { title: repair.title, reason: repair.reason, script: repair.plan.script, lines }
}

fn plan_of(write_up: WriteUp) -> Plan {
  claim if succeeds {
    result.script == write_up.script and count_lines.are_typed(result.expected, write_up.lines)
  }

  script = Script.of(write_up.script)
    else fail calls.invalid("Paste a script of up to 200 KB.", field: "script")
  expected = count_lines.read(write_up.lines)

  // A table that was left off the list wouldn't have to be counted.
  if sql_writes.tables(script).first_where(table => not expected.has(table)) is some(missing) {
    fail calls.invalid("The script changes {missing}, so list it, even if it's with 0 rows.")
  }

  Plan { script, expected }
}
