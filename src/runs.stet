// Running an approved repair on the real database, and explaining a mismatch.
import calls { Seen }
import server/backend { Tx }
import ../share/counts { TableName }
import ../share/findings { Finding }
import ./count_lines { CountLine }
import ./repair { Acceptance, Explanation, Offer, Prose, Run, Stamp }
import ./state { Revision, State }

// This comes before the script is run. From here on the repair can't be edited, so a bad run can't
// be hidden by changing what it was expected to do.
export mutation start(edit db: State, edit tx: Tx, seen: Seen<Revision>) {
  claim succeeds
    == ((old db).permits_as_seen(old tx, seen, :start_run)
      and not (old db).is_behind(old tx, seen.value.number))

  var repair = db.repair_as_seen(tx, seen, :start_run)
  repair.start = Stamp { by: tx.user_id, at: tx.now }
  db.sign_off(tx, seen.value.number, repair, :started)
}

// For a run that was started, but never reached the database or was rolled back.
export mutation call_off(edit db: State, edit tx: Tx, seen: Seen<Revision>, reason: Prose) {
  claim succeeds == (old db).permits_as_seen(old tx, seen, :call_off_run)
  claim if succeeds {
    db.row(seen.value.number) is some(saved) and saved.start is none
  }

  var repair = db.repair_as_seen(tx, seen, :call_off_run)
  repair.start = none
  db.save(tx, seen.value.number, repair, :called_off(reason))
}

export mutation record(edit db: State, edit tx: Tx, seen: Seen<Revision>, lines: List<CountLine>) {
  claim if succeeds {
    db.row(seen.value.number)?.run is some(saved) and count_lines.are_typed(saved.counts, lines)
  }

  claim if (old db).permits_as_seen(old tx, seen, :record_run)
      and count_lines.read_results never failed {
    succeeds
  }

  claim if succeeds { db.has_closed_by_the_rules(old db, tx) }

  var repair = db.repair_as_seen(tx, seen, :record_run)
  changed = count_lines.read_results(lines, repair.plan.expected)
  repair.run = Run { by: tx.user_id, at: tx.now, counts: changed }
  db.save_and_close(
    tx,
    seen.value.number,
    repair,
    :ran(changed, counts.agree(repair.plan.expected, changed)),
  )
}

// This replaces an explanation that's waiting. A run's counts never change, so it can't be sent
// from a screen that shows other ones.
export mutation explain(
  edit db: State,
  edit tx: Tx,
  number: Int,
  table: TableName,
  finding: Finding,
  text: Prose,
) {
  claim succeeds
    == ((old db).permits(old tx, number, :explain)
      and (old db).row(number) is some(was)
      and was.has_open_mismatch(table))

  claim if succeeds {
    db.row(number)?.waiting_on(table) is some(saved)
      and saved.finding == finding
      and saved.text == text
  }

  var repair = db.repair_for(tx, number, :explain)
  if not repair.has_open_mismatch(table) {
    fail calls.invalid("{table} has no mismatch left to explain.")
  }

  edit run = repair.run else panic("a repair with a mismatch has been run")
  run.offers[table] = Offer { by: tx.user_id, at: tx.now, finding, text }
  db.save(tx, number, repair, :offered(table, finding, text))
}

export mutation accept(edit db: State, edit tx: Tx, seen: Seen<Revision>, table: TableName) {
  claim succeeds == (old db).permits_decision(old tx, seen, table)
  claim if succeeds {
    (old db).row(seen.value.number)?.waiting_on(table) is some(offer)
      and db.row(seen.value.number)?.run?.explanations.get(table) is some(saved)
      and saved.text == offer.text
      and saved.acceptance?.finding == offer.finding
  }

  claim if succeeds { db.has_closed_by_the_rules(old db, tx) }

  var repair = db.repair_to_decide(tx, seen, table)
  edit run = repair.run else panic("a repair with a mismatch has been run")
  Offer { by, at, finding, text } = run.offers.swap_remove(table) else panic("it's waiting")
  acceptance = Acceptance { by: tx.user_id, at: tx.now, finding }
  run.explanations[table] = Explanation { by, at, text, acceptance }
  db.save_and_close(tx, seen.value.number, repair, :accepted(table, finding))
}

export mutation send_back(
  edit db: State,
  edit tx: Tx,
  seen: Seen<Revision>,
  table: TableName,
  reason: Prose,
) {
  claim succeeds == (old db).permits_decision(old tx, seen, table)
  claim if succeeds {
    db.row(seen.value.number) is some(saved) and saved.waiting_on(table) is none
  }

  var repair = db.repair_to_decide(tx, seen, table)
  edit run = repair.run else panic("a repair with a mismatch has been run")
  _ = run.offers.swap_remove(table)
  db.save(tx, seen.value.number, repair, :sent_back(table, reason))
}
