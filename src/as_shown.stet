// Proves that a trial, an approval or a start is of the script that the person was shown, and that
// a decision is on the explanation that they were. Each function reads a repair's page, lets the
// team make any changes at all, and then takes a step with what that page sends. Nothing calls
// them.
import calls { Seen }
import server/backend { Tx, User }
import ../share/counts { TableName }
import ./approvals
import ./count_lines { CountLine }
import ./repair { Place, Plan, Prose, Repair }
import ./repairs { Detail }
import ./runs
import ./state { State }
import ./trials { Version }

// `State.rules` proves that each change follows the state before it, and so any number of them do.
pub proof fn changes_add_up(first: State, second: State, third: State) {
  claim first.follows(first)
  claim if second.follows(first) and third.follows(second) { third.follows(first) }
}

pub fn tries_what_was_shown(
  earlier: State,
  edit db: State,
  edit tx: Tx,
  user: User,
  number: Int,
  lines: List<CountLine>,
  place: Place,
) -> Bool fails nothing {
  claim if (old db).follows(earlier) { result }

  shown = repairs.one(user, earlier, number) catch _ { return true }
  seen = Seen.of(Version { number: shown.number, version: shown.version })
  trials.record(edit db, edit tx, seen, lines, place) catch _ { return true }
  saved = db.repair(user, number) catch _ { return false }
  saved.trial?.by == tx.user_id and has_plan_of(saved, shown)
}

pub fn approves_what_was_shown(
  earlier: State,
  edit db: State,
  edit tx: Tx,
  user: User,
  number: Int,
) -> Bool fails nothing {
  claim if (old db).follows(earlier) { result }

  shown = repairs.one(user, earlier, number) catch _ { return true }
  approvals.approve(edit db, edit tx, Seen.of(shown.revision)) catch _ { return true }
  saved = db.repair(user, number) catch _ { return false }
  saved.approval?.by == tx.user_id
    and has_plan_of(saved, shown)
    and saved.title == shown.title
    and saved.reason == shown.reason
    and saved.trial?.counts == shown.trial?.counts
}

pub fn starts_what_was_shown(
  earlier: State,
  edit db: State,
  edit tx: Tx,
  user: User,
  number: Int,
) -> Bool fails nothing {
  claim if (old db).follows(earlier) { result }

  shown = repairs.one(user, earlier, number) catch _ { return true }
  runs.start(edit db, edit tx, Seen.of(shown.revision)) catch _ { return true }
  saved = db.repair(user, number) catch _ { return false }
  saved.start?.by == tx.user_id and has_plan_of(saved, shown)
}

// With a reason it's sent back, and otherwise it's accepted.
pub fn decides_on_what_was_shown(
  earlier: State,
  edit db: State,
  edit tx: Tx,
  user: User,
  number: Int,
  table: TableName,
  reason: Prose?,
) -> Bool fails nothing {
  claim if (old db).follows(earlier) { result }

  shown = repairs.one(user, earlier, number) catch _ { return true }
  current = db.repair(user, number) catch _ { return false }
  if reason is some(text) {
    runs.send_back(edit db, edit tx, Seen.of(shown.revision), table, text) catch _ { return true }
  } else {
    runs.accept(edit db, edit tx, Seen.of(shown.revision), table) catch _ { return true }
  }

  prove if (old db).follows(earlier) { (old db).row(number) == earlier.row(number) }
  proof if earlier.row(number) is some(was) { equals_wait_alike(was, current, table) }
  decided = current.waiting_on(table) else return false
  shown.mismatches.any(
    it => it.table == table
      and it.waiting?.text == decided.text
      and it.waiting?.finding == decided.finding
  )
}

proof fn equals_wait_alike(was: Repair, now: Repair, table: TableName) {
  claim if was == now { was.waiting_on(table) == now.waiting_on(table) }
}

fn has_plan_of(saved: Repair, shown: Detail) -> Bool {
  saved.plan.version == shown.version
    and saved.plan.script == shown.script
    and saved.plan.expected == shown.expected
}
