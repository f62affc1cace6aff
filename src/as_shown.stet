// Proves that a trial, an approval or a start is of the script that the person was shown. Each
// function reads a repair's page, lets the team make any changes at all, and then takes a step with
// what that page sends. Nothing calls them.
import calls { Seen }
import server/backend { Tx, User }
import ./approvals
import ./count_lines { CountLine }
import ./repair { Place, Plan, Repair }
import ./repairs { Detail }
import ./runs
import ./state { State }
import ./trials { Version }

// `State.rules` proves that each change follows the state before it, and so any number of them do.
pub proof fn changes_add_up(first: State, second: State, third: State) {
  claim first.follows(first)
  claim if second.follows(first) and third.follows(second) { third.follows(first) }
}

pub fn tries_what_was_shown(
  earlier: State,
  edit db: State,
  edit tx: Tx,
  user: User,
  number: Int,
  lines: List<CountLine>,
  place: Place,
) -> Bool fails nothing {
  claim if (old db).follows(earlier) { result }

  shown = repairs.one(user, earlier, number) catch _ { return true }
  seen = Seen.of(Version { number: shown.number, version: shown.version })
  trials.record(edit db, edit tx, seen, lines, place) catch _ { return true }
  saved = db.repair(user, number) catch _ { return false }
  saved.trial?.by == tx.user_id and has_plan_of(saved, shown)
}

pub fn approves_what_was_shown(
  earlier: State,
  edit db: State,
  edit tx: Tx,
  user: User,
  number: Int,
) -> Bool fails nothing {
  claim if (old db).follows(earlier) { result }

  shown = repairs.one(user, earlier, number) catch _ { return true }
  approvals.approve(edit db, edit tx, Seen.of(shown.revision)) catch _ { return true }
  saved = db.repair(user, number) catch _ { return false }
  saved.approval?.by == tx.user_id
    and has_plan_of(saved, shown)
    and saved.title == shown.title
    and saved.reason == shown.reason
    and saved.trial?.counts == shown.trial?.counts
}

pub fn starts_what_was_shown(
  earlier: State,
  edit db: State,
  edit tx: Tx,
  user: User,
  number: Int,
) -> Bool fails nothing {
  claim if (old db).follows(earlier) { result }

  shown = repairs.one(user, earlier, number) catch _ { return true }
  runs.start(edit db, edit tx, Seen.of(shown.revision)) catch _ { return true }
  saved = db.repair(user, number) catch _ { return false }
  saved.start?.by == tx.user_id and has_plan_of(saved, shown)
}

fn has_plan_of(saved: Repair, shown: Detail) -> Bool {
  saved.plan.version == shown.version
    and saved.plan.script == shown.script
    and saved.plan.expected == shown.expected
}
