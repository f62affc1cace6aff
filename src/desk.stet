// The repairs that are still open, and which of them are waiting for this person.
import server/backend { User }
import ../share/corrections
import ../share/stages { Stage }
import ./permissions { Step }
import ./repair { Hold, Repair }
import ./state { State }
import ./summaries { Summary, summary }

pub data Task { repair: Summary, step: Step }

// Both lists have the oldest first, except that mismatches lead, since they hold up other people.
pub data Desk { holds: List<Hold>, yours: List<Task> = [], others: List<Summary> = [] }

export query show(user: User, db: State) -> Desk {
  var desk = Desk { holds: db.holds(user) }
  var open = Stage.all.filter(stage => stage.is_open).flat_map(stage => db.repairs_at(user, stage))
  open.sort_by(((number, repair)) => (repair.stage() != :mismatch, number))

  for (number, repair) in open {
    line = summary(db, user, number, repair)
    if own_step(db, user, number, repair) is some(step) {
      desk.yours.push(Task { repair: line, step })
    } else {
      desk.others.push(line)
    }
  }

  desk
}

// How many repairs are waiting for this person.
export query count(user: User, db: State) -> Int { show(user, db).yours.size }

fn own_step(db: State, user: User, number: Int, repair: Repair) -> Step? {
  if state.may_decide(user, repair) { return :decide }
  if corrections.should_be_withdrawn(repair.stage(), db.unawaited_by(user, repair)) {
    return if repair.author_id == user.id { :withdraw } else { none }
  }

  step = try awaited_step(repair.stage())

  // Others may take these steps too, but it's the author who has the counts and knows the script.
  if step is :record_run | :correct and repair.author_id != user.id { return none }

  if step is :explain and repair.unexplained().all(table => repair.waiting_on(table) is not none) {
    return none
  }

  if step is :correct and db.corrections_of(user, number).any(((_, it)) => it.stage().is_open) {
    return none
  }

  if db.allowed_steps(user, repair).has(step) { step } else { none }
}

table awaited_step(stage: Stage) -> Step? {
  :needs_trial      => :record_trial
  :trial_differs    => :revise
  :needs_approval   => :approve
  :approved         => :start_run
  :running          => :record_run
  :mismatch         => :explain
  :needs_correcting => :correct
  else              => none
}
