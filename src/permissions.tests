// Plays random steps against the real server, and against a plain model of NOTES.md that shares no
// code with it. The two have to accept the same steps, and the page has to be offered just those.
import server/scenarios { TestClient }
import ./approvals { approve_by, latest, team }
import ./comments
import ./main { play }
import ./repairs
import ./runs { record_by, start_by }
import ./trials { try_out }
import ./write_ups { edit_script, touching }

// Ann (0) and Bo (1) are developers, and Lena (2) is a lead.
type Person = Int where 0 <= it <= 2
type Position = Int where 0 <= it <= 3

// Random steps alone would seldom get as far as a run, so `advance` takes the next one properly.
data Move { repair: Position, advance: Position, person: Person, step: Step, counts_match: Bool }

data Model {
  author: Person,
  table: Text,
  trial_matches: Bool? = none,
  is_approved: Bool = false,
  is_started: Bool = false,
  is_run: Bool = false,
  is_unexplained: Bool = false,
  is_withdrawn: Bool = false,
}

fn allows(all: [Model], it: Model, person: Person, step: Step) -> Bool {
  (is_author, is_lead) = (person == it.author, person == 2)
  is_pending = not (it.is_started or it.is_withdrawn)
  is_held = all.any(other => other.is_unexplained and other.table == it.table)
  match step {
    :revise => is_author and is_pending
    :record_trial => not is_author and is_pending and not it.is_approved
    :approve => is_lead
      and not is_author
      and is_pending
      and not it.is_approved
      and it.trial_matches == true
      and not is_held
    :take_back_approval => is_lead and is_pending and it.is_approved
    :start_run => is_author and is_pending and it.is_approved and not is_held
    :call_off_run | :record_run => (is_author or is_lead) and it.is_started and not it.is_run
    :explain => (is_author or is_lead) and it.is_unexplained
    :withdraw => (is_author or is_lead) and is_pending
    :comment => true
  }
}

fn Model.apply(edit self, step: Step, counts_match: Bool) {
  match step {
    :revise => self = Model { author: @author, table: @table }
    :record_trial => @trial_matches = counts_match
    :approve | :take_back_approval => @is_approved = step is :approve
    :start_run | :call_off_run => @is_started = step is :start_run
    :record_run => self = Model { ..self, is_run: true, is_unexplained: not counts_match }
    :explain => @is_unexplained = false
    :withdraw => @is_withdrawn = true
    :comment => {}
  }
}

fn Model.next_step(self) -> (Person, Step) {
  if @is_started { return (@author, :record_run) }
  if @is_approved { return (@author, :start_run) }
  if @trial_matches == true {
    (2, :approve)
  } else {
    (if @author == 0 { 1 } else { 0 }, :record_trial)
  }
}

fn send(member: TestClient, number: Int, table: Text, step: Step, counts_match: Bool) {
  seen = latest(member, number)
  match step {
    :revise => edit_script(member, number, "SELECT {seen.value.history_size}")
    :record_trial => try_out(member, number, [(table, if counts_match { 1 } else { 2 })])
    :approve => approve_by(member, number)
    :take_back_approval => member.send(Server.approvals.take_back(seen, "Why"))
    :start_run => start_by(member, number)
    :call_off_run => member.send(Server.runs.call_off(seen, "Why"))
    :record_run => record_by(member, number, [(table, if counts_match { 1 } else { 0 })])
    :explain => member.send(
      Server.runs.explain(number, if table == "stock" { "stock" } else { "prices" }, "Why")
    )
    :withdraw => member.send(Server.write_ups.withdraw(seen, "Why"))
    :comment => member.send(Server.comments.add(number, "Hello"))
  }
}

fn take_step(
  people: [TestClient],
  edit models: List<Model>,
  at: Position,
  person: Person,
  step: Step,
  counts_match: Bool,
) {
  is_allowed = allows(models, models[at], person, step)
  expect people[person].send(Server.repairs.one(at + 1)).allowed.has(step) == is_allowed
  if is_allowed {
    send(people[person], at + 1, models[at].table, step, counts_match)
    models[at].apply(step, counts_match)
  } else {
    expect send(people[person], at + 1, models[at].table, step, counts_match) fails e
      and e.kind is :forbidden
  }
}

test "the server allows just what a plain model of the rules does" (moves: [Move; 16])
    with scenarios {
  set_time_limit(3m)
  play(() => {
    (ann, bo, lena) = team()
    people = [ann, bo, lena]
    var models: List<Model> = [
      Model { author: 0, table: "stock" },
      Model { author: 1, table: "stock" },
      Model { author: 2, table: "stock" },
      Model { author: 0, table: "prices" },
    ]
    for model in models {
      _ = people[model.author].send(Server.write_ups.add(touching(model.table)))
    }

    // The first repair ends in a mismatch while the second is approved, so a hold is always in
    // play.
    for (at, steps) in [(Position(1), 2), (Position(0), 4)] {
      for _ in 0..steps {
        (person, step) = models[at].next_step()
        take_step(people, edit models, at, person, step, step is :record_trial)
      }
    }

    for move in moves {
      for _ in 0..move.advance {
        (person, step) = models[move.repair].next_step()
        take_step(
          people,
          edit models,
          move.repair,
          person,
          step,
          move.counts_match or step is :record_trial,
        )
      }

      take_step(people, edit models, move.repair, move.person, move.step, move.counts_match)
    }
  })
}
