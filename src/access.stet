// Who may see and do what. State's repairs and their history are private, so queries and mutations
// get them from these functions, and don't test the caller themselves.
part of state

// ## Reading
// The whole team may read every repair. Each function takes a User, which only someone who is
// signed in has, so a route for visitors can't call it.

pub fn State.repair(self, _user: User, number: Int) -> Repair {
  @repairs.get(number) else fail calls.not_found("There's no repair #{number}.")
}

// With their numbers, oldest first.
pub fn State.all_repairs(self, _user: User) -> List<(Int, Repair)> { @repairs.all().to_list() }

pub fn State.repairs_at(self, _user: User, stage: Stage) -> List<(Int, Repair)> {
  @repairs.all_with_key(it => it.stage, stage.name).to_list()
}

pub fn State.corrections_of(self, _user: User, number: Int) -> List<(Int, Repair)> {
  @repairs.all_with_key(it => it.corrects, number).to_list()
}

pub fn State.holds(self, _user: User) -> List<Hold> { @all_holds() }

// Oldest first.
pub fn State.history_of(self, _user: User, number: Int) -> List<Entry> {
  @history.all().under(number).values()
}

// A repair as someone saw it. Whatever happens to it makes its history longer.
pub data Revision { number: Int, history_size: Int }

pub fn State.revision(self, _user: User, number: Int) -> Revision { @latest_revision(number) }

fn State.latest_revision(self, number: Int) -> Revision {
  Revision { number, history_size: @history.count_under(number) }
}

// Once a repair has been run or withdrawn, the screens show nothing as being in its way.
pub fn State.obstacles_if_runnable(self, _user: User, repair: Repair) -> Obstacles {
  if repair.is_runnable() { @obstacles_to(repair) } else { Obstacles {} }
}

// Just that one of those, which takes no reading of its script.
pub fn State.unawaited_by(self, _user: User, repair: Repair) -> Int? {
  if repair.is_runnable() { @original_if_unawaited(repair) } else { none }
}

// ## What a screen may offer

pub fn State.allowed_steps(self, user: User, repair: Repair) -> List<Step> {
  claim every step: Step {
    result.has(step) == permissions.is_allowed(user.id, user.role, repair, @standing(repair), step)
  }

  obstacles = @obstacles_to(repair)
  Step.all.filter(step => permissions.refusal(user.id, user.role, repair, obstacles, step) is none)
}

// For a screen that's only for taking this step.
pub fn State.repair_for_form(self, user: User, number: Int, step: Step) -> Repair {
  proved require not step.waits_for_others()  // So the holds needn't be worked out.

  repair = @repair(user, number)
  if permissions.refusal_by_itself(user.id, user.role, repair, step) is some(reason) {
    fail calls.forbidden(reason)
  }

  repair
}

// Those of these accounts that the caller could hand the repair to.
pub fn State.who_may_receive(self, user: User, number: Int, accounts: [Member]) -> List<Member> {
  repair = @repair_for_form(user, number, :hand_over)
  accounts.filter(member => permissions.refusal_to_receive(member, repair) is none)
}

// No other repair ever stops a decision on an explanation.
pub fn may_decide(user: User, repair: Repair) -> Bool {
  permissions.refusal_by_itself(user.id, user.role, repair, :decide) is none
}

pub fn may_decide_on(user: User, repair: Repair, table: TableName) -> Bool {
  permissions.is_theirs_to_decide(user.id, repair, table) and may_decide(user, repair)
}

// ## Taking a step

// Returns the repair if the caller may take this step now. Otherwise the page shows why they can't.
pub fn State.repair_for(self, tx: Tx, number: Int, step: Step) -> Repair {
  repair = @repairs.get(number) else fail calls.not_found("There's no repair #{number}.")
  if permissions.refusal(tx.user_id, tx.role, repair, @obstacles_to(repair), step) is some(reason) {
    fail calls.forbidden(reason)
  }

  repair
}

// The same for a decision, which is also refused if the caller's screen was out of date.
pub fn State.repair_as_seen(self, tx: Tx, seen: Seen<Revision>, step: Step) -> Repair {
  repair = @repair_for(tx, seen.value.number, step)
  seen.check_unchanged(@latest_revision(seen.value.number))
  repair
}

// The same for a decision on this table's explanation.
pub fn State.repair_to_decide(self, tx: Tx, seen: Seen<Revision>, table: TableName) -> Repair {
  repair = @repair_as_seen(tx, seen, :decide)
  if not permissions.is_theirs_to_decide(tx.user_id, repair, table) {
    fail calls.forbidden("No explanation of {table} by someone else is waiting.")
  }

  repair
}

// The same for handing it to this account.
pub fn State.repair_to_hand_over(self, tx: Tx, seen: Seen<Revision>, to: Str) -> Repair {
  repair = @repair_as_seen(tx, seen, :hand_over)
  if permissions.refusal_to_receive(tx.members.get(to), repair) is some(reason) {
    fail calls.invalid(reason, field: "to")
  }

  repair
}
