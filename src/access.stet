// Who may see and do what. State's repairs and their history are private, so queries and mutations
// get them from these functions, and don't test the caller themselves.
part of state

// ## Reading
// The whole team may read every repair. Each function takes a User, which only someone who is
// signed in has, so a route for visitors can't call it.

pub fn State.repair(self, _user: User, number: Int) -> Repair {
  @repairs.get(number) else fail calls.not_found("There's no repair #{number}.")
}

// With their numbers, oldest first.
pub fn State.all_repairs(self, _user: User) -> List<(Int, Repair)> { @repairs.all().to_list() }

pub fn State.repairs_at(self, _user: User, stage: Stage) -> List<(Int, Repair)> {
  @repairs.all_with_key(it => it.stage, stage.name).to_list()
}

pub fn State.corrections_of(self, _user: User, number: Int) -> List<(Int, Repair)> {
  @repairs.all_with_key(it => it.corrects, number).to_list()
}

pub fn State.holds(self, _user: User) -> List<Hold> { @all_holds() }

// Oldest first.
pub fn State.history_of(self, _user: User, number: Int) -> List<Entry> {
  @history.all().under(number).values()
}

// A repair as someone saw it. Whatever happens to it makes its history longer.
pub data Revision { number: Int, history_size: Int }

pub fn State.revision(self, _user: User, number: Int) -> Revision { @latest_revision(number) }

fn State.latest_revision(self, number: Int) -> Revision {
  Revision { number, history_size: @history.count_under(number) }
}

// Returns none if they've never opened or written any version.
pub fn State.known_version(self, user: User, number: Int, repair: Repair) -> Int? {
  @version_known_to(user.id, number, repair)
}

// What they wrote is read from the history, so it covers the repairs that earlier builds saved.
fn State.version_known_to(self, user_id: Text, number: Int, repair: Repair) -> Int? {
  opened = @known_versions.get((user_id, number))
  if not repair.is_own(user_id) { return opened }

  var known = @history.all().under(number).values().filter_map(entry => {
    if entry.by == user_id and entry.event is :planned(plan) { plan.version } else { none }
  })

  if opened is some(version) { known.push(version) }
  known.max()
}

// Once a repair has been run or withdrawn, the screens show nothing as being in its way.
pub fn State.obstacles_if_runnable(self, _user: User, repair: Repair) -> Obstacles {
  if repair.is_runnable() { @obstacles_to(repair) } else { Obstacles {} }
}

// Just that one of those, which takes no reading of its script.
pub fn State.unawaited_by(self, _user: User, repair: Repair) -> Int? {
  if repair.is_runnable() { @original_if_unawaited(repair) } else { none }
}

// For a screen that's only for taking this step.
pub fn State.repair_for_form(self, user: User, number: Int, step: Step) -> Repair {
  proved require not step.waits_for_others()  // So the holds needn't be worked out.

  repair = @repair(user, number)
  if permissions.refusal_by_itself(user.id, user.role, repair, step) is some(reason) {
    fail calls.forbidden(reason)
  }

  repair
}

// Those of these accounts that the caller could hand the repair to.
pub fn State.who_may_receive(self, user: User, number: Int, accounts: [Member]) -> List<Member> {
  repair = @repair_for_form(user, number, :hand_over)
  accounts.filter(member => permissions.refusal_to_receive(member, repair) is none)
}

pub fn State.allowed_steps(self, user: User, repair: Repair) -> List<Step> {
  claim every step: Step {
    result.has(step) == permissions.is_allowed(user.id, user.role, repair, @standing(repair), step)
  }

  obstacles = @obstacles_to(repair)
  Step.all.filter(step => permissions.refusal(user.id, user.role, repair, obstacles, step) is none)
}

// No other repair ever stops a decision on an explanation.
pub fn may_decide(user: User, repair: Repair) -> Bool {
  permissions.refusal_by_itself(user.id, user.role, repair, :decide) is none
}

pub fn may_decide_on(user: User, repair: Repair, table: TableName) -> Bool {
  permissions.is_theirs_to_decide(user.id, repair, table) and may_decide(user, repair)
}

// ## Changing

// For claims in other modules.
pub spec fn State.row(self, number: Int) -> Repair? { @repairs.row(number) }

pub spec fn State.known_row(self, user_id: Text, number: Int) -> Int? {
  @known_versions.row((user_id, number))
}

pub spec fn State.has_version(self, number: Int, version: Int) -> Bool {
  @repairs.row(number) is some(repair) and 1 <= version <= repair.plan.version
}

// Whether the caller opened an earlier version, and hasn't gone on with the latest.
pub spec fn State.is_behind(self, tx: Tx, number: Int) -> Bool {
  @repairs.row(number) is some(repair)
    and @known_row(tx.user_id, number) is some(known)
    and known < repair.plan.version
}

// The same for an author, who also knows the versions that they wrote.
pub spec fn State.is_author_behind(self, tx: Tx, number: Int) -> Bool {
  @repairs.row(number) is some(repair)
    and knows_only_earlier(self, tx.user_id, number, repair.plan.version)
}

pub spec fn State.has_written(self, tx: Tx, number: Int) -> Bool {
  @repairs.row(number) is some(repair)
    and repair.is_own(tx.user_id)
    and not plans_saved_by(self, tx.user_id, number).is_empty()
}

// The rules would all hold if every mutation refused, so each claims by these when it succeeds.
pub spec fn State.permits(self, tx: Tx, number: Int, step: Step) -> Bool {
  @repairs.row(number) is some(repair)
    and permissions.is_allowed(tx.user_id, tx.role, repair, @standing(repair), step)
}

pub spec fn State.permits_as_seen(self, tx: Tx, seen: Seen<Revision>, step: Step) -> Bool {
  @permits(tx, seen.value.number, step)
    and seen.value.history_size == @history.count_in(:under(seen.value.number))
}

pub spec fn State.permits_decision(self, tx: Tx, seen: Seen<Revision>, table: TableName) -> Bool {
  @permits_as_seen(tx, seen, :decide)
    and @repairs.row(seen.value.number)?.waiting_on(table) is some(offer)
    and offer.by != tx.user_id
}

pub spec fn State.permits_handover(self, tx: Tx, seen: Seen<Revision>, to: Str) -> Bool {
  @permits_as_seen(tx, seen, :hand_over)
    and @repairs.row(seen.value.number) is some(repair)
    and permissions.may_receive(tx.members.get(to), repair)
}

// Returns the repair if the caller may take this step now. Otherwise the page shows why they can't.
pub fn State.repair_for(self, tx: Tx, number: Int, step: Step) -> Repair {
  repair = @repairs.get(number) else fail calls.not_found("There's no repair #{number}.")
  if permissions.refusal(tx.user_id, tx.role, repair, @obstacles_to(repair), step) is some(reason) {
    fail calls.forbidden(reason)
  }

  repair
}

// The same for a decision, which is also refused if the caller's screen was out of date.
pub fn State.repair_as_seen(self, tx: Tx, seen: Seen<Revision>, step: Step) -> Repair {
  repair = @repair_for(tx, seen.value.number, step)
  seen.check_unchanged(@latest_revision(seen.value.number))
  repair
}

// The same for a decision on this table's explanation.
pub fn State.repair_to_decide(self, tx: Tx, seen: Seen<Revision>, table: TableName) -> Repair {
  repair = @repair_as_seen(tx, seen, :decide)
  if not permissions.is_theirs_to_decide(tx.user_id, repair, table) {
    fail calls.forbidden("No explanation of {table} by someone else is waiting.")
  }

  repair
}

// The same for handing it to this account.
pub fn State.repair_to_hand_over(self, tx: Tx, seen: Seen<Revision>, to: Str) -> Repair {
  repair = @repair_as_seen(tx, seen, :hand_over)
  if permissions.refusal_to_receive(tx.members.get(to), repair) is some(reason) {
    fail calls.invalid(reason, field: "to")
  }

  repair
}

// Saves a repair, and adds what happened to its history.
pub fn State.save(edit self, tx: Tx, number: Int, take repair: Repair, take event: Event) {
  proved require event is not (:tried(_, _) | :approved(_) | :started)

  @repairs.put(number, repair)
  @add_to_history(tx, number, event)
}

// The same for the steps that vouch for a script. A claim in main.stet limits who calls this.
pub fn State.sign_off(edit self, tx: Tx, number: Int, take repair: Repair, take event: Event) {
  if @version_known_to(tx.user_id, number, repair) is some(known) and known < repair.plan.version {
    fail calls.forbidden("It has been edited since you last read it. Read the new version first.")
  }

  @repairs.put(number, repair)
  @add_to_history(tx, number, event)
}

pub fn State.add_comment(edit self, tx: Tx, number: Int, take text: Prose) {
  @add_to_history(tx, number, :commented(text))
}

fn State.add_to_history(edit self, tx: Tx, number: Int, take event: Event) {
  position = @history.count_under(number) + 1
  @history.insert((number, position), Entry { by: tx.user_id, at: tx.now, event })
}

// Returns the new repair's number.
pub fn State.add_repair(edit self, tx: Tx, take repair: Repair) -> Int {
  number = @repairs.size() + 1
  @add_to_history(tx, number, :planned(repair.plan))
  @repairs.insert(number, repair)
  number
}

pub fn State.note_opening(edit self, tx: Tx, number: Int, version: Int) {
  repair = @repair_with_version(number, version)
  if @version_known_to(tx.user_id, number, repair) is none {
    @known_versions.put((tx.user_id, number), version)
  }
}

// A claim in main.stet limits who calls this.
pub fn State.note_going_on(edit self, tx: Tx, number: Int, version: Int) {
  _ = @repair_with_version(number, version)
  known = @known_versions.get((tx.user_id, number)) else version
  @known_versions.put((tx.user_id, number), max(known, version))
}

// Otherwise someone could go on with a version before it was written.
fn State.repair_with_version(self, number: Int, version: Int) -> Repair {
  if @repairs.get(number) is some(repair) and 1 <= version <= repair.plan.version { return repair }
  fail calls.not_found("There's no such version.")
}
