// The version of a repair that someone knows. That's the latest that they wrote or went on with, or
// else the one that they first opened. known_versions.stet has the mutations that the page calls.
part of state

// Returns none if they've never opened or written any version.
pub fn State.known_version(self, user: User, number: Int, repair: Repair) -> Int? {
  @version_known_to(user.id, number, repair)
}

// What they wrote is read from the history, so it covers the repairs that earlier builds saved.
fn State.version_known_to(self, user_id: Text, number: Int, repair: Repair) -> Int? {
  opened = @known_versions.get((user_id, number))
  if not repair.is_own(user_id) { return opened }

  var known = @history.all().under(number).values().filter_map(entry => {
    if entry.by == user_id and entry.event is :planned(plan) { plan.version } else { none }
  })

  if opened is some(version) { known.push(version) }
  known.max()
}

fn State.check_not_behind(self, tx: Tx, number: Int, repair: Repair) {
  if @version_known_to(tx.user_id, number, repair) is some(known) and known < repair.plan.version {
    fail calls.forbidden("It has been edited since you last read it. Read the new version first.")
  }
}

pub fn State.note_opening(edit self, tx: Tx, number: Int, version: Int) {
  repair = @repair_with_version(number, version)
  if @version_known_to(tx.user_id, number, repair) is none {
    @known_versions.put((tx.user_id, number), version)
  }
}

// A claim in main.stet limits who calls this.
pub fn State.note_going_on(edit self, tx: Tx, number: Int, version: Int) {
  _ = @repair_with_version(number, version)
  known = @known_versions.get((tx.user_id, number)) else version
  @known_versions.put((tx.user_id, number), max(known, version))
}

// Otherwise someone could go on with a version before it was written.
fn State.repair_with_version(self, number: Int, version: Int) -> Repair {
  if @repairs.get(number) is some(repair) and 1 <= version <= repair.plan.version { return repair }
  fail calls.not_found("There's no such version.")
}
