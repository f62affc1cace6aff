// Every write to a repair, which goes with an entry in its history. The mutations first get the
// repair from access.stet, which says whether the caller may take the step.
part of state

// Returns the new repair's number.
pub fn State.add_repair(edit self, tx: Tx, take repair: Repair) -> Int {
  number = @repairs.size() + 1
  @add_to_history(tx, number, :planned(repair.plan))
  @repairs.insert(number, repair)
  number
}

// Saves any step but a sign-off, which is a trial, an approval or a start.
pub fn State.save(edit self, tx: Tx, number: Int, take repair: Repair, take event: Event) {
  proved require event is not (:tried(_, _) | :approved(_) | :started)

  @put_with_entry(tx, number, repair, event)
}

// Saves a sign-off, but refuses it if the caller knows only an earlier version. A claim in
// main.stet limits who calls this.
pub fn State.sign_off(edit self, tx: Tx, number: Int, take repair: Repair, take event: Event) {
  @check_not_behind(tx, number, repair)
  @put_with_entry(tx, number, repair, event)
}

pub fn State.add_comment(edit self, tx: Tx, number: Int, take text: Prose) {
  @add_to_history(tx, number, :commented(text))
}

fn State.put_with_entry(edit self, tx: Tx, number: Int, take repair: Repair, take event: Event) {
  @repairs.put(number, repair)
  @add_to_history(tx, number, event)
}

fn State.add_to_history(edit self, tx: Tx, number: Int, take event: Event) {
  position = @history.count_under(number) + 1
  @history.insert((number, position), Entry { by: tx.user_id, at: tx.now, event })
}
