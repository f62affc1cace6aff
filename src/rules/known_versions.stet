// The rules on the version that someone knows.
part of state

fn keep_known_version_rules(before: State, after: State, edit tx: saved_state.Tx) {
  only_advances = tx.keeps_rule(
    "only its reader moves a known version on, to one that exists",
    after.known_versions.all_changes(before.known_versions, ((id, number), was, now) => {
      id == tx.user_id
        and now is some(version)
        and after.repairs.get(number) is some(repair)
        and (was else 1) <= version <= repair.plan.version
    }),
  )
  proved require only_advances

  is_of_known_version = tx.keeps_rule(
    "nobody tries, approves or starts a newer version than they know",
    after.repairs.all_changes(before.repairs, (number, was, now) => {
      signs_known_version(before, tx.user_id, number, was, now else return true)
    }),
  )
  proved require is_of_known_version
}

fn signs_known_version(
  before: State,
  user_id: Text,
  number: Int,
  was: Repair?,
  now: Repair,
) -> Bool {
  is_newly_tried = now.trial is not none and now.trial != was?.trial
  is_signed_off = is_newly_tried or is_newly_approved_or_started(was, now)
  not (is_signed_off and knows_only_earlier(before, user_id, number, now))
}

// Someone who knows no version at all has no edit to be told of.
fn knows_only_earlier(db: State, user_id: Text, number: Int, repair: Repair) -> Bool {
  not knows_some_version(db, user_id, number, repair, from: repair.plan.version)
    and knows_some_version(db, user_id, number, repair)
}

// Whether they opened, went on with or wrote version `from` or a later one. A colleague wrote none,
// so a trial or an approval doesn't read the history.
fn knows_some_version(
  db: State,
  user_id: Text,
  number: Int,
  repair: Repair,
  from: Int = Int.min_value(),
) -> Bool {
  if db.known_versions.get((user_id, number)) is some(version) and version >= from { return true }
  not is_colleague(user_id, repair) and db.history.all().under(number).values().any(entry => {
    entry.by == user_id and entry.event is :planned(plan) and plan.version >= from
  })
}
