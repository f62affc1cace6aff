// The rules on people's names, which are all that the log shows of them.
part of state

fn keep_name_rules(before: State, after: State, edit tx: saved_state.Tx) {
  only_own_name =
    after.names.all_changes(before.names, (member_id, _, _) => member_id == tx.user_id)
  is_by_admin = tx.keeps_rule(
    "only an admin gives, changes or removes someone else's name",
    only_own_name or tx.role >= Role.admin.rank(),
  )
  proved require is_by_admin

  is_unshared = tx.keeps_rule(
    "no account is given a name that another has",
    after.names.all_changes(before.names, (member_id, was, now) => {
      is_free_name(after, tx.user_id, member_id, was, now else return true)
    }),
  )
  proved require is_unshared
}

// Only the admin whom the settings add names their own new account, and they're never refused. So
// this isn't an invariant, and accounts that already share a name can keep it.
fn is_free_name(db: State, user_id: Str, member_id: Str, was: UserName?, now: UserName) -> Bool {
  given = name_key(now)
  (was is none and member_id == user_id)
    or (was is some(earlier) and name_key(earlier) == given)
    or db.names.all().to_list().all(((id, name)) => id == member_id or name_key(name) != given)
}
