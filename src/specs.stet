// What the mutations' claims are written in. None of this runs, and it's kept apart from the code
// that's proved to agree with it.
part of state

pub spec fn State.row(self, number: Int) -> Repair? { @repairs.row(number) }

// ## When a step is permitted
// The rules would all hold if every mutation refused, so each claims by these when it succeeds.

pub spec fn State.permits(self, tx: Tx, number: Int, step: Step) -> Bool {
  @repairs.row(number) is some(repair)
    and permissions.is_allowed(tx.user_id, tx.role, repair, @standing(repair), step)
}

pub spec fn State.permits_as_seen(self, tx: Tx, seen: Seen<Revision>, step: Step) -> Bool {
  @permits(tx, seen.value.number, step)
    and seen.value.history_size == @history.count_in(:under(seen.value.number))
}

pub spec fn State.permits_decision(self, tx: Tx, seen: Seen<Revision>, table: TableName) -> Bool {
  @permits_as_seen(tx, seen, :decide)
    and @repairs.row(seen.value.number)?.waiting_on(table) is some(offer)
    and offer.by != tx.user_id
}

pub spec fn State.permits_handover(self, tx: Tx, seen: Seen<Revision>, to: Str) -> Bool {
  @permits_as_seen(tx, seen, :hand_over)
    and @repairs.row(seen.value.number) is some(repair)
    and permissions.may_receive(tx.members.get(to), repair)
}

// ## Which version someone knows

pub spec fn State.known_row(self, user_id: Text, number: Int) -> Int? {
  @known_versions.row((user_id, number))
}

pub spec fn State.has_version(self, number: Int, version: Int) -> Bool {
  @repairs.row(number) is some(repair) and 1 <= version <= repair.plan.version
}

// Whether the caller has opened, gone on with or written any version.
pub spec fn State.knows_a_version(self, tx: Tx, number: Int) -> Bool {
  @repairs.row(number) is some(repair) and knows_some_version(self, tx.user_id, number, repair)
}

// Whether they have, but not the latest.
pub spec fn State.is_behind(self, tx: Tx, number: Int) -> Bool {
  @repairs.row(number) is some(repair) and knows_only_earlier(self, tx.user_id, number, repair)
}
