// Giving a repair to another author, as when its own is away.
import calls { Seen }
import text_search
import server/backend { Tx, User }
import ./account
import ./repair { Prose, Repair }
import ./state { Revision, State, database, name_key }

pub data Candidate { key id: Text, name: Text }

// Those whom it can go to, by name. It's refused to anyone who couldn't hand it over.
export query candidates(user: User, number: Int) -> List<Candidate> {
  db = database.state()
  accounts = db.who_may_receive(user, number, database.members().list().items)
  keys = accounts.map(it => name_key(account.name_of(db, it.id)))
  accounts
    .map(member => {
      name = account.name_of(db, member.id)

      // Older accounts may share a name, and a lead can see their addresses anyway.
      is_shared = keys.count(key => key == name_key(name)) > 1
      Candidate { id: member.id, name: if is_shared { "{name} ({member.name})" } else { name } }
    })
    .sorted_by(it => text_search.fold(it.name))
}

// This isn't an edit, so the trial and the approval stand.
export mutation hand_over(
  edit db: State,
  edit tx: Tx,
  seen: Seen<Revision>,
  to: Text,
  reason: Prose,
) {
  claim succeeds == (old db).permits_handover(old tx, seen, to)
  claim if succeeds {
    (old db).row(seen.value.number) is some(was)
      and db.row(seen.value.number)
        == Repair { ..was, author_id: to, first_author_id: was.first_author_id else was.author_id }
  }

  repair = db.repair_to_hand_over(tx, seen, to)
  handed = Repair { ..repair, author_id: to, first_author_id: repair.written_up_by() }
  db.save(tx, seen.value.number, handed, :handed_over(repair.author_id, to, reason))
}
