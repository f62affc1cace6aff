// Giving a repair to another author, as when its own is away.
import calls { Seen }
import server/backend { Tx }
import ./repair { Prose, Repair }
import ./state { Revision, State }

// This isn't an edit, so the trial and the approval stand.
export mutation hand_over(
  edit db: State,
  edit tx: Tx,
  seen: Seen<Revision>,
  to: Text,
  reason: Prose,
) {
  claim succeeds == (old db).permits_handover(old tx, seen, to)
  claim if succeeds {
    (old db).row(seen.value.number) is some(was)
      and db.row(seen.value.number)
        == Repair { ..was, author_id: to, first_author_id: was.first_author_id else was.author_id }
  }

  repair = db.repair_to_hand_over(tx, seen, to)
  handed = Repair { ..repair, author_id: to, first_author_id: repair.written_up_by() }
  db.save(tx, seen.value.number, handed, :handed_over(repair.author_id, to, reason))
}
