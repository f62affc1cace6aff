// A lead's decisions.
import calls { Seen }
import server/backend { Tx }
import ./repair { Prose, Stamp }
import ./state { Revision, State }

export mutation approve(edit db: State, edit tx: Tx, seen: Seen<Revision>) {
  claim succeeds
    == ((old db).permits_as_seen(old tx, seen, :approve)
      and not (old db).is_behind(old tx, seen.value.number))

  var repair = db.repair_as_seen(tx, seen, :approve)
  repair.approval = Stamp { by: tx.user_id, at: tx.now }
  db.sign_off(tx, seen.value.number, repair, :approved(repair.plan.version))
}

// The trial stands, so the repair needs approval again.
export mutation take_back(edit db: State, edit tx: Tx, seen: Seen<Revision>, reason: Prose) {
  claim succeeds == (old db).permits_as_seen(old tx, seen, :take_back_approval)
  claim if succeeds {
    db.row(seen.value.number) is some(saved) and saved.approval is none
  }

  var repair = db.repair_as_seen(tx, seen, :take_back_approval)
  repair.approval = none
  db.save(tx, seen.value.number, repair, :approval_taken_back(reason))
}
