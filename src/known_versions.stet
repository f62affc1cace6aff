// Which version of a repair each person knows. That outlasts their page, since a trial takes a
// while. Neither of these is a step, so the history doesn't grow and no screen goes out of date.
import server/backend { Tx }
import ./state { State }

// Both take the version that the page showed, since the author may have saved another meanwhile.
// An opening counts only if they know no version yet, so coming back to a repair that they opened
// or wrote doesn't pass for having read an edit.
export mutation open(edit db: State, edit tx: Tx, number: Int, version: Int) {
  claim succeeds == (old db).has_version(number, version)
  claim if succeeds {
    was = (old db).known_row(tx.user_id, number)
    db.known_row(tx.user_id, number)
      == if (old db).knows_a_version(old tx, number) { was } else { some(version) }
  }

  db.note_opening(tx, number, version)
}

// A press that arrives late doesn't undo a newer one.
export mutation go_on(edit db: State, edit tx: Tx, number: Int, version: Int) {
  claim succeeds == (old db).has_version(number, version)
  claim if succeeds {
    db.known_row(tx.user_id, number)
      == max(version, (old db).known_row(tx.user_id, number) else version)
  }

  db.note_going_on(tx, number, version)
}
