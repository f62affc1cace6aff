// Talking about a repair, at any stage.
import server/backend { Tx }
import ./repair { Prose }
import ./state { State }

export mutation add(edit db: State, edit tx: Tx, number: Int, text: Prose) {
  claim succeeds == (old db).permits(old tx, number, :comment)

  _ = db.repair_for(tx, number, :comment)
  db.add_comment(tx, number, text)
}
