// Says what a table on hold awaits, and links to the repair that's the cause.
import ../../src/repair { Hold }

pub view HoldNotices(holds: List<Hold>) {
  for hold in holds key (hold.table, hold.number) {
    <div class="alert danger hold">
      <p>
        "On hold: "
        <strong class="table-name">{hold.table}</strong>
        match hold.awaits {
          :explanation => " awaits an explanation of "
          :correction => " awaits a correction of "
        }
        <a href="/repairs/{hold.number}">"repair #{hold.number}"</a>
        "."
      </p>
    </div>
  }
}
