// Says that a table is on hold, and links to the repair that's the cause.
import ../../src/repair { Hold }

pub view HoldNotices(holds: List<Hold>) {
  for hold in holds key (hold.table, hold.number) {
    <div class="alert danger hold">
      <p>
        <strong class="table-name">{hold.table}</strong>
        " is on hold until the mismatch in "
        <a href="/repairs/{hold.number}">"repair #{hold.number}"</a>
        " is explained."
      </p>
    </div>
  }
}
