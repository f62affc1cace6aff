// Says what a table on hold awaits, and links to the repair that's the cause.
import ../../share/counts { Counts }
import ../../src/repair { Hold }

// On a repair's page, `listed` has the tables that it lists.
pub view HoldNotices(holds: List<Hold>, listed: Counts? = none) {
  for hold in holds key (hold.table, hold.number) {
    <div class="alert danger hold">
      <p>
        "On hold: "
        <strong class="table-name">{hold.table}</strong>
        match hold.awaits {
          :explanation => " awaits an explanation of "
          :correction => " awaits a correction of "
        }
        <a href="/repairs/{hold.number}">"repair #{hold.number}"</a>
        "."
        if listed is some(tables) and not tables.has(hold.table) {
          " It isn't listed here, but the script names it."
        }
      </p>
    </div>
  }
}
