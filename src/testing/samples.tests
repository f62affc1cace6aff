// What the people in a scene write up.
import ../../share/counts { Rows }
import ../count_lines { CountLine }
import ../write_ups { WriteUp }

// A repair that should change 12 rows of stock and 3 of batches.
pub fn recall() -> WriteUp {
  WriteUp {
    title: "Pull recalled syrup",
    reason: "The recall import skipped three batches.",
    script: """
      UPDATE batches SET is_recalled = true WHERE lot = 'L77';
      UPDATE stock SET sellable = 0 WHERE lot = 'L77';
      """,
    lines: lines([("stock", 12), ("batches", 3)]),
  }
}

// Any other repair. Unless it's given a script, it lists its tables and names none.
pub fn expecting(counts: [(Str, Rows)], script: Str = "CALL mend()") -> WriteUp {
  WriteUp { ..recall(), title: "Another repair", script, lines: lines(counts) }
}

pub fn lines(counts: [(Str, Rows)]) -> List<CountLine> {
  counts.map(((table, rows)) => CountLine { table, rows })
}
