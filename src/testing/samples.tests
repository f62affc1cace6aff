// What the people in a scene write up.
import ../../share/counts { Rows }
import ../count_lines { CountLine }
import ../write_ups { WriteUp }

// A repair that should change 12 rows of stock and 3 of batches.
pub fn recall() -> WriteUp {
  WriteUp {
    title: "Pull recalled syrup",
    reason: "The recall import skipped three batches.",
    script: """
      UPDATE batches SET is_recalled = true WHERE lot = 'L77';
      UPDATE stock SET sellable = 0 WHERE lot = 'L77';
      """,
    lines: lines([("stock", 12), ("batches", 3)]),
  }
}

// A repair that should change one row of this table.
pub fn touching(table: Str) -> WriteUp {
  WriteUp {
    ..recall(),
    title: "Another repair",
    script: "DELETE FROM {table} WHERE id = 1",
    lines: lines([(table, 1)]),
  }
}

pub fn expecting(counts: [(Str, Rows)]) -> WriteUp {
  WriteUp { ..recall(), title: "Another repair", script: "CALL mend()", lines: lines(counts) }
}

pub fn lines(counts: [(Str, Rows)]) -> List<CountLine> {
  counts.map(((table, rows)) => CountLine { table, rows })
}
