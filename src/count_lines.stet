// Reads the counts that someone has typed into a form.
import calls
import ../share/counts { Counts, Rows, max_tables, table_name }

pub data CountLine { table: Text, rows: Rows }

// Each line's number is under its table's name, and there's no other.
pub spec fn are_typed(counts: Counts, lines: [CountLine]) -> Bool {
  opaque

  counts.size == lines.size
    and (every line in lines {
      table_name(line.table) is some(table) and counts.get(table) == line.rows
    })
    and every table, _ in counts {
      any line in lines { table_name(line.table) == table }
    }
}

pub fn read(lines: [CountLine], most_tables: Int = max_tables) -> Counts {
  claim if succeeds { are_typed(result, lines) }

  if lines.is_empty() { fail calls.invalid("List at least one table.") }
  if lines.size > most_tables { fail calls.invalid("List at most {most_tables} tables.") }

  var counts: Counts = Map()
  for line in lines {
    table = table_name(line.table)
      else fail calls.invalid("“{line.table.first_bytes(80)}” isn't the name of one table.")
    if counts.has(table) {
      fail calls.invalid("{table} is listed twice. Give it one total.")
    }

    counts[table] = line.rows
  }

  counts
}

// Reads what a trial or a real run changed. A table that's left out isn't taken to have had 0,
// since that would let it pass unchecked.
pub fn read_results(lines: [CountLine], expected: Counts) -> Counts {
  claim if succeeds {
    are_typed(result, lines) and expected.all((table, _) => result.has(table))
  }

  counts = read(lines, most_tables: expected.size + max_tables)
  if expected.keys().first_where(table => not counts.has(table)) is some(missing) {
    fail calls.invalid("Enter the count for {missing} too.")
  }

  counts
}
