// A repair's counts, side by side for each table.
import fields
import icons { Icon }
import locale
import extra/data_table
import ../../share/counts { Counts, TableName, counted_tables, rows_in }
import ../../src/repairs { Detail }

// A count is none if nobody has entered one for this table.
data Line { table: Text, is_listed: Bool, expected: Int, trial: Int?, run: Int? }
Line is fields.Fields

pub view CountsTable(repair: Detail) {
  live columns = [
    data_table.column("table", "Table", sortable: false, cell_class: "wrap"),
    data_table.column("expected", "Expected", sortable: false),
    data_table.column("trial", "Trial", sortable: false),
    data_table.column("run", "Real run", sortable: false),
  ]
  live lines = lines_of(repair)

  // Every line fits on one page, and a table in pages makes each column as wide as its numbers.
  live one_page = data_table.Query { page_size: @lines.size }
  live table = data_table.table(@lines, line => line.table, @columns, @one_page)

  <data_table.Table table={@table} label="Rows changed" class="counts">
    view cell(line, field) {
      match field {
        "table" => <span class="table-name">{line.table}</span>
        "expected" => if line.is_listed {
          "{locale.number(line.expected)}"
        } else {
          <span class="muted">"not listed"</span>
        }
        "trial" => <Compared got={line.trial} expected={line.expected}/>
        else => <Compared got={line.run} expected={line.expected}/>
      }
    }
  </data_table.Table>
}

fn lines_of(repair: Detail) -> List<Line> {
  tried = repair.trial?.counts else Map()
  ran = repair.run?.counts else Map()
  counted_tables(repair.expected, tried, ran).map(table => Line {
    table,
    is_listed: repair.expected.has(table),
    expected: rows_in(repair.expected, table),
    trial: entered(tried, table),
    run: entered(ran, table),
  })
}

fn entered(counts: Counts, table: TableName) -> Int? { Int(try counts.get(table)) }

view Compared(got: Int?, expected: Int) {
  match got {
    none => <span class="muted">"–"</span>
    some(rows) if rows == expected => <span class="compared success">
      {locale.number(rows)}<Icon name={icons.check} aria-label="as expected"/>
    </span>
    some(rows) => <strong class="compared danger">
      "{locale.number(rows)} ({signed(rows - expected)})"<Icon name={icons.x} aria-label="differs"/>
    </strong>
  }
}

fn signed(difference: Int) -> Text {
  "{if difference < 0 { "−" } else { "+" }}{locale.number(difference.abs())}"
}
