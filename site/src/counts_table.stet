// A repair's counts, side by side for each table.
import fields
import locale
import extra/data_table
import ../../src/repairs { Detail }

data Line { table: Text, expected: Int }
Line is fields.Fields

pub view CountsTable(repair: Detail) {
  live columns = [
    data_table.column("table", "Table", sortable: false, cell_class: "table-name"),
    data_table.column("expected", "Expected", sortable: false),
  ]
  live lines = repair.expected.map((table, expected) => Line { table, expected })
  live table = data_table.table(@lines, line => line.table, @columns)

  <data_table.Table table={@table} label="Rows changed" class="counts" cards={false}>
    view cell(line, field) {
      if field == "table" { "{line.table}" } else { "{locale.number(line.expected)}" }
    }
  </data_table.Table>
}
