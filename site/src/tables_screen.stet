// Each table that a repair has touched, and whether it's on hold.
import icons { Icon }
import locale
import extra/data_table
import ../../src/tables { TableRecord }
import ./layout { Shell }

view TablesScreen() at "/tables" in Shell {
  live records = await Server.tables.list()
  live columns = [
    data_table.column("name", "Table", cell_class: "wrap"),
    data_table.column("status", "Status", cell_class: "wrap", has_data: false),
    data_table.column("open", "Not yet run"),
    data_table.column("runs", "Runs"),
    data_table.column("mismatches", "Mismatches"),
    data_table.column("last_run", "Last run"),
  ]
  live table = data_table.table(@records, record => record.name, @columns)

  <title>"Tables"</title>
  <main class="flow">
    <header>
      <hgroup>
        <h1>"Tables"</h1>
        <p>
          "A table is on hold while a mismatch in it awaits an accepted explanation or a correction."
        </p>
      </hgroup>
    </header>
    <data_table.DataTable
      table={@table}
      label="Tables"
      empty="Tables are listed here once a repair names them."
    >
      view cell(record, field) {
        match field {
          "name" => <a class="table-name" href="/repairs?filter=tables:{record.name}">
            {record.name}
          </a>
          "status" => <Status record={record}/>
          "last_run" => if record.last_run is some(at) {
            "{locale.date_time(at)}"
          } else {
            <span class="muted">"Never"</span>
          }
          else => "{@table.cell_text(record, field)}"
        }
      }
    </data_table.DataTable>
  </main>
}

view Status(record: TableRecord) {
  if record.unexplained.is_empty() and record.uncorrected.is_empty() {
    <span class="status success">"Clear"</span>
  } else {
    <span class="badges causes">
      <span class="badge danger"><Icon name={icons.lock}/>"On hold"</span>
      <Causes label="Awaits an explanation of" numbers={record.unexplained}/>
      <Causes label="Awaits a correction of" numbers={record.uncorrected}/>
    </span>
  }
}

view Causes(label: Str, numbers: List<Int>) {
  if not numbers.is_empty() {
    <span>
      {label}
      for number in numbers {
        " "
        <a href="/repairs/{number}" aria-label="Repair #{number}">"#{number}"</a>
      }
    </span>
  }
}
