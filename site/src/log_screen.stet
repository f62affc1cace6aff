// The whole log, to search and filter. The query is in the address, so it can be shared.
import icons { Icon }
import locale
import extra/data_table { DataTable, FilterOption, Query }
import ../../share/stages { Stage }
import ../../src/repair_log
import ../../src/summaries { Summary }
import ../../src/tables
import ./badges { StageBadge }
import ./layout { Shell }

view LogScreen(
  edit search: Text = "",
  edit filter: Text = "",
  edit sort: Text = "",
  edit page: Int = 1,
  edit page_size: Int = 25,
) at "/repairs" in Shell {
  live query = query_of(@search, @filter, @sort, @page, @page_size)

  // What a screen awaits can use only its parameters, and so not `@query`.
  live found = await Server.repair_log.search(query_of(@search, @filter, @sort, @page, @page_size))
  live known_tables = await Server.tables.list()
  live columns = [
    data_table.column("number", "Number"),
    data_table.column("title", "Repair", cell_class: "wrap card-top"),
    data_table.column("stage", "Stage", options: Stage.all.map(it => FilterOption {
      value: it.name,
      label: it.label,
    })),
    data_table.column(
      "tables",
      "Tables",
      sortable: false,
      options: @known_tables.map(it => FilterOption { value: it.name, label: it.name }),
      cell_class: "wrap",
    ),
    data_table.column("author", "Author"),
    data_table.column("written_at", "Written up"),
  ]
  live table = data_table.table(
    @found.rows,
    line => "{line.number}",
    @columns,
    @query,
    default_sort: "-number",
    server_total: @found.total,
    is_loading: @found.query != @query,
    on.query: (@search, @filter, @sort, @page, @page_size) = value.parts(),
  )

  <title>"Log"</title>
  <main class="flow">
    <header>
      <hgroup>
        <h1>"Log"</h1>
        <p>
          "Every repair. The search reads the scripts too, so try a product's code or a lot number."
        </p>
      </hgroup>
      <a class="button" href="/downloads/log.csv" download="">
        <Icon name={icons.download}/>"Download all as CSV"
      </a>
    </header>
    <DataTable
      table={@table}
      label="Repairs"
      empty="No repair has been written up yet."
      cell={LogCell}
    />
  </main>
}

fn query_of(search: Str, filter: Str, sort: Str, page: Int, page_size: Int) -> Query {
  Query { search, filter, sort, page, page_size }
}

view LogCell(line: Summary, field: Text) {
  match field {
    "number" => <span class="muted">"#{line.number}"</span>
    "title" => <a class="row-link" href="/repairs/{line.number}">{line.title}</a>
    "stage" => <StageBadge stage={line.stage} is_held={line.is_held}/>
    "tables" => <span class="table-name">{line.tables.join(", ")}</span>
    "author" => "{line.author}"
    else => "{locale.moment_date(line.written_at)}"
  }
}
