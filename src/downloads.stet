// Files to save: a repair's exact script, and the whole log for an auditor.
import csv
import error
import server/backend { User }
import server/http { Request, Response }
import server/sheets
import server/verbs { Verbs }
import ../share/counts { Counts, TableName, counted_tables, rows_in }
import ./account
import ./repair { Repair }
import ./state { State, database }

pub fn add_routes(edit router: backend.Router) {
  router.read("GET /downloads/scripts/:number", script)
  router.read("GET /downloads/log.csv", whole_log)
}

// Nothing is added to the script, so the file's SHA-256 is the one on the repair's page.
fn script(user: User, request: Request, number: Int) -> Response {
  plan = database.read(request, db => {
    (db.repair(user, number) catch _ { fail error.not_found() }).plan
  })

  http.bytes(200, "application/sql", plan.script.bytes)
    .as_attachment("repair-{number}-v{plan.version}.sql")
}

const headings: List<Text> = [
  "Repair", "Title", "Stage", "Version", "SHA-256", "Author", "Tried by", "Approved by",
  "Approved at", "Run recorded by", "Run recorded at", "Table", "Expected", "Trial", "Real run",
  "Explanation", "Finding", "Accepted by", "Corrected by", "Corrects",
]

// There's a row for each table of each repair. Excel expects semicolons when it's set up for
// Poland.
fn whole_log(user: User, request: Request) -> Response {
  database.read(request, db => {
    var sheet = csv.Writer.for_people(';')
    sheet.write_row(headings)
    for (number, repair) in db.all_repairs(user) {
      about = repair_cells(db, number, repair)
      tried = repair.trial?.counts else Map()
      ran = repair.run?.counts else Map()
      for table in counted_tables(repair.plan.expected, tried, ran) {
        sheet.write_row(copy about + table_cells(db, repair, table))
      }
    }

    sheets.download("repairs.csv", sheet)
  })
}

fn repair_cells(db: State, number: Int, repair: Repair) -> List<Text> {
  [
    "{number}",
    repair.title,
    repair.stage().label,
    "{repair.plan.version}",
    repair.plan.fingerprint(),
    account.name_of(db, repair.author_id),
    account.name_of(db, repair.trial?.by else ""),
    account.name_of(db, repair.approval?.by else ""),
    time_cell(repair.approval?.at),
    account.name_of(db, repair.run?.by else ""),
    time_cell(repair.run?.at),
  ]
}

fn table_cells(db: State, repair: Repair, table: TableName) -> List<Text> {
  explanation = repair.run?.explanations.get(table)
  [
    table,
    count_cell(repair.plan.expected, table),
    count_cell(repair.trial?.counts, table),
    count_cell(repair.run?.counts, table),
    explanation?.text else "",
    explanation?.acceptance?.finding.label else "",
    account.name_of(db, explanation?.acceptance?.by else ""),
    number_cell(repair.run?.corrected_by.get(table)),
    number_cell(repair.corrects),
  ]
}

fn time_cell(at: Moment?) -> Text {
  if at is some(moment) { "{moment}" } else { "" }
}

fn number_cell(repair: Int?) -> Text {
  if repair is some(number) { "{number}" } else { "" }
}

fn count_cell(counts: Counts?, table: TableName) -> Text {
  if counts is some(entered) { "{rows_in(entered, table)}" } else { "" }
}
