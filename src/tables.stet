// The database's tables, as far as the log knows them.
import fields
import server/backend { User }
import ../share/counts { TableName, differing }
import ./repair { Repair }
import ./state { State }

// `unexplained` and `uncorrected` have the numbers of the repairs that hold the table.
pub data TableRecord {
  name: TableName,
  unexplained: List<Int> = [],
  uncorrected: List<Int> = [],
  open: Int = 0,
  runs: Int = 0,
  mismatches: Int = 0,
  last_run: Moment? = none,
}

pub TableRecord is fields.Fields

// Those on hold come first, and then they go by name.
export query list(user: User, db: State) -> List<TableRecord> {
  var records = Map<TableName, TableRecord>()
  for (number, repair) in db.all_repairs(user) {
    for name in repair.tables() {
      records.get_or_insert(name, TableRecord { name }).count(number, repair)
    }
  }

  records.values().sorted_by(
    record => (record.unexplained.is_empty() and record.uncorrected.is_empty(), record.name)
  )
}

fn TableRecord.count(edit self, number: Int, repair: Repair) {
  run = repair.run else {
    if repair.stage().is_open { @open += 1 }
    return
  }

  @runs += 1
  @last_run = max(run.at, @last_run else run.at)
  if differing(repair.plan.expected, run.counts).has(@name) { @mismatches += 1 }
  match repair.awaits(@name) {
    some(:explanation) => @unexplained.push(number)
    some(:correction) => @uncorrected.push(number)
    none => {}
  }
}
