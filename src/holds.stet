// Which tables are on hold. That's worked out from the runs each time, and isn't saved, so it can't
// disagree with them.
part of state

// Every unexplained mismatch, oldest repair first.
fn State.all_holds(self) -> List<Hold> {
  claim every number: Int {
    every table: TableName {
      result.has(Hold { table, number })
        == (@repairs.row(number) is some(repair) and is_unexplained(repair, table))
    }
  }

  mismatched = @repairs.all_with_key(it => it.stage, Stage.mismatch.name).to_list()
  mismatched.flat_map(((number, repair)) => repair.unexplained()
    .map(table => Hold { table, number }))
}

// The holds on the tables that this plan touches.
fn State.holds_on(self, plan: Plan) -> List<Hold> {
  claim result.is_empty() == not @is_held(plan)

  @all_holds().filter(hold => plan.expected.has(hold.table))
}

spec fn State.is_held(self, plan: Plan) -> Bool {
  not every number: Int {
    if @repairs.row(number) is some(other) {
      plan.expected.all((table, _) => not is_unexplained(other, table))
    }
  }
}
