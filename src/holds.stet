// Which tables are on hold. That's worked out from the runs each time, and isn't saved, so it can't
// disagree with them.
part of state

// Every mismatch that isn't closed, starting with the repairs that have one unexplained.
fn State.all_holds(self) -> List<Hold> {
  claim every hold: Hold {
    result.has(hold)
      == (@repairs.row(hold.number) is some(repair) and match hold.awaits {
        :explanation => is_unexplained(repair, hold.table)
        :correction => awaits_correction(repair, hold.table)
      })
  }

  mismatched = @repairs.all_with_key(it => it.stage, Stage.mismatch.name).to_list()
    + @repairs.all_with_key(it => it.stage, Stage.needs_correcting.name).to_list()
  mismatched.flat_map(((number, repair)) => holds_by(number, repair))
}

fn holds_by(number: Int, repair: Repair) -> List<Hold> {
  repair.unexplained().map(table => Hold { table, number, awaits: :explanation })
    + repair.uncorrected().map(table => Hold { table, number, awaits: :correction })
}

// The holds on the tables that this plan touches.
fn State.holds_on(self, plan: Plan) -> List<Hold> {
  claim result.is_empty() == not @is_held(plan)

  @all_holds().filter(hold => plan.expected.has(hold.table))
}

spec fn State.is_held(self, plan: Plan) -> Bool {
  not every number: Int {
    if @repairs.row(number) is some(other) {
      plan.expected.all((table, _) => not is_open(other, table))
    }
  }
}
