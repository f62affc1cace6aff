// Which tables are on hold. That's worked out from the runs each time, and isn't saved, so it can't
// disagree with them.
part of state

// Every mismatch that isn't closed, starting with the repairs that have one unexplained.
fn State.all_holds(self) -> List<Hold> {
  claim every hold: Hold {
    result.has(hold) == (@repairs.row(hold.number) is some(repair) and is_cause_of(repair, hold))
  }

  @holds_at(:mismatch) + @holds_at(:needs_correcting)
}

fn State.holds_at(self, stage: Stage) -> List<Hold> {
  claim every hold: Hold {
    result.has(hold)
      == (@repairs.row(hold.number) is some(repair)
        and repair.stage() == stage
        and is_cause_of(repair, hold))
  }

  found = @repairs.all_with_key(it => it.stage, stage.name).to_list()
  prove every number: Int {
    if @repairs.row(number) is some(repair) and repair.stage() == stage {
      any pair in found { pair.0 == number and identical(pair.1, repair) }
    }
  }

  found.flat_map(((number, repair)) => holds_by(number, repair))
}

fn holds_by(number: Int, repair: Repair) -> List<Hold> {
  claim every hold: Hold {
    result.has(hold) == (hold.number == number and is_cause_of(repair, hold))
  }

  repair.unexplained().map(table => Hold { table, number, awaits: :explanation })
    + repair.uncorrected().map(table => Hold { table, number, awaits: :correction })
}

spec fn is_cause_of(repair: Repair, hold: Hold) -> Bool {
  match hold.awaits {
    :explanation => is_unexplained(repair, hold.table)
    :correction => awaits_correction(repair, hold.table)
  }
}

// The holds that stop this repair, which are on the tables that it lists or that its script names.
// On a table where its original awaits correction, only an unexplained mismatch does.
fn State.holds_on(self, repair: Repair) -> List<Hold> {
  claim result.is_empty() == not @is_held(repair)

  holds = @all_holds()
  prove every number: Int {
    every table: TableName {
      if @repairs.row(number) is some(other) {
        holds.has(Hold { table, number, awaits: :explanation }) == is_unexplained(other, table)
          and holds.has(Hold { table, number, awaits: :correction })
            == awaits_correction(other, table)
      }
    }
  }

  if holds.is_empty() { return [] }  // So most of the time, no script is read.

  named = script_names.of(repair.plan.script)
  holds.filter(hold => {
    table = hold.table
    if not (repair.plan.expected.has(table) or named.has(table)) { return false }
    original = repair.corrects else return true
    hold.awaits is :explanation
      or not holds.has(Hold { table, number: original, awaits: :correction })
  })
}

spec fn State.is_held(self, repair: Repair) -> Bool {
  not every number: Int {
    if @repairs.row(number) is some(other) {
      every table: TableName {
        if repair.plan.expected.has(table) or script_names.of(repair.plan.script).has(table) {
          not is_unexplained(other, table)
            and (not awaits_correction(other, table) or @is_awaited_on(repair, table))
        }
      }
    }
  }
}

spec fn State.is_awaited_on(self, repair: Repair, table: TableName) -> Bool {
  repair.corrects is some(number)
    and @repairs.row(number) is some(original)
    and awaits_correction(original, table)
}
