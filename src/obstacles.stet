// What stands in a repair's way: the holds, and whatever could let a correction change the same
// rows as another.
part of state

// This takes no account of the repair's stage, which `permissions.refusal` tests first.
fn State.obstacles_to(self, repair: Repair) -> Obstacles {
  claim permissions.standing_of(result) == @standing(repair)

  holds = @holds_on(repair)
  original = repair.corrects else return Obstacles { holds }
  Obstacles {
    holds,
    unawaited_by: @original_if_unawaited(repair),
    running_correction: @running_correction_of(original),
  }
}

fn State.original_if_unawaited(self, repair: Repair) -> Int? {
  number = try repair.corrects
  is_awaited = @repairs.get(number) is some(original)
    and original.uncorrected().any(table => repair.plan.expected.has(table))
  if is_awaited { none } else { number }
}

fn State.running_correction_of(self, original: Int) -> Int? {
  claim (result is not none) == @has_running_correction(original)

  @repairs
    .all_with_key(it => it.corrects, original)
    .to_list()
    .first_where(((_, it)) => it.start is not none and it.run is none)?.0
}

spec fn State.standing(self, repair: Repair) -> Standing {
  Standing {
    is_held: @is_held(repair),
    is_unawaited: repair.corrects is not none
      and not repair.plan.expected.any((table, _) => @is_awaited_on(repair, table)),
    has_running_rival: repair.corrects is some(original) and @has_running_correction(original),
  }
}

spec fn State.has_running_correction(self, original: Int) -> Bool {
  any number: Int {
    @repairs.row(number) is some(it)
      and it.corrects == original
      and it.start is not none
      and it.run is none
  }
}
