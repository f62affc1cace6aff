// These tests break each rule in `State.rules` on purpose. The mutations never do, so nothing else
// would notice if a rule were weakened or removed.

import ./repair { Plan }

fn written() -> Repair {
  plan = Plan {
    script: "UPDATE stock SET qty = 0 WHERE qty < 0",
    expected: Map.of([3], n => ("stock", n)),
  }

  Repair { author_id: "ann", written_at: Moment.epoch(), title: "Fix", reason: "Negative", plan }
}

// Returns whether the rules let `user_id` make this edit, starting from a State in which Ann has
// written up one repair.
fn is_allowed(user_id: Str, role: Int = 0, make_edit: fn(edit State)) -> Bool {
  var before = State {}
  before.repairs.insert(1, written())
  var after = copy before, tx = saved_state.fake_tx(user_id, Moment.epoch(), role)
  make_edit(edit after)
  saved_state.run_rules(before, after, edit tx)
  tx.broken_rule is none  // It's an Error, whose text() is the rule's message, or else its name.
}

test "only a lead can set someone else's name" {
  expect is_allowed("ann", current => current.names.put("ann", "Ann"))
  expect not is_allowed("bo", current => current.names.put("ann", "Ann"))
  expect is_allowed("bo", Role.lead.rank(), current => current.names.put("ann", "Ann"))
}

test "no repair is deleted" {
  expect not is_allowed("ann", current => current.repairs.remove(1))
}

test "only its author writes or edits a repair" {
  retitled = Repair { ..written(), title: "Another" }
  expect is_allowed("ann", current => current.repairs.put(each(1, 2), retitled))
  expect not is_allowed("bo", current => current.repairs.put(each(1, 2), retitled))
  expect not is_allowed(each("ann", "bo"), current => current.repairs.put(1, Repair {
    ..written(),
    author_id: "bo",
  }))
}
