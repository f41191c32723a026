// These tests break each rule in `State.rules` on purpose. The mutations never do, so nothing else
// would notice if a rule were weakened or removed.

// Returns whether the rules let `user_id` make this edit.
fn is_allowed(user_id: Str, role: Int = 0, make_edit: fn(edit State)) -> Bool {
  before = State {}
  var after = copy before, tx = saved_state.fake_tx(user_id, Moment.epoch(), role)
  make_edit(edit after)
  saved_state.run_rules(before, after, edit tx)
  tx.broken_rule is none  // It's an Error, whose text() is the rule's message, or else its name.
}

test "only a cook can set someone else's name" {
  expect is_allowed("ann", current => current.names.put("ann", "Ann"))
  expect not is_allowed("bo", current => current.names.put("ann", "Ann"))
  expect is_allowed("bo", Role.cook.rank(), current => current.names.put("ann", "Ann"))
}

test "only a cook can change the menu" {
  listing = Listing {
    dish: Dish { name: "Stew", price: 9.50, cook_minutes: 40, keep_minutes: 180 },
  }

  expect is_allowed("cook", Role.cook.rank(), current => current.menu.put("stew", listing))
  expect not is_allowed("ann", current => current.menu.put("stew", listing))
}

test "only a cook can change the diner" {
  expect is_allowed("cook", Role.cook.rank(), current => { current.diner.is_taking_orders = false })
  expect not is_allowed("ann", current => { current.diner.is_taking_orders = false })
}
