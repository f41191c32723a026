// These tests break each rule in `State.rules` on purpose. The mutations never do, so nothing else
// would notice if a rule were weakened or removed.
import ../share/samples { at, between, eggs, stew }

// The menu has stew and eggs, and there are no orders.
fn open_diner() -> State {
  var db = State {}
  db.menu.insert("stew", Listing { dish: stew })
  db.menu.insert("eggs", Listing { dish: eggs })
  db
}

// Returns the name of the rule that an edit at 11:00 breaks, or "" if it's allowed. Only "cook" is
// a cook.
fn broken_rule(before: State, user_id: Str, make_edit: fn(edit State)) -> Text {
  role: Role = if user_id == "cook" { :cook } else { :driver }
  var after = copy before, tx = saved_state.fake_tx(user_id, at("11:00"), role.rank())
  make_edit(edit after)
  saved_state.run_rules(before, after, edit tx)
  if tx.broken_rule is some(broken) { "{broken.text()}" } else { "" }
}

// The same, for an edit that takes an order of Ann's from `was` to `changed`.
fn broken_by_order(user_id: Str, was: Order?, changed: Order, diner: State = open_diner()) -> Text {
  var before = copy diner
  if was is some(previous) { before.orders.insert("1", Private("ann", previous)) }
  broken_rule(before, user_id, db => db.orders.put("1", Private("ann", changed)))
}

fn stew_between(earliest: Str, latest: Str) -> Order {
  Order { dish_id: "stew", meal: Meal { dish: stew, window: between(earliest, latest) } }
}

fn Order.with_eggs(self) -> Order {
  Order { ..self, dish_id: "eggs", meal: Meal { ..@meal, dish: eggs } }
}

test "only a cook can set someone else's name" {
  expect broken_rule(State {}, each("ann", "cook"), db => db.names.put("ann", "Ann")) == ""
  expect broken_rule(State {}, "bo", db => db.names.put("ann", "Ann")).contains("name")
}

test "only a cook can change the menu" {
  expect broken_rule(open_diner(), "cook", db => db.menu.remove("stew")) == ""
  expect broken_rule(open_diner(), "ann", db => db.menu.remove("stew")).contains("menu")
}

test "only a cook can change the diner" {
  expect broken_rule(State {}, "cook", db => { db.diner.name = "Ann's" }) == ""
  expect broken_rule(State {}, "ann", db => { db.diner.name = "Ann's" }).contains("diner")
}

test "a dish is only chosen if it can be ready in time and keep" {
  wide = stew_between("11:40", "14:40")
  expect broken_by_order("ann", none, wide) == ""
  expect broken_by_order("ann", none, stew_between("11:39", "12:00")).contains("can be ready")
  expect broken_by_order("ann", none, stew_between("11:40", "14:41")).contains("will keep")
  expect broken_by_order("ann", wide, wide.with_eggs()).contains("will keep")
}

test "a dish is only chosen as the menu lists it" {
  var (free, sold_out) = (stew_between("12:00", "13:00"), open_diner())
  sold_out.menu.put("stew", Listing { dish: stew, is_sold_out: true })
  expect broken_by_order("ann", none, free, sold_out).contains("menu lists")
  free.meal.dish.price = 0.00
  expect broken_by_order("ann", none, free).contains("menu lists")
}

test "no order is taken during a pause" {
  var paused = open_diner()
  paused.diner.is_taking_orders = false
  expect broken_by_order("ann", none, stew_between("12:00", "13:00"), paused).contains("pause")
}

test "only its driver chooses an order's dish, window and note" {
  was = stew_between("12:00", "12:10")
  changed = each(was.with_eggs(), stew_between("12:00", "12:30"), Order { ..was, note: "No salt" })
  expect broken_by_order("ann", was, changed) == ""
  expect broken_by_order("cook", was, changed).contains("only the driver")
  expect broken_by_order("cook", none, was).contains("only the driver")
}

test "no order is deleted or given to another driver" {
  var before = open_diner()
  before.orders.insert("1", Private("ann", stew_between("12:00", "13:00")))
  taken = Private("bo", stew_between("12:00", "13:00"))
  expect broken_rule(before, each("ann", "cook"), db => db.orders.remove("1")).contains("deleted")
  expect broken_rule(before, "bo", db => db.orders.put("1", taken)).contains("another driver")
}

fn Order.ready_at(self, finish: Str) -> Order {
  Order { ..self, meal: Meal { ..@meal, ready_at: at(finish) } }
}

fn Order.ended(self, outcome: order.Outcome) -> Order {
  Order { ..self, ending: Ending { outcome, at: at("11:00") } }
}

test "a started dish and its finishing time never change, though its window may" {
  started = stew_between("12:00", "12:10").ready_at("11:30")
  expect broken_by_order("ann", started, stew_between("16:00", "17:00").ready_at("11:30")) == ""

  changed = each(started.with_eggs(), started.ready_at("11:40"), stew_between("12:00", "12:10"))
  expect broken_by_order("ann", started, changed).contains("a started dish")
  expect broken_by_order("cook", started, started.ready_at("11:40")).contains("a started dish")
}

test "a start records the true finishing time, and isn't too soon" {
  (due, not_due) = (stew_between("12:00", "14:40"), stew_between("12:00", "14:41"))
  expect broken_by_order("cook", due, due.ready_at("11:40")) == ""
  expect broken_by_order("cook", due, due.ready_at("12:00")).contains("cooking time")
  expect broken_by_order("cook", not_due, not_due.ready_at("11:40")).contains("too soon")
}

fn Order.arrived_at(self, arrival: Str) -> Order {
  Order { ..self, meal: Meal { ..@meal, arrived_at: at(arrival) } }
}

test "a check-in records the true time, which can be taken back but not moved" {
  waiting = stew_between("12:00", "13:00")
  here = waiting.arrived_at("10:30")
  user_id = each("ann", "cook")
  expect broken_by_order(user_id, waiting, waiting.arrived_at("11:00")) == ""
  expect broken_by_order(user_id, here, waiting) == ""
  expect broken_by_order("cook", here, here.ready_at("11:40")) == ""

  made_up = waiting.arrived_at(each("10:59:59", "11:00:01"))
  expect broken_by_order(user_id, waiting, made_up).contains("a check-in has the time")
  expect broken_by_order(user_id, here, here.arrived_at("11:00"))
    .contains("a check-in has the time")
}

// The rule that's broken by dating a check-in of Ann's at 10:30, when there's this other order.
fn broken_by_backdating(other_driver: Str, other: Order) -> Text {
  var diner = open_diner()
  diner.orders.insert("2", Private(other_driver, other))
  waiting = stew_between("12:00", "13:00")
  broken_by_order("ann", waiting, waiting.arrived_at("10:30"), diner)
}

test "an order only takes an earlier check-in from an open order at its own stop" {
  here = stew_between("12:00", "13:00").arrived_at("10:30")
  expect broken_by_backdating("ann", here) == ""

  broken = [
    broken_by_backdating("bo", here),
    broken_by_backdating("ann", here.arrived_at("10:31")),
    broken_by_backdating("ann", here.ended(:canceled_by_driver)),
    broken_by_backdating("ann", stew_between("12:00", "12:30").arrived_at("10:30")),
  ]
  for rule in broken { expect rule.contains("a check-in has the time") }
}

test "a new window has no check-in but the one that it joins" {
  (here, later) =
    (stew_between("12:00", "13:00").arrived_at("10:30"), stew_between("16:00", "17:00"))
  expect broken_by_order("ann", here, later) == ""
  expect broken_by_order("ann", here, later.arrived_at("10:30")).contains("no check-in")

  (was, diner) = (each(none, some(here)), diner_with("ann", later.arrived_at("10:45")))
  expect broken_by_order("ann", was, later.arrived_at("10:45"), diner) == ""
  expect broken_by_order("ann", was, later.arrived_at("11:00"), diner).contains("no check-in")
  expect broken_by_order("ann", here, later.arrived_at("10:30"), diner).contains("no check-in")
}

test "an order that joins a checked-in stop still has to suit its window, and isn't delayed" {
  (soon, later) =
    (stew_between("11:39", "12:00").arrived_at("10:30"), stew_between("13:00", "13:10"))
  expect broken_by_order("ann", none, soon, diner_with("ann", soon)).contains("can be ready")

  here = later.arrived_at("10:30")
  diner = diner_with("ann", here)
  expect broken_by_order("ann", none, here.booked_for("12:20"), diner) == ""
  expect broken_by_order("ann", none, here.booked_for("12:21"), diner).contains("covers its window")
  expect broken_by_order("ann", here, here.with_eggs(), diner).contains("can be ready")
}

// A diner where this driver has that other order.
fn diner_with(driver: Str, other: Order) -> State {
  var diner = open_diner()
  diner.orders.insert("2", Private(driver, other))
  diner
}

test "no order, new window, check-in or undone check-in leaves a stop partly checked in" {
  (waiting, later) = (stew_between("12:00", "13:00"), stew_between("16:00", "17:00"))
  here = waiting.arrived_at("10:30")
  broken = [
    broken_by_order("ann", none, waiting, diner_with("ann", here)),
    broken_by_order("ann", later, waiting, diner_with("ann", here)),
    broken_by_order("ann", here, waiting, diner_with("ann", here)),
    broken_by_order("ann", waiting, waiting.arrived_at("11:00"), diner_with("ann", waiting)),
  ]
  for rule in broken { expect rule.contains("checked in whole") }

  for diner in [
    diner_with("bo", here),
    diner_with("ann", later.arrived_at("10:30")),
    diner_with("ann", here.ended(:canceled_by_driver)),
  ] {
    expect broken_by_order("ann", none, waiting, diner) == ""
  }
}

test "a stop that an older release left partly checked in can still be cooked or canceled" {
  waiting = stew_between("12:00", "13:00")
  diner = diner_with("ann", waiting.arrived_at("10:30"))
  expect broken_by_order("cook", waiting, waiting.ready_at("11:40"), diner) == ""
  expect broken_by_order("ann", waiting, waiting.ended(:canceled_by_driver), diner) == ""
}

test "each step of an order is taken by the right person" {
  waiting = stew_between("12:00", "13:00")
  started = waiting.ready_at("11:40")
  arrived = waiting.arrived_at("11:00")
  expect broken_by_order(each("ann", "cook"), waiting, arrived) == ""
  expect broken_by_order("ann", waiting, waiting.ended(:canceled_by_driver)) == ""
  expect broken_by_order("cook", started, started.ended(:handed_over)) == ""

  broken = [
    broken_by_order("bo", waiting, arrived),
    broken_by_order("ann", waiting, started),
    broken_by_order("ann", started, started.ended(:canceled_by_driver)),
    broken_by_order("ann", started, started.ended(:canceled_by_cook("Burnt"))),
    broken_by_order("ann", started, started.ended(:handed_over)),
    broken_by_order("cook", waiting, waiting.ended(:handed_over)),
    broken_by_order("cook", waiting, waiting.ended(:canceled_by_driver)),
  ]
  for rule in broken { expect rule.contains("right person") }
}

// The rule that's broken by a new order of Ann's, when there are 49 that she has just canceled and
// this other one.
fn broken_after_cancellations(other_driver: Str, ending: Ending) -> Text {
  waiting = stew_between("12:00", "13:00")
  var diner = open_diner()
  for i in 0..49 {
    diner.orders.insert("canceled-{i}", Private("ann", waiting.ended(:canceled_by_driver)))
  }

  diner.orders.insert("other", Private(other_driver, Order { ..waiting, ending }))
  broken_by_order("ann", none, waiting, diner)
}

test "no order is taken from a driver who has canceled 50 of their own in 24 hours" {
  counted = Ending { outcome: :canceled_by_driver, at: at("11:00") - 24h }
  expect broken_after_cancellations("ann", counted).contains("too many cancellations")
  expect broken_after_cancellations(each("amy", "anna"), counted) == ""
  expect broken_after_cancellations("ann", Ending { ..counted, at: counted.at - 1s }) == ""
  for outcome in [order.Outcome.handed_over, :canceled_by_cook("No stew")] {
    expect broken_after_cancellations("ann", Ending { ..counted, outcome }) == ""
  }
}

test "an order that has ended never changes" {
  waiting = stew_between("12:00", "13:00")
  canceled = waiting.ended(:canceled_by_driver)
  expect broken_by_order(each("ann", "cook"), canceled, waiting).contains("has ended")
}

test "an ending has the time at which it happened, however the order ends" {
  waiting = stew_between("12:00", "13:00")
  started = waiting.ready_at("10:30")
  endings: List<(Text, Order, order.Outcome)> = [
    ("ann", copy waiting, :canceled_by_driver),
    ("cook", copy waiting, :canceled_by_cook("No stew")),
    ("cook", copy started, :canceled_by_cook("Burnt")),
    ("cook", copy started, :handed_over),
  ]
  for (user_id, was, outcome) in endings {
    expect broken_by_order(user_id, was, was.ended(outcome)) == ""
    for made_up in ["10:30:00", "10:59:59", "11:00:01"] {
      misdated = Order { ..was, ending: Ending { outcome, at: at(made_up) } }
      expect broken_by_order(user_id, was, misdated).contains("an ending has the time")
    }
  }
}

fn Order.booked_for(self, start: Str) -> Order {
  Order { ..self, meal: Meal { ..@meal, booked_start: at(start) } }
}

test "a chosen dish isn't booked to be ready after the earliest arrival" {
  placed = stew_between("13:00", "13:10")
  expect broken_by_order("ann", none, placed.booked_for(each("11:00", "12:20"))) == ""
  expect broken_by_order("ann", none, placed.booked_for("12:21")).contains("covers its window")
  expect broken_by_order("ann", placed, placed.with_eggs().booked_for("12:53")).contains("covers")
}

test "no other driver moves a booked start" {
  placed = stew_between("13:00", "13:10")
  expect broken_by_order("bo", placed, placed.booked_for("12:00")).contains("right person")
}

// The stove holds one dish, and Bo has this order.
fn small_diner(other: Order) -> State {
  var diner = open_diner()
  diner.diner.stove_limit = 1
  diner.orders.insert("2", Private("bo", other))
  diner
}

test "no order, swap, new window or check-in books a dish into a minute that's full" {
  diner = small_diner(stew_between("13:00", "13:00"))  // It cooks from 12:20.
  (after_it, later) = (stew_between("13:40", "13:40"), stew_between("16:00", "16:00"))
  expect broken_by_order("ann", none, each(after_it, stew_between("12:20", "12:20")), diner) == ""

  broken = [
    broken_by_order("ann", none, stew_between("13:39", "13:39"), diner),
    broken_by_order("ann", none, stew_between("12:21", "12:21"), diner),
    broken_by_order(
      "ann",
      stew_between("13:08", "13:08").with_eggs(),
      stew_between("13:08", "13:08"),
      diner,
    ),
    broken_by_order("ann", later, stew_between("13:00", "13:00"), diner),
    broken_by_order("cook", later, later.arrived_at("11:00").booked_for("12:59"), diner),
  ]
  for rule in broken { expect rule.contains("the stove is full") }
}

test "an overdue dish fills the stove, but a cook may start another, and one may stay where it is" {
  overdue = stew_between("10:00", "10:00")
  (diner, soon) = (small_diner(overdue), stew_between("12:00", "12:00"))
  expect broken_by_order("ann", none, soon, diner).contains("the stove is full")
  expect broken_by_order("ann", none, soon, small_diner(overdue.ended(:canceled_by_driver))) == ""
  expect broken_by_order("cook", soon, soon.ready_at("11:40"), diner) == ""
  expect broken_by_order("ann", soon, soon.arrived_at("11:00").booked_for("11:20"), diner) == ""
}
