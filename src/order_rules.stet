// The rules that every change to an order has to keep, which `State.rules` applies. Each section
// names its rules, and then has the tests that they use.
part of state

// Whether this is true of each order that a change added, edited or deleted.
inline fn each_order(before: State, after: State, passes: fn(OrderChange) -> Bool) -> Bool {
  after.orders.all_changes(before.orders, (_, was, row) => passes(OrderChange(was, row)))
}

// `before` is none for a new order, and `after` would be none for one that was deleted.
data OrderChange { driver_id: Text?, before: Order?, after: Order? }

fn OrderChange.new(was: Private<Order>?, row: Private<Order>?) -> OrderChange {
  OrderChange { driver_id: row?.owner, before: was.map(contents), after: row.map(contents) }
}

fn contents(row: Private<Order>) -> Order {
  row.read(private_rows.read_as(row.owner)) else panic("its owner can read it")
}

// A dish is chosen when it's ordered, or swapped for another.
fn OrderChange.chooses_dish(self) -> Bool {
  @before?.dish_id != @after?.dish_id or @before?.meal.dish != @after?.meal.dish
}

fn OrderChange.starts_dish(self) -> Bool {
  @before?.meal.ready_at is none and @after?.meal.ready_at is not none
}

// A new order has a new window too.
fn OrderChange.has_new_window(self) -> Bool { @before?.meal.window != @after?.meal.window }

// ## Who may change what

fn rules_for_roles(before: State, after: State, edit tx: saved_state.Tx, is_cook: Bool) {
  is_same_driver = after.orders.all_changes(before.orders, (_, was, row) => {
    was is none or row?.owner == was?.owner
  })

  kept_driver = tx.keeps_rule("no order is deleted or given to another driver", is_same_driver)
  proved require kept_driver

  is_drivers_choice = each_order(before, after, it => it.leaves_choices_to_driver(tx.user_id))
  kept_choices = tx.keeps_rule("only the driver sets a dish, window or note", is_drivers_choice)
  proved require kept_choices

  is_right_person = each_order(before, after, it => it.is_by_right_person(tx.user_id, is_cook))
  kept_roles = tx.keeps_rule("each step is taken by the right person", is_right_person)
  proved require kept_roles
}

fn OrderChange.leaves_choices_to_driver(self, user_id: Str) -> Bool {
  @driver_id == user_id
    or (not @chooses_dish()
      and @before?.meal.window == @after?.meal.window
      and @before?.note == @after?.note)
}

fn OrderChange.is_by_right_person(self, user_id: Str, is_cook: Bool) -> Bool {
  changed = @after else return true
  is_driver = @driver_id == user_id
  match changed.ending?.outcome {
    none => is_cook or (is_driver and not @starts_dish())
    some(:handed_over) => is_cook and changed.meal.ready_at is not none
    some(:canceled_by_cook(_)) => is_cook
    some(:canceled_by_driver) => is_driver and changed.meal.ready_at is none
  }
}

// ## Ordering and swapping

fn rules_for_ordering(before: State, after: State, edit tx: saved_state.Tx) {
  adds_none = after.orders.all_changes(before.orders, (_, was, _) => was is not none)
  heeds_pause = adds_none or before.diner.is_taking_orders
  kept_pause = tx.keeps_rule("no order is taken during a pause", heeds_pause)
  proved require kept_pause

  // Canceling is the only way that a driver can make room for more orders without a cook.
  heeds_quota =
    adds_none or before.recent_cancellations(tx.user_id, tx.now) < max_cancellations_a_day
  kept_quota = tx.keeps_rule("no order is taken after too many cancellations", heeds_quota)
  proved require kept_quota

  is_on_sale = each_order(before, after, it => it.choice_is_on_sale(before))
  kept_listing = tx.keeps_rule("a dish is only chosen as the menu lists it", is_on_sale)
  proved require kept_listing

  is_offered = each_order(before, after, it => it.choice_is_offered(tx.now))
  kept_offer = tx.keeps_rule("a chosen dish can be ready in time, and will keep", is_offered)
  proved require kept_offer
}

fn OrderChange.choice_is_on_sale(self, db: State) -> Bool {
  changed = @after else return true
  on_sale = Listing { dish: changed.meal.dish, is_sold_out: false }
  not @chooses_dish() or db.menu.get(changed.dish_id) == on_sale
}

// A new order is taken by its window, even if it's then checked in at once.
fn OrderChange.chosen_for(self, meal: Meal) -> ArrivalWindow {
  if @before is none { meal.window } else { meal.expected() }
}

fn OrderChange.choice_is_offered(self, now: Moment) -> Bool {
  meal = @after?.meal else return true
  not @chooses_dish() or timing.offer(meal.dish, @chosen_for(meal), now) is :offered
}

// ## Booking the stove

fn rules_for_booking(before: State, after: State, edit tx: saved_state.Tx) {
  covers_window = each_order(before, after, it => it.booking_covers_window())
  kept_booking = tx.keeps_rule("a chosen dish's booked start covers its window", covers_window)
  proved require kept_booking

  has_room = each_order(before, after, it => it.booking_has_room(after, tx.now))
  tx.guard_rule("no dish is booked into a minute when the stove is full", has_room)
}

fn OrderChange.booking_covers_window(self) -> Bool {
  meal = @after?.meal else return true
  ready = meal.start_time() + meal.dish.cook_time()
  not @chooses_dish()
    or (ready <= max(@chosen_for(meal).earliest, meal.expected().earliest)
      and meal.expected().latest <= ready + meal.dish.keep_time())
}

// This counts the saved orders afresh, and shares nothing with the code that books them.
fn OrderChange.booking_has_room(self, after: State, now: Moment) -> Bool {
  limit = after.diner.stove_limit else return true
  changed = @after else return true
  (from, to) = time_on_stove(changed, now)
  is_waiting = changed.ending is none and not changed.meal.is_started()
  if not is_waiting or @before.map(was => time_on_stove(was, now)) == (from, to) { return true }

  open = after.orders.all_by(it => it.open).map(row => time_on_stove(contents(row.value()), now))
  nearby = open.filter(((start, finish)) => start < to and from < finish)
  for passed in 0..changed.meal.dish.cook_minutes {
    minute = from + 1m * passed
    if nearby.count(((start, finish)) => start <= minute < finish) > limit { return false }
  }

  true
}

fn time_on_stove(saved: Order, now: Moment) -> (Moment, Moment) {
  finish = saved.meal.finish_time(now).round_down(1m)
  (finish - saved.meal.dish.cook_time(), finish)
}

// ## Cooking

fn rules_for_cooking(before: State, after: State, edit tx: saved_state.Tx) {
  stays_as_started = each_order(before, after, it => it.started_dish_stays())
  kept_dish = tx.keeps_rule("a started dish and its finishing time stay", stays_as_started)
  proved require kept_dish

  is_true_finish = each_order(before, after, it => it.finish_follows_start(tx.now))
  kept_finish = tx.keeps_rule("a dish finishes its cooking time after it's started", is_true_finish)
  proved require kept_finish

  will_keep = each_order(before, after, it => it.start_lets_it_keep())
  kept_keeping = tx.keeps_rule("no dish is started too soon to keep", will_keep)
  proved require kept_keeping
}

fn OrderChange.started_dish_stays(self) -> Bool {
  finish = @before?.meal.ready_at else return true
  not @chooses_dish() and @after?.meal.ready_at == finish
}

fn OrderChange.finish_follows_start(self, now: Moment) -> Bool {
  changed = @after else return true
  not @starts_dish() or changed.meal.ready_at == now + changed.meal.dish.cook_time()
}

fn OrderChange.start_lets_it_keep(self) -> Bool {
  changed = @after else return true
  finish = changed.meal.ready_at else return true
  not @starts_dish() or finish + changed.meal.dish.keep_time() >= changed.meal.expected().latest
}

// ## Checking in

fn rules_for_check_ins(before: State, after: State, edit tx: saved_state.Tx) {
  is_true_arrival = each_order(before, after, it => it.check_in_has_true_time(before, tx.now))
  kept_arrival = tx.keeps_rule("a check-in has the time at which it was made", is_true_arrival)
  proved require kept_arrival

  is_joined = each_order(before, after, it => it.new_window_only_joins_check_in(before))
  kept_window = tx.keeps_rule("a new window has no check-in but the one that it joins", is_joined)
  proved require kept_window

  // An older release may have left a stop partly checked in, so this only looks at one that an
  // order has just joined, or been checked in or out of.
  is_whole =
    after.orders.all_new_values(before.orders, row => Presence(row), it => it.is_shared(after))
  kept_stop = tx.keeps_rule("a stop is checked in whole, or not at all", is_whole)
  proved require kept_stop
}

// A check-in takes the window's place in the rules about booking and cooking, so a made-up one
// would get round them.
fn OrderChange.check_in_has_true_time(self, db: State, now: Moment) -> Bool {
  changed = @after else return true
  arrival = changed.meal.arrived_at else return true
  if @before?.meal.arrived_at is some(recorded) { return arrival == recorded or @has_new_window() }

  arrival == now or (@driver_id is some(id) and db.has_check_in(id, changed.meal.window, arrival))
}

fn OrderChange.new_window_only_joins_check_in(self, db: State) -> Bool {
  changed = @after else return true
  arrival = changed.meal.arrived_at else return true
  not @has_new_window()
    or (@driver_id is some(id) and db.has_check_in(id, changed.meal.window, arrival))
}

// Whether one of the driver's open orders at this stop was checked in at `arrival`.
fn State.has_check_in(self, driver_id: Str, stop: ArrivalWindow, arrival: Moment) -> Bool {
  claim result == @is_checked_in_at(driver_id, stop, arrival)

  @open_ids(driver_id).any(id => {
    other = @orders.get(id).map(contents)
    other?.meal.window == stop and other?.meal.arrived_at == arrival
  })
}

// An order's stop, and whether it's checked in there.
data Presence { driver_id: Text, stop: ArrivalWindow, is_here: Bool }

fn Presence.new(row: Private<Order>) -> Presence {
  meal = contents(row).meal
  Presence { driver_id: row.owner, stop: meal.window, is_here: meal.has_arrived() }
}

// Whether it's the same for all of the open orders at that stop.
fn Presence.is_shared(self, db: State) -> Bool {
  claim result == db.is_whole(@driver_id, @stop, @is_here)

  db.open_ids(@driver_id).all(id => {
    other = db.orders.get(id).map(contents)
    other?.meal.window != @stop or other?.meal.has_arrived() == @is_here
  })
}

// ## Ending

fn rules_for_ending(before: State, after: State, edit tx: saved_state.Tx) {
  was_open = each_order(before, after, it => it.before?.ending is none)
  kept_ended = tx.keeps_rule("an order that has ended never changes", was_open)
  proved require kept_ended

  is_true_ending = each_order(before, after, it => it.ending_has_true_time(tx.now))
  kept_ending_time = tx.keeps_rule("an ending has the time at which it happened", is_true_ending)
  proved require kept_ending_time
}

// An order that had already ended can't change at all, so any ending here is new.
fn OrderChange.ending_has_true_time(self, now: Moment) -> Bool {
  ending = @after?.ending else return true
  ending.at == now
}
