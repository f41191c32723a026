// The rules about orders, each as a test of what one change did to one order. `State.rules` applies
// them.
part of state

// `before` is none for a new order, and `after` would be none for one that was deleted.
data OrderChange { driver_id: Text?, before: Order?, after: Order? }

fn OrderChange.new(was: Private<Order>?, row: Private<Order>?) -> OrderChange {
  OrderChange { driver_id: row?.owner, before: was.map(contents), after: row.map(contents) }
}

fn contents(row: Private<Order>) -> Order {
  row.read(private_rows.read_as(row.owner)) else panic("its owner can read it")
}

// A dish is chosen when it's ordered, or swapped for another.
fn OrderChange.chooses_dish(self) -> Bool {
  @before?.dish_id != @after?.dish_id or @before?.meal.dish != @after?.meal.dish
}

// A new order is taken by its window, even if it's then checked in at once.
fn OrderChange.chosen_for(self, meal: Meal) -> ArrivalWindow {
  if @before is none { meal.window } else { meal.expected() }
}

fn OrderChange.respects_offer(self, now: Moment) -> Bool {
  meal = @after?.meal else return true
  not @chooses_dish() or timing.offer(meal.dish, @chosen_for(meal), now) is :offered
}

fn OrderChange.respects_both_ends(self) -> Bool {
  meal = @after?.meal else return true
  ready = meal.start_time() + meal.dish.cook_time()
  not @chooses_dish()
    or (ready <= max(@chosen_for(meal).earliest, meal.expected().earliest)
      and meal.expected().latest <= ready + meal.dish.keep_time())
}

// This counts the saved orders afresh, and shares nothing with the code that books them.
fn OrderChange.respects_stove(self, after: State, now: Moment) -> Bool {
  limit = after.diner.stove_limit else return true
  changed = @after else return true
  (from, to) = time_on_stove(changed, now)
  is_waiting = changed.ending is none and not changed.meal.is_started()
  if not is_waiting or @before.map(was => time_on_stove(was, now)) == (from, to) { return true }

  open = after.orders.all_by(it => it.open).map(row => time_on_stove(contents(row.value()), now))
  nearby = open.filter(((start, finish)) => start < to and from < finish)
  for passed in 0..changed.meal.dish.cook_minutes {
    minute = from + 1m * passed
    if nearby.count(((start, finish)) => start <= minute < finish) > limit { return false }
  }

  true
}

fn time_on_stove(saved: Order, now: Moment) -> (Moment, Moment) {
  finish = saved.meal.finish_time(now).round_down(1m)
  (finish - saved.meal.dish.cook_time(), finish)
}

fn OrderChange.respects_menu(self, db: State) -> Bool {
  changed = @after else return true
  on_sale = Listing { dish: changed.meal.dish, is_sold_out: false }
  not @chooses_dish() or db.menu.get(changed.dish_id) == on_sale
}

fn OrderChange.respects_choices(self, user_id: Str) -> Bool {
  @driver_id == user_id
    or (not @chooses_dish()
      and @before?.meal.window == @after?.meal.window
      and @before?.note == @after?.note)
}

fn OrderChange.respects_started_dish(self) -> Bool {
  finish = @before?.meal.ready_at else return true
  not @chooses_dish() and @after?.meal.ready_at == finish
}

fn OrderChange.starts_dish(self) -> Bool {
  @before?.meal.ready_at is none and @after?.meal.ready_at is not none
}

fn OrderChange.respects_cooking_time(self, now: Moment) -> Bool {
  changed = @after else return true
  not @starts_dish() or changed.meal.ready_at == now + changed.meal.dish.cook_time()
}

fn OrderChange.respects_keeping_time(self) -> Bool {
  changed = @after else return true
  finish = changed.meal.ready_at else return true
  not @starts_dish() or finish + changed.meal.dish.keep_time() >= changed.meal.expected().latest
}

// A check-in takes the window's place in the rules above, so a made-up one would get round them.
fn OrderChange.respects_arrival_time(self, db: State, now: Moment) -> Bool {
  changed = @after else return true
  arrival = changed.meal.arrived_at else return true
  if @before?.meal.arrived_at is some(recorded) { return arrival == recorded or @has_new_window() }

  arrival == now or (@driver_id is some(id) and db.has_check_in(id, changed.meal.window, arrival))
}

// Whether one of the driver's open orders at this stop was checked in at `arrival`.
fn State.has_check_in(self, driver_id: Str, stop: ArrivalWindow, arrival: Moment) -> Bool {
  claim result == @is_checked_in_at(driver_id, stop, arrival)

  @open_ids(driver_id).any(id => {
    other = @orders.get(id).map(contents)
    other?.meal.window == stop and other?.meal.arrived_at == arrival
  })
}

// A new order has a new window too.
fn OrderChange.has_new_window(self) -> Bool { @before?.meal.window != @after?.meal.window }

fn OrderChange.respects_new_window(self, db: State) -> Bool {
  changed = @after else return true
  arrival = changed.meal.arrived_at else return true
  not @has_new_window()
    or (@driver_id is some(id) and db.has_check_in(id, changed.meal.window, arrival))
}

// An order's stop, and whether it's checked in there.
data Presence { driver_id: Text, stop: ArrivalWindow, is_here: Bool }

fn Presence.new(row: Private<Order>) -> Presence {
  meal = contents(row).meal
  Presence { driver_id: row.owner, stop: meal.window, is_here: meal.has_arrived() }
}

// Whether it's the same for all of the open orders at that stop.
fn Presence.is_shared(self, db: State) -> Bool {
  claim result == db.is_whole(@driver_id, @stop, @is_here)

  db.open_ids(@driver_id).all(id => {
    other = db.orders.get(id).map(contents)
    other?.meal.window != @stop or other?.meal.has_arrived() == @is_here
  })
}

fn OrderChange.respects_roles(self, user_id: Str, is_cook: Bool) -> Bool {
  changed = @after else return true
  is_driver = @driver_id == user_id
  match changed.ending?.outcome {
    none => is_cook or (is_driver and not @starts_dish())
    some(:handed_over) => is_cook and changed.meal.ready_at is not none
    some(:canceled_by_cook(_)) => is_cook
    some(:canceled_by_driver) => is_driver and changed.meal.ready_at is none
  }
}

// An order that had already ended can't change at all, so any ending here is new.
fn OrderChange.respects_ending_time(self, now: Moment) -> Bool {
  ending = @after?.ending else return true
  ending.at == now
}
