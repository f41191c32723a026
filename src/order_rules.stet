// The rules about orders, each as a test of what one change did to one order. `State.rules` applies
// them.
part of state

// `before` is none for a new order, and `after` would be none for one that was deleted.
data OrderChange { driver_id: Text?, before: Order?, after: Order? }

fn OrderChange.new(was: Private<Order>?, row: Private<Order>?) -> OrderChange {
  OrderChange { driver_id: row?.owner, before: was.map(contents), after: row.map(contents) }
}

fn contents(row: Private<Order>) -> Order {
  row.read(private_rows.read_as(row.owner)) else panic("its owner can read it")
}

// A dish is chosen when it's ordered, or swapped for another.
fn OrderChange.chooses_dish(self) -> Bool {
  @before?.dish_id != @after?.dish_id or @before?.meal.dish != @after?.meal.dish
}

// A new order is taken by its window, even if it's then checked in at once.
fn OrderChange.chosen_for(self, meal: Meal) -> ArrivalWindow {
  if @before is none { meal.window } else { meal.expected() }
}

fn OrderChange.respects_offer(self, now: Moment) -> Bool {
  meal = @after?.meal else return true
  not @chooses_dish() or timing.offer(meal.dish, @chosen_for(meal), now) is :offered
}

fn OrderChange.respects_both_ends(self) -> Bool {
  meal = @after?.meal else return true
  ready = meal.start_time() + meal.dish.cook_time()
  not @chooses_dish()
    or (ready <= max(@chosen_for(meal).earliest, meal.expected().earliest)
      and meal.expected().latest <= ready + meal.dish.keep_time())
}

// This counts the saved orders afresh, and shares nothing with the code that books them.
fn OrderChange.respects_stove(self, after: State, now: Moment) -> Bool {
  limit = after.diner.stove_limit else return true
  changed = @after else return true
  (from, to) = time_on_stove(changed, now)
  is_waiting = changed.ending is none and not changed.meal.is_started()
  if not is_waiting or @before.map(was => time_on_stove(was, now)) == (from, to) { return true }

  open = after.orders.all_by(it => it.open).map(row => time_on_stove(contents(row.value()), now))
  nearby = open.filter(((start, finish)) => start < to and from < finish)
  for passed in 0..changed.meal.dish.cook_minutes {
    minute = from + 1m * passed
    if nearby.count(((start, finish)) => start <= minute < finish) > limit { return false }
  }

  true
}

fn time_on_stove(saved: Order, now: Moment) -> (Moment, Moment) {
  finish = saved.meal.finish_time(now).round_down(1m)
  (finish - saved.meal.dish.cook_time(), finish)
}

fn OrderChange.respects_menu(self, db: State) -> Bool {
  changed = @after else return true
  on_sale = Listing { dish: changed.meal.dish, is_sold_out: false }
  not @chooses_dish() or db.menu.get(changed.dish_id) == on_sale
}

fn OrderChange.respects_choices(self, user_id: Str) -> Bool {
  @driver_id == user_id
    or (not @chooses_dish()
      and @before?.meal.window == @after?.meal.window
      and @before?.note == @after?.note)
}

fn OrderChange.respects_started_dish(self) -> Bool {
  finish = @before?.meal.ready_at else return true
  not @chooses_dish() and @after?.meal.ready_at == finish
}

fn OrderChange.starts_dish(self) -> Bool {
  @before?.meal.ready_at is none and @after?.meal.ready_at is not none
}

fn OrderChange.respects_cooking_time(self, now: Moment) -> Bool {
  changed = @after else return true
  not @starts_dish() or changed.meal.ready_at == now + changed.meal.dish.cook_time()
}

fn OrderChange.respects_keeping_time(self) -> Bool {
  changed = @after else return true
  finish = changed.meal.ready_at else return true
  not @starts_dish() or finish + changed.meal.dish.keep_time() >= changed.meal.expected().latest
}

// A check-in takes the window's place in the rules above, so a made-up one would get round them.
fn OrderChange.respects_arrival_time(self, db: State, now: Moment) -> Bool {
  changed = @after else return true
  arrival = changed.meal.arrived_at else return true
  if @before?.meal.arrived_at is some(recorded) { return arrival == recorded or @has_new_window() }

  arrival == now or (@driver_id is some(id) and db.has_check_in(id, changed.meal.window, arrival))
}

// Whether one of the driver's open orders at this stop was checked in at `arrival`.
fn State.has_check_in(self, driver_id: Str, stop: ArrivalWindow, arrival: Moment) -> Bool {
  claim result == @is_checked_in_at(driver_id, stop, arrival)

  @open_ids(driver_id).any(id => {
    other = @orders.get(id).map(contents)
    other?.meal.window == stop and other?.meal.arrived_at == arrival
  })
}

// A new order has a new window too.
fn OrderChange.has_new_window(self) -> Bool { @before?.meal.window != @after?.meal.window }

fn OrderChange.respects_new_window(self, db: State) -> Bool {
  changed = @after else return true
  arrival = changed.meal.arrived_at else return true
  not @has_new_window()
    or (@driver_id is some(id) and db.has_check_in(id, changed.meal.window, arrival))
}

// An order's stop, and whether it's checked in there.
data Presence { driver_id: Text, stop: ArrivalWindow, is_here: Bool }

fn Presence.new(row: Private<Order>) -> Presence {
  meal = contents(row).meal
  Presence { driver_id: row.owner, stop: meal.window, is_here: meal.has_arrived() }
}

// Whether it's the same for all of the open orders at that stop.
fn Presence.is_shared(self, db: State) -> Bool {
  claim result == db.is_whole(@driver_id, @stop, @is_here)

  db.open_ids(@driver_id).all(id => {
    other = db.orders.get(id).map(contents)
    other?.meal.window != @stop or other?.meal.has_arrived() == @is_here
  })
}

fn OrderChange.respects_roles(self, user_id: Str, is_cook: Bool) -> Bool {
  changed = @after else return true
  is_driver = @driver_id == user_id
  match changed.ending?.outcome {
    none => is_cook or (is_driver and not @starts_dish())
    some(:handed_over) => is_cook and changed.meal.ready_at is not none
    some(:canceled_by_cook(_)) => is_cook
    some(:canceled_by_driver) => is_driver and changed.meal.ready_at is none
  }
}

// An order that had already ended can't change at all, so any ending here is new.
fn OrderChange.respects_ending_time(self, now: Moment) -> Bool {
  ending = @after?.ending else return true
  ending.at == now
}

// Whether this is a new order of the user's, which is waiting for a dish that was offered.
spec fn OrderChange.is_placing(self, db: State, tx: saved_state.Tx) -> Bool {
  @before is none
    and @driver_id == tx.user_id
    and @after?.ending is none
    and not @starts_dish()
    and @respects_offer(tx.now)
    and @respects_both_ends()
    and @respects_menu(db)
}

// Whether this order is still open, with the same driver and dish, and hasn't just been started.
spec fn OrderChange.keeps_dish(self, was: Private<Order>?) -> Bool {
  @driver_id == was?.owner
    and @before?.ending is none
    and @after?.ending is none
    and @before?.meal.ready_at == @after?.meal.ready_at
    and not @chooses_dish()
}

// All that `orders.place` has done so far is add orders for this window. The proofs need this to
// follow its loop.
pub spec fn only_places_orders(
  before: State,
  after: State,
  window: ArrivalWindow,
  tx: saved_state.Tx,
) -> Bool {
  every id: Text {
    change = OrderChange(before.orders.row(id), after.orders.row(id))
    identical(before.orders.row(id), after.orders.row(id))
      or (change.is_placing(before, tx)
        and change.after?.meal.window == window
        and change.after?.meal.arrived_at is none)
  }
}

// All that it has done by its end, when it may have checked in the rest of the stop too.
pub spec fn only_places_and_checks_in(before: State, after: State, tx: saved_state.Tx) -> Bool {
  every id: Text {
    change = OrderChange(before.orders.row(id), after.orders.row(id))
    identical(before.orders.row(id), after.orders.row(id))
      or change.is_placing(before, tx)
      or (change.driver_id == tx.user_id and change.keeps_dish(before.orders.row(id)))
  }
}

// The same for the loops in arrivals.stet, which only change when a driver is expected.
pub spec fn only_changes_arrivals(before: State, after: State, user_id: Str, role: Int) -> Bool {
  every id: Text {
    change = OrderChange(before.orders.row(id), after.orders.row(id))
    identical(before.orders.row(id), after.orders.row(id))
      or (change.keeps_dish(before.orders.row(id))
        and change.respects_choices(user_id)
        and (change.driver_id == user_id or role >= Role.cook.rank()))
  }
}

// Just these orders have changed, and none in its window. With no `time` they're checked out, and
// otherwise any that had no check-in has that one.
pub spec fn only_checks_in(before: State, after: State, ids: [Text], time: Moment?) -> Bool {
  every id: Text {
    (was, arrival) = (before.order(id)?.meal.arrived_at, after.order(id)?.meal.arrived_at)
    if ids.has(id) {
      before.order(id)?.meal.window == after.order(id)?.meal.window
        and arrival == if was is none or time is none { time } else { was }
    } else {
      identical(before.orders.row(id), after.orders.row(id))
    }
  }
}

// If one of the stop's orders was checked in, the rest now have its time. No other has changed.
pub spec fn only_extends_check_in(
  before: State,
  after: State,
  driver_id: Str,
  stop: ArrivalWindow,
) -> Bool {
  is_here = any id: Text {
    before.is_at_stop(driver_id, stop, id) and before.order(id)?.meal.arrived_at is not none
  }

  every id: Text {
    if is_here and before.is_at_stop(driver_id, stop, id) {
      after.is_at_stop(driver_id, stop, id)
        and after.order(id)?.meal.arrived_at is some(arrival)
        and (before.order(id)?.meal.arrived_at else arrival) == arrival
        and before.is_checked_in_at(driver_id, stop, arrival)
    } else {
      identical(before.orders.row(id), after.orders.row(id))
    }
  }
}

// Each order that has changed is at this stop, which is checked in whole or not at all. Any
// check-in that it has is one that the stop had, and it only gave up its own for a new window.
pub spec fn only_joins(before: State, after: State, driver_id: Str, stop: ArrivalWindow) -> Bool {
  every id: Text {
    (was, arrived_at) = (before.order(id)?.meal, after.order(id)?.meal.arrived_at)
    identical(before.orders.row(id), after.orders.row(id))
      or (after.is_at_stop(driver_id, stop, id)
        and after.is_whole(driver_id, stop, arrived_at is not none)
        and (if arrived_at is some(arrival) {
          before.is_checked_in_at(driver_id, stop, arrival)
            and (was?.window != stop or (was?.arrived_at else arrival) == arrival)
        }))
  }
}

spec fn State.is_whole(self, driver_id: Str, stop: ArrivalWindow, is_here: Bool) -> Bool {
  every id: Text {
    if @is_at_stop(driver_id, stop, id) { (@order(id)?.meal.arrived_at is not none) == is_here }
  }
}

spec fn State.is_checked_in_at(self, driver_id: Str, stop: ArrivalWindow, arrival: Moment) -> Bool {
  any id: Text {
    @is_at_stop(driver_id, stop, id) and @order(id)?.meal.arrived_at == arrival
  }
}

// No order that has changed is booked for later than it would have been started.
pub spec fn books_no_later(before: State, after: State, now: Moment) -> Bool {
  every id: Text {
    identical(before.orders.row(id), after.orders.row(id))
      or (if before.order(id) is some(was) and after.order(id)?.meal.booked_start is some(start) {
        start <= max(was.meal.start_time(), now)
      })
  }
}

// Only these orders have a new window, and it's that one.
pub spec fn only_moves(before: State, after: State, ids: [Text], to: ArrivalWindow) -> Bool {
  every id: Text {
    window = after.order(id)?.meal.window
    window == before.order(id)?.meal.window or (ids.has(id) and window == to)
  }
}

// Just these orders have changed, and each now has that window, with no check-in.
pub spec fn ends_check_ins(before: State, after: State, ids: [Text], at: ArrivalWindow) -> Bool {
  every id: Text {
    if ids.has(id) {
      after.order(id)?.meal.window == at and after.order(id)?.meal.arrived_at is none
    } else {
      identical(before.orders.row(id), after.orders.row(id))
    }
  }
}

// This order has the window and the check-in that it had. The prover has to be told that, to see
// that a change to it leaves its stop whole.
pub spec fn stays_put(before: State, after: State, id: Str) -> Bool {
  before.order(id)?.meal.window == after.order(id)?.meal.window
    and before.order(id)?.meal.arrived_at == after.order(id)?.meal.arrived_at
}

// Whether this is an open order of that driver's which hasn't been started.
pub spec fn State.is_waiting_for(self, driver_id: Str, id: Str) -> Bool {
  @orders.row(id)?.owner == driver_id
    and @order(id)?.ending is none
    and @order(id)?.meal.ready_at is none
}

// The kitchen has canceled this order for that reason, and nothing else about it has changed.
pub spec fn is_canceled_for_disabling(before: State, after: State, id: Str, now: Moment) -> Bool {
  ending = Ending { outcome: :canceled_by_cook("Account disabled"), at: now }
  after.orders.row(id)?.owner == before.orders.row(id)?.owner
    and before.order(id) is some(was)
    and after.order(id) == Order { ..was, ending }
}

// Just these orders have changed, and each in that way.
pub spec fn only_cancels_for_disabling(
  before: State,
  after: State,
  ids: [Text],
  now: Moment,
) -> Bool {
  every id: Text {
    if ids.has(id) {
      is_canceled_for_disabling(before, after, id, now)
    } else {
      identical(before.orders.row(id), after.orders.row(id))
    }
  }
}

// Just these orders have changed. Each was open and started, and has only been handed over.
pub spec fn only_hands_over(before: State, after: State, ids: [Text], now: Moment) -> Bool {
  every id: Text {
    if ids.has(id) {
      after.orders.row(id)?.owner == before.orders.row(id)?.owner
        and before.order(id) is some(was)
        and was.ending is none
        and was.meal.ready_at is not none
        and after.order(id) == Order { ..was, ending: Ending { outcome: :handed_over, at: now } }
    } else {
      identical(before.orders.row(id), after.orders.row(id))
    }
  }
}

// Whether this is an open order of that driver's, with that window.
pub spec fn State.is_at_stop(self, driver_id: Str, stop: ArrivalWindow, id: Str) -> Bool {
  @orders.row(id)?.owner == driver_id
    and @order(id)?.ending is none
    and @order(id)?.meal.window == stop
}

// Whether this is an open order with the same driver and window as the other.
pub spec fn State.is_at_stop_of(self, other_id: Str, id: Str) -> Bool {
  @order(id)?.ending is none
    and @orders.row(id) is not none
    and @orders.row(id)?.owner == @orders.row(other_id)?.owner
    and @order(id)?.meal.window == @order(other_id)?.meal.window
}

// An order as a claim sees it, whoever it belongs to.
pub spec fn State.order(self, id: Str) -> Order? { @orders.row(id).map(contents) }
