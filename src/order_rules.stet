// The rules about orders, each as a test of what one change did to one order. `State.rules` applies
// them.
part of state

// `before` is none for a new order, and `after` would be none for one that was deleted.
data OrderChange { driver_id: Text?, before: Order?, after: Order? }

fn OrderChange.new(was: Private<Order>?, row: Private<Order>?) -> OrderChange {
  OrderChange { driver_id: row?.owner, before: was.map(contents), after: row.map(contents) }
}

fn contents(row: Private<Order>) -> Order {
  row.read(private_rows.read_as(row.owner)) else panic("its owner can read it")
}

// A dish is chosen when it's ordered, or swapped for another.
fn OrderChange.chooses_dish(self) -> Bool {
  @before?.dish_id != @after?.dish_id or @before?.meal.dish != @after?.meal.dish
}

fn OrderChange.respects_offer(self, now: Moment) -> Bool {
  changed = @after else return true
  not @chooses_dish() or timing.offer(changed.meal.dish, changed.meal.expected(), now) is :offered
}

fn OrderChange.respects_both_ends(self) -> Bool {
  meal = @after?.meal else return true
  ready = meal.start_time() + meal.dish.cook_time()
  not @chooses_dish()
    or (ready <= meal.expected().earliest
      and meal.expected().latest <= ready + meal.dish.keep_time())
}

// This counts the saved orders afresh, and shares nothing with the code that books them.
fn OrderChange.respects_stove(self, after: State, now: Moment) -> Bool {
  limit = after.diner.stove_limit else return true
  changed = @after else return true
  (from, to) = time_on_stove(changed, now)
  is_waiting = changed.ending is none and not changed.meal.is_started()
  if not is_waiting or @before.map(was => time_on_stove(was, now)) == (from, to) { return true }

  open = after.orders.all_by(it => it.open).map(row => time_on_stove(contents(row.value()), now))
  nearby = open.filter(((start, finish)) => start < to and from < finish)
  for passed in 0..changed.meal.dish.cook_minutes {
    minute = from + 1m * passed
    if nearby.count(((start, finish)) => start <= minute < finish) > limit { return false }
  }

  true
}

fn time_on_stove(saved: Order, now: Moment) -> (Moment, Moment) {
  finish = saved.meal.finish_time(now).round_down(1m)
  (finish - saved.meal.dish.cook_time(), finish)
}

fn OrderChange.respects_menu(self, db: State) -> Bool {
  changed = @after else return true
  on_sale = Listing { dish: changed.meal.dish, is_sold_out: false }
  not @chooses_dish() or db.menu.get(changed.dish_id) == on_sale
}

fn OrderChange.respects_choices(self, user_id: Str) -> Bool {
  @driver_id == user_id
    or (not @chooses_dish()
      and @before?.meal.window == @after?.meal.window
      and @before?.note == @after?.note)
}

fn OrderChange.respects_started_dish(self) -> Bool {
  finish = @before?.meal.ready_at else return true
  not @chooses_dish() and @after?.meal.ready_at == finish
}

fn OrderChange.starts_dish(self) -> Bool {
  @before?.meal.ready_at is none and @after?.meal.ready_at is not none
}

fn OrderChange.respects_cooking_time(self, now: Moment) -> Bool {
  changed = @after else return true
  not @starts_dish() or changed.meal.ready_at == now + changed.meal.dish.cook_time()
}

fn OrderChange.respects_keeping_time(self) -> Bool {
  changed = @after else return true
  finish = changed.meal.ready_at else return true
  not @starts_dish() or finish + changed.meal.dish.keep_time() >= changed.meal.expected().latest
}

// A check-in takes the window's place in the rules above, so a made-up one would get round them.
fn OrderChange.respects_arrival_time(self, db: State, now: Moment) -> Bool {
  changed = @after else return true
  arrival = changed.meal.arrived_at else return true
  if @before?.meal.arrived_at is some(recorded) { return arrival == recorded }
  arrival == now or (@driver_id is some(id) and db.has_check_in(id, changed.meal.window, arrival))
}

// Whether one of the driver's open orders at this stop was checked in at `arrival`.
fn State.has_check_in(self, driver_id: Str, stop: ArrivalWindow, arrival: Moment) -> Bool {
  @open_ids(driver_id).any(id => {
    other = @orders.get(id).map(contents)
    other?.meal.window == stop and other?.meal.arrived_at == arrival
  })
}

// A new order has a new window too.
fn OrderChange.respects_new_window(self) -> Bool {
  @before?.meal.window == @after?.meal.window or @after?.meal.arrived_at is none
}

// An older release may have left a stop partly checked in, so this only looks at one that an order
// has just joined, or been checked in or out of.
fn OrderChange.respects_whole_stop(self, after: State) -> Bool {
  (driver_id, changed) = (@driver_id else return true, @after else return true)
  (window, is_here) = (changed.meal.window, changed.meal.has_arrived())
  if @before?.meal.window == window and @before?.meal.has_arrived() == is_here { return true }

  after.open_ids(driver_id).all(id => {
    other = after.orders.get(id).map(contents)
    other?.meal.window != window or other?.meal.has_arrived() == is_here
  })
}

fn OrderChange.respects_roles(self, user_id: Str, is_cook: Bool) -> Bool {
  changed = @after else return true
  is_driver = @driver_id == user_id
  match changed.ending?.outcome {
    none => is_cook or (is_driver and not @starts_dish())
    some(:handed_over) => is_cook and changed.meal.ready_at is not none
    some(:canceled_by_cook(_)) => is_cook
    some(:canceled_by_driver) => is_driver and changed.meal.ready_at is none
  }
}

// An order that had already ended can't change at all, so any ending here is new.
fn OrderChange.respects_ending_time(self, now: Moment) -> Bool {
  ending = @after?.ending else return true
  ending.at == now
}

// All that `orders.place` has done so far is add orders that are waiting for offered dishes. The
// proofs need this to follow its loop.
pub spec fn only_places_orders(before: State, after: State, tx: saved_state.Tx) -> Bool {
  every id: Text {
    change = OrderChange(before.orders.row(id), after.orders.row(id))
    identical(before.orders.row(id), after.orders.row(id))
      or (change.before is none
        and change.driver_id == tx.user_id
        and change.after?.ending is none
        and not change.starts_dish()
        and change.after?.meal.arrived_at is none
        and change.respects_offer(tx.now)
        and change.respects_both_ends()
        and change.respects_menu(before))
  }
}

// The same for the loops in arrivals.stet, which only change when a driver is expected.
pub spec fn only_changes_arrivals(before: State, after: State, user_id: Str, role: Int) -> Bool {
  every id: Text {
    change = OrderChange(before.orders.row(id), after.orders.row(id))
    identical(before.orders.row(id), after.orders.row(id))
      or (change.driver_id == before.orders.row(id)?.owner
        and change.before?.ending is none
        and change.after?.ending is none
        and change.before?.meal.ready_at == change.after?.meal.ready_at
        and not change.chooses_dish()
        and change.respects_choices(user_id)
        and (change.driver_id == user_id or role >= Role.cook.rank()))
  }
}

// No window has changed. Only these orders have been checked in at `time`, or out if that's none.
pub spec fn only_checks_in(before: State, after: State, ids: [Text], time: Moment?) -> Bool {
  (every id: Text {
    before.order(id)?.meal.window == after.order(id)?.meal.window
  })
    and (every id: Text {
      (was, arrival) = (before.order(id)?.meal.arrived_at, after.order(id)?.meal.arrived_at)
      arrival == was or (ids.has(id) and arrival == time and (was is none or time is none))
    })
}

// Only these orders have a new window, and it's that one.
pub spec fn only_moves(before: State, after: State, ids: [Text], to: ArrivalWindow) -> Bool {
  every id: Text {
    window = after.order(id)?.meal.window
    window == before.order(id)?.meal.window or (ids.has(id) and window == to)
  }
}

// No order that has changed is checked in.
pub spec fn ends_check_ins(before: State, after: State) -> Bool {
  every id: Text {
    identical(before.orders.row(id), after.orders.row(id))
      or after.order(id)?.meal.arrived_at is none
  }
}

// Whether this is an open order of that driver's which hasn't been started.
pub spec fn State.is_waiting_for(self, driver_id: Str, id: Str) -> Bool {
  @orders.row(id)?.owner == driver_id
    and @order(id)?.ending is none
    and @order(id)?.meal.ready_at is none
}

// The kitchen has canceled this order for that reason, and nothing else about it has changed.
pub spec fn is_canceled_for_disabling(before: State, after: State, id: Str, now: Moment) -> Bool {
  ending = Ending { outcome: :canceled_by_cook("Account disabled"), at: now }
  after.orders.row(id)?.owner == before.orders.row(id)?.owner
    and before.order(id) is some(was)
    and after.order(id) == Order { ..was, ending }
}

// Just these orders have changed, and each in that way.
pub spec fn only_cancels_for_disabling(
  before: State,
  after: State,
  ids: [Text],
  now: Moment,
) -> Bool {
  every id: Text {
    if ids.has(id) {
      is_canceled_for_disabling(before, after, id, now)
    } else {
      identical(before.orders.row(id), after.orders.row(id))
    }
  }
}

// Just these orders have changed. Each was open and started, and has only been handed over.
pub spec fn only_hands_over(before: State, after: State, ids: [Text], now: Moment) -> Bool {
  every id: Text {
    if ids.has(id) {
      after.orders.row(id)?.owner == before.orders.row(id)?.owner
        and before.order(id) is some(was)
        and was.ending is none
        and was.meal.ready_at is not none
        and after.order(id) == Order { ..was, ending: Ending { outcome: :handed_over, at: now } }
    } else {
      identical(before.orders.row(id), after.orders.row(id))
    }
  }
}

// Whether this is an open order with the same driver and window as the other.
pub spec fn State.is_at_stop_of(self, other_id: Str, id: Str) -> Bool {
  @order(id)?.ending is none
    and @orders.row(id) is not none
    and @orders.row(id)?.owner == @orders.row(other_id)?.owner
    and @order(id)?.meal.window == @order(other_id)?.meal.window
}

// An order as a claim sees it, whoever it belongs to.
pub spec fn State.order(self, id: Str) -> Order? { @orders.row(id).map(contents) }
