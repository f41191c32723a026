// A stop is one driver's open orders that have the same window. This finds them and changes them
// together, since the truck can't be late for the stew but on time for the fries.
import calls
import server/backend { User }
import server/private_rows { Private }
import ../share/check_ins
import ../share/meal { Meal }
import ../share/order
import ../share/timing { ArrivalWindow }
import ./access
import ./roles { Role }
import ./room
import ./state { State }
import ./tickets

pub fn order_ids(db: State, user: User, driver_id: Str, window: ArrivalWindow) -> List<Text> {
  claim every id in result {
    db.open_ids(driver_id).has(id)
      and db.orders.row(id)?.owner == driver_id
      and db.order(id)?.meal.window == window
  }

  claim if user.id == driver_id or user.role >= Role.cook.rank() {
    every id in db.open_ids(driver_id) {
      if db.order(id)?.meal.window == window { result.has(id) }
    }
  }

  open = tickets.with_ids(db, user, db.open_ids(driver_id))
  open.filter(ticket => ticket.meal.window == window).map(ticket => ticket.id)
}

fn meals_of(db: State, user: User, ids: [Text]) -> List<Meal> {
  claim if every id in ids { db.orders.row(id)?.owner == user.id } {
    result.size == ids.size and every i in 0..ids.size { db.order(ids[i])?.meal == result[i] }
  }

  tickets.with_ids(db, user, ids).map(ticket => ticket.meal)
}

// ## Windows

pub fn check_window(window: ArrivalWindow, now: Moment) {
  claim succeeds == order.is_allowed(window, now)

  if order.window_refusal(window, now) is some(reason) { fail calls.invalid(reason) }
}

// Moves these orders of the user's own, which ends their check-in, and books the waiting ones
// again.
pub fn set_window(
  edit db: State,
  user: User,
  ids: [Text],
  was: ArrivalWindow,
  window: ArrivalWindow,
  now: Moment,
) {
  claim if succeeds { state.only_retimes_orders(old db, db, user.id, user.role) }
  claim if succeeds {
    state.only_sets_window_and_checks_out(old db, db, ids, window)
  }

  booked = room.for_driver(db, user.id, now).revised(meals_of(db, user, ids), window)
  for i, id in ids {
    invariant state.only_retimes_orders(old db, db, user.id, user.role)
    invariant state.only_sets_window_and_checks_out(old db, db, ids[..i], window)

    var saved = access.own_open_order(db, user, id)
    if window != was { saved.former_window = was }
    saved.meal.window = window
    saved.meal.arrived_at = none
    saved.meal.booked_start = booked[i].booked_start
    db.orders.put(id, Private(user.id, saved))
  }
}

// ## Check-ins

pub fn check_in(edit db: State, user: User, driver_id: Str, window: ArrivalWindow, now: Moment) {
  spread_check_in(edit db, user, driver_id, window, now, otherwise: now)
}

// Call this once orders have joined one of the user's own stops. If they've already pulled in
// there, it does what "I'm here" would.
pub fn extend_check_in(edit db: State, user: User, window: ArrivalWindow, now: Moment) {
  claim succeeds
  claim if succeeds { state.only_extends_check_in(old db, db, user.id, window) }
  claim if succeeds { state.books_no_later(old db, db, now) }
  claim if succeeds { state.only_retimes_orders(old db, db, user.id, user.role) }

  spread_check_in(edit db, user, user.id, window, now, otherwise: none)
}

// Gives the whole stop its first check-in's time, or `otherwise` if it has none, and brings its
// dishes forward. With neither time, nothing changes.
fn spread_check_in(
  edit db: State,
  user: User,
  driver_id: Str,
  window: ArrivalWindow,
  now: Moment,
  otherwise: Moment?,
) {
  ids = order_ids(db, user, driver_id, window)
  stop = meals_of(db, user, ids)
  arrival = check_ins.first_time(stop) else (otherwise else return)
  booked = room.for_driver(db, driver_id, now).checked_in(stop, arrival)
  record_arrival(edit db, user, ids, arrival, booked)
}

// If there's a check-in to undo, the stop's waiting dishes are booked again for its window.
pub fn check_out(edit db: State, user: User, driver_id: Str, window: ArrivalWindow, now: Moment) {
  ids = order_ids(db, user, driver_id, window)
  stop = meals_of(db, user, ids)
  if not stop.any(meal => meal.has_arrived()) { return }
  booked = room.for_driver(db, driver_id, now).revised(stop, window)
  record_arrival(edit db, user, ids, none, booked)
}

fn record_arrival(edit db: State, user: User, ids: [Text], arrived_at: Moment?, booked: [Meal]) {
  claim if succeeds { state.only_retimes_orders(old db, db, user.id, user.role) }
  claim if succeeds { state.only_checks_in(old db, db, ids, arrived_at) }
  claim if succeeds {
    every id in ids {
      any i in 0..ids.size {
        ids[i] == id and db.order(id)?.meal.booked_start == booked[i].booked_start
      }
    }
  }

  claim if every id in ids {
    (old db).orders.row(id)?.owner == user.id and (old db).order(id)?.ending is none
  } {
    succeeds
  }

  for i, id in ids {
    invariant state.only_retimes_orders(old db, db, user.id, user.role)
    invariant state.only_checks_in(old db, db, ids[..i], arrived_at)
    invariant every other in ids[..i] {
      any j in 0..i {
        ids[j] == other and db.order(other)?.meal.booked_start == booked[j].booked_start
      }
    }

    var (driver_id, saved) = access.open_order(db, user, id)
    if not saved.meal.has_arrived() or arrived_at is none { saved.meal.arrived_at = arrived_at }
    saved.meal.booked_start = booked[i].booked_start
    db.orders.put(id, Private(driver_id, saved))
  }
}
