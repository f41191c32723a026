// Revising a window, and pulling in. A driver's open orders that have the same window are one stop,
// and these act on all of them, since the truck can't be late for the stew but on time for the
// fries.
import calls
import server/backend { Tx, User }
import server/private_rows { Private }
import ../share/meal { Meal }
import ../share/timing { ArrivalWindow }
import ./access
import ./orders
import ./roles { Role }
import ./room
import ./state { State }
import ./tickets

// The new window is saved even if a dish doesn't suit it or the stove is full, since the cook needs
// the truth. `listed` has the ids of the orders that the driver's dialog showed.
export mutation revise(
  user: User,
  edit db: State,
  edit tx: Tx,
  was: ArrivalWindow,
  window: ArrivalWindow,
  listed: List<Text>,
) {
  claim if succeeds { state.only_moves(old db, db, listed, window) }
  claim if succeeds { state.only_joins(old db, db, user.id, window) }

  ids = stop_ids(db, user, user.id, was)
  if ids.is_empty() or not ids.all(id => listed.has(id)) {
    fail calls.invalid("Your orders have changed. Look at them again first.")
  }

  orders.check_window(window, tx.now)
  booked = room.for_driver(db, user.id, tx.now).revised(meals_of(db, user, ids), window)
  record_window(edit db, user, ids, was, window, booked)
  extend_check_in(edit db, user, window, tx.now)
}

fn record_window(
  edit db: State,
  user: User,
  ids: [Text],
  was: ArrivalWindow,
  window: ArrivalWindow,
  booked: [Meal],
) {
  claim if succeeds { state.only_retimes_orders(old db, db, user.id, user.role) }
  claim if succeeds {
    state.only_sets_window_and_checks_out(old db, db, ids, window)
  }

  for i, id in ids {
    invariant state.only_retimes_orders(old db, db, user.id, user.role)
    invariant state.only_sets_window_and_checks_out(old db, db, ids[..i], window)

    var saved = access.own_open_order(db, user, id)
    if window != was { saved.former_window = was }
    saved.meal.window = window
    saved.meal.arrived_at = none
    saved.meal.booked_start = booked[i].booked_start
    db.orders.put(id, Private(user.id, saved))
  }
}

// A cook can do this too, for a driver who walks in with their phone still in the cab.
export mutation set_arrived(user: User, edit db: State, edit tx: Tx, id: Text, has_arrived: Bool) {
  (driver_id, named) = access.open_order(db, user, id)
  ids = stop_ids(db, user, driver_id, named.meal.window)
  (stop, stove) = (meals_of(db, user, ids), room.for_driver(db, driver_id, tx.now))
  if has_arrived {
    arrival = earlier_check_in(db, user, ids) else tx.now
    record_arrival(edit db, user, ids, arrival, stove.checked_in(stop, arrival))
  } else if stop.any(meal => meal.has_arrived()) {
    record_arrival(edit db, user, ids, none, stove.revised(stop, named.meal.window))
  }
}

// Call this once orders have joined one of the user's own stops. If they've already pulled in
// there, it does what "I'm here" would.
pub fn extend_check_in(edit db: State, user: User, window: ArrivalWindow, now: Moment) {
  claim succeeds
  claim if succeeds { state.only_extends_check_in(old db, db, user.id, window) }
  claim if succeeds { state.books_no_later(old db, db, now) }
  claim if succeeds { state.only_retimes_orders(old db, db, user.id, user.role) }

  ids = stop_ids(db, user, user.id, window)
  arrival = earlier_check_in(db, user, ids) else return
  booked = room.for_driver(db, user.id, now).checked_in(meals_of(db, user, ids), arrival)
  record_arrival(edit db, user, ids, arrival, booked)
}

fn earlier_check_in(db: State, user: User, ids: [Text]) -> Moment? {
  claim if result is some(time) {
    any id in ids { db.order(id)?.meal.arrived_at == time }
  } else {
    every id in ids {
      if db.orders.row(id)?.owner == user.id { db.order(id)?.meal.arrived_at is none }
    }
  }

  tickets.with_ids(db, user, ids).filter_map(ticket => ticket.meal.arrived_at).min()
}

fn record_arrival(edit db: State, user: User, ids: [Text], arrived_at: Moment?, booked: [Meal]) {
  claim if succeeds { state.only_retimes_orders(old db, db, user.id, user.role) }
  claim if succeeds { state.only_checks_in(old db, db, ids, arrived_at) }
  claim if succeeds {
    every id in ids {
      any i in 0..ids.size {
        ids[i] == id and db.order(id)?.meal.booked_start == booked[i].booked_start
      }
    }
  }

  claim if every id in ids {
    (old db).orders.row(id)?.owner == user.id and (old db).order(id)?.ending is none
  } {
    succeeds
  }

  for i, id in ids {
    invariant state.only_retimes_orders(old db, db, user.id, user.role)
    invariant state.only_checks_in(old db, db, ids[..i], arrived_at)
    invariant every other in ids[..i] {
      any j in 0..i {
        ids[j] == other and db.order(other)?.meal.booked_start == booked[j].booked_start
      }
    }

    var (driver_id, saved) = access.open_order(db, user, id)
    if not saved.meal.has_arrived() or arrived_at is none { saved.meal.arrived_at = arrived_at }
    saved.meal.booked_start = booked[i].booked_start
    db.orders.put(id, Private(driver_id, saved))
  }
}

fn meals_of(db: State, user: User, ids: [Text]) -> List<Meal> {
  claim if every id in ids { db.orders.row(id)?.owner == user.id } {
    result.size == ids.size and every i in 0..ids.size { db.order(ids[i])?.meal == result[i] }
  }

  tickets.with_ids(db, user, ids).map(ticket => ticket.meal)
}

pub fn stop_ids(db: State, user: User, driver_id: Str, window: ArrivalWindow) -> List<Text> {
  claim every id in result {
    db.open_ids(driver_id).has(id)
      and db.orders.row(id)?.owner == driver_id
      and db.order(id)?.meal.window == window
  }

  claim if user.id == driver_id or user.role >= Role.cook.rank() {
    every id in db.open_ids(driver_id) {
      if db.order(id)?.meal.window == window { result.has(id) }
    }
  }

  open = tickets.with_ids(db, user, db.open_ids(driver_id))
  open.filter(ticket => ticket.meal.window == window).map(ticket => ticket.id)
}
