// Revising a window, and pulling in. Each applies to a whole stop.
import calls
import server/backend { Tx, User }
import ../share/timing { ArrivalWindow }
import ./access
import ./state { State }
import ./stops

// The new window is saved even if a dish doesn't suit it or the stove is full, since the cook needs
// the truth. `listed` has the ids of the orders that the driver's dialog showed.
export mutation revise(
  user: User,
  edit db: State,
  edit tx: Tx,
  was: ArrivalWindow,
  window: ArrivalWindow,
  listed: List<Text>,
) {
  claim if succeeds { state.only_moves(old db, db, listed, window) }
  claim if succeeds { state.only_joins(old db, db, user.id, window) }

  ids = stops.order_ids(db, user, user.id, was)
  if ids.is_empty() or not ids.all(id => listed.has(id)) {
    fail calls.invalid("Your orders have changed. Look at them again first.")
  }

  stops.check_window(window, tx.now)
  stops.set_window(edit db, user, ids, was, window, tx.now)
  stops.extend_check_in(edit db, user, window, tx.now)
}

// A cook can do this too, for a driver who walks in with their phone still in the cab.
export mutation set_arrived(user: User, edit db: State, edit tx: Tx, id: Text, has_arrived: Bool) {
  (driver_id, named) = access.open_order(db, user, id)
  if has_arrived {
    stops.check_in(edit db, user, driver_id, named.meal.window, tx.now)
  } else {
    stops.check_out(edit db, user, driver_id, named.meal.window, tx.now)
  }
}
