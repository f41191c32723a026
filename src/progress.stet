// Saves an open order's progress: its start, and its ending. Each route first gets the order from
// access.stet, and makes its own refusals.
import server/private_rows { Private }
import ../share/order { Ending, Outcome }
import ./state { Order, State }

pub fn start(edit db: State, id: Str, driver_id: Str, take saved: Order, now: Moment) {
  proved require db.order(id) == saved

  saved.meal.ready_at = now + saved.meal.dish.cook_time()
  save(edit db, id, driver_id, saved)
}

pub fn end(
  edit db: State,
  id: Str,
  driver_id: Str,
  take saved: Order,
  outcome: Outcome,
  now: Moment,
) {
  proved require db.order(id) == saved

  saved.ending = Ending { outcome, at: now }
  save(edit db, id, driver_id, saved)
}

fn save(edit db: State, id: Str, driver_id: Str, take changed: Order) {
  // The order keeps its window and its check-in. The prover has to be told that, to see that its
  // stop is still checked in whole, or not at all.
  proved require db.order(id)?.meal.window == changed.meal.window
    and db.order(id)?.meal.arrived_at == changed.meal.arrived_at
  claim (old db).order(id)?.meal.window == db.order(id)?.meal.window
    and (old db).order(id)?.meal.arrived_at == db.order(id)?.meal.arrived_at

  db.orders.put(id, Private(driver_id, changed))
}
