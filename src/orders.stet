// What a driver does with their own orders.
import calls { Seen }
import server/backend { Now, Tx, User }
import server/private_rows { Private }
import ../share/direction { isolated }
import ../share/meal { Meal }
import ../share/order { Note, Usage }
import ../share/timing { ArrivalWindow }
import ./access
import ./menu { MenuItem }
import ./progress
import ./room
import ./state { Order, State }
import ./stops
import ./tickets { Ticket }

export query open(user: User, db: State) -> List<Ticket> {
  tickets.with_ids(db, user, db.open_ids(user.id)).sorted_by(ticket => ticket.meal.window.earliest)
}

// The latest ten that have ended.
export query past(user: User, db: State) -> List<Ticket> {
  newest_first = db.orders.all_by(it => it.ended_by_driver).under(user.id).reversed()
  tickets.with_ids(db, user, newest_first.limit(10).keys())
}

export query usage(user: User, db: State, now: Now) -> Usage { usage_of(db, user.id, now) }

fn usage_of(db: State, driver_id: Str, now: Moment) -> Usage {
  Usage {
    open_orders: db.open_ids(driver_id).size,
    recent_cancellations: db.recent_cancellations(driver_id, now),
  }
}

// Whether a page that's up to date offers this item. `menu.list` and `diner.clock` claim what it's
// sent, and site/src/offers.stet what it makes of that.
spec fn page_offers(db: State, item: MenuItem, window: ArrivalWindow, now: Moment) -> Bool {
  menu.is_listed(db, item) and not item.is_sold_out and any minute: Moment {
    timing.is_during(now, minute) and timing.is_offered_throughout(item.dish, window, minute)
  }
}

// Places one order for each item, or none if any of them is refused.
export mutation place(
  user: User,
  edit db: State,
  edit tx: Tx,
  window: ArrivalWindow,
  items: List<MenuItem>,
  note: Note,
) {
  spec is_within_limits = old db.diner.is_taking_orders
    and 1 <= items.size <= 8 - (old db).open_ids((old tx).user_id).size
    and window.latest <= (old tx).now + 48h
    and (old db).recent_cancellations((old tx).user_id, (old tx).now) < 50
  spec are_offered = every item in items { page_offers(old db, item, window, (old tx).now) }
  spec has_room = (old db).diner.stove_limit is none
    or not booked_meals(old db, (old tx).user_id, (old tx).now, items, window)
      .any(it => it.is_delayed())
  claim if is_within_limits and are_offered and has_room { succeeds }
  claim if succeeds { is_within_limits }
  claim if succeeds and user.id == (old tx).user_id {
    state.only_places_and_checks_in(old db, db, old tx)
      and state.only_joins(old db, db, user.id, window)
  }

  if not db.diner.is_taking_orders { fail calls.invalid("The kitchen has paused new orders.") }
  if items.is_empty() { fail calls.invalid("Choose a dish first.") }
  if usage_of(db, tx.user_id, tx.now).refusal(items.size) is some(reason) {
    fail calls.invalid(reason)
  }

  stops.check_window(window, tx.now)
  booked = booked_meals(db, tx.user_id, tx.now, items, window)
  for i, item in items {
    invariant state.only_places_orders(old db, db, window, tx)

    check_offered(db, item, window, tx.now)
    if booked[i].is_delayed() { fail refusal(item, no_room) }
    placed = Order { dish_id: item.id, meal: booked[i], note }
    db.orders.insert(tx.new_id(), Private(tx.user_id, placed))
  }

  stops.extend_check_in(edit db, user, window, tx.now)
}

fn booked_meals(
  db: State,
  driver_id: Str,
  now: Moment,
  items: [MenuItem],
  window: ArrivalWindow,
) -> List<Meal> {
  claim result.size == items.size
  claim if db.diner.stove_limit is none {
    every meal in result { not meal.is_delayed() }
  }

  claim every i in 0..items.size {
    result[i] == Meal { dish: items[i].dish, window, booked_start: result[i].booked_start }
  }

  meals = items.map(item => Meal { dish: item.dish, window })
  room.for_driver(db, driver_id, now).book_together(meals)
}

export mutation swap(user: User, edit db: State, edit tx: Tx, id: Text, item: MenuItem) {
  claim if (old db).order(id) is some(was) {
    is_waiting = was.ending is none and was.meal.ready_at is none
    is_own = (old db).orders.row(id)?.owner == user.id
    has_room = (old db).diner.stove_limit is none
      or not room.for_driver(old db, user.id, tx.now).swapped(was.meal, item.dish).is_delayed()
    is_offered = page_offers(old db, item, was.meal.expected(), tx.now)
    if is_waiting and is_own and is_offered and has_room { succeeds }
  }

  claim if succeeds { db.order(id)?.meal.dish == item.dish }

  var saved = waiting_order(db, user, id)
  check_offered(db, item, saved.meal.expected(), tx.now)
  saved.dish_id = item.id
  saved.meal = room.for_driver(db, user.id, tx.now).swapped(saved.meal, item.dish)
  if saved.meal.is_delayed() { fail refusal(item, no_room) }
  db.orders.put(id, Private(user.id, saved))
}

export mutation cancel(user: User, edit db: State, edit tx: Tx, seen: Seen<Ticket>) {
  id = seen.value.id
  saved = waiting_order(db, user, id)
  seen.check_unchanged(Ticket(db, id, user.id, saved))
  progress.end(edit db, id, user.id, saved, :canceled_by_driver, tx.now)
}

fn waiting_order(db: State, user: User, id: Str) -> Order {
  saved = access.own_open_order(db, user, id)
  if saved.meal.is_started() {
    fail calls.invalid("The cook has started that dish, so it can't be swapped or canceled.")
  }

  saved
}

// `item` is what the driver's screen showed, which may be out of date or made up.
fn check_offered(db: State, item: MenuItem, window: ArrivalWindow, now: Moment) {
  listing = db.menu.get(item.id) else fail refusal(item, "has been taken off the menu")
  if listing.is_sold_out { fail refusal(item, "has sold out") }
  if listing.dish != item.dish { fail refusal(item, "has changed since you chose it") }
  match timing.offer(listing.dish, window, now) {
    :offered => {}
    :will_not_keep => fail refusal(item, "won't keep until your latest arrival")
    :not_ready_in_time => fail refusal(item, "can't be ready by your earliest arrival")
  }
}

const no_room = "doesn't fit on the stove for that window"

fn refusal(item: MenuItem, problem: Str) -> calls.CallError {
  calls.invalid("“{isolated(item.dish.name)}” {problem}.")
}
