// Which windows a driver may give, which dishes they may choose for one, and why not the rest.
import ../../share/dish { Dish }
import ../../share/meal { Meal }
import ../../share/order
import ../../share/stove { Stove }
import ../../share/timing { ArrivalWindow }
import ../../src/diner { DinerClock }
import ../../src/menu { MenuItem }
import ./times
import ./words

// Returns why this item isn't offered, or none if it is.
pub fn obstacle(item: MenuItem, window: ArrivalWindow, clock: DinerClock, stove: Stove) -> Text? {
  claim (result is none)
    == (not item.is_sold_out
      and timing.is_offered_throughout(item.dish, window, clock.now)
      and not stove.book(Meal { dish: item.dish, window }).is_delayed())

  if dish_obstacle(item, window, clock) is some(reason) { return reason }
  stove_obstacle(item.dish, window, clock, stove)
}

// The same, however much room the stove has.
pub fn dish_obstacle(item: MenuItem, window: ArrivalWindow, clock: DinerClock) -> Text? {
  claim (result is none)
    == (not item.is_sold_out and timing.is_offered_throughout(item.dish, window, clock.now))

  if item.is_sold_out { return "Sold out" }

  // The page only knows the minute, and mustn't offer what the server would refuse by its end.
  now = clock.now + 1m
  prove timing.is_during(now, clock.now)
  match timing.offer(item.dish, window, now) {
    :offered => none
    :will_not_keep => "Needs a window of {words.length(item.dish.keep_time())} or less"
    :not_ready_in_time => "Can't be ready until {times.moment(clock, now + item.dish.cook_time())}"
  }
}

fn stove_obstacle(dish: Dish, window: ArrivalWindow, clock: DinerClock, stove: Stove) -> Text? {
  booked = stove.book(Meal { dish, window })
  if not booked.is_delayed() { return none }

  // The first later start with room is the usual one for a window that begins as it finishes.
  earliest = booked.finish_time(clock.now)
  later = ArrivalWindow { earliest, latest: earliest + window.width() }
  if window_obstacle(later, clock) is not none { return "The stove is full." }
  "The stove is full. There's room if you arrive from {times.moment(clock, earliest)}."
}

// Whether the stove has room for all of these at once.
pub fn fit_together(items: [MenuItem], window: ArrivalWindow, stove: Stove) -> Bool {
  booked = stove.book_together(items.map(item => Meal { dish: item.dish, window }))
  not booked.any(meal => meal.is_delayed())
}

// Returns why the server would refuse this window before the minute is out, or none.
pub fn window_obstacle(window: ArrivalWindow, clock: DinerClock) -> Text? {
  claim (result is none) == every now: Moment {
    if timing.is_during(now, clock.now) { order.is_allowed(window, now) }
  }

  prove timing.is_during(clock.now, clock.now) and timing.is_during(clock.now + 1m, clock.now)
  if order.window_refusal(window, clock.now) is some(reason) { return reason }
  order.window_refusal(window, clock.now + 1m)
}
