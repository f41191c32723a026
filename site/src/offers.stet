// Which windows a driver may give, which dishes they may choose for one, and why not the rest.
import ../../share/order
import ../../share/timing { ArrivalWindow }
import ../../src/diner { DinerClock }
import ../../src/menu { MenuItem }
import ./times
import ./words

// Returns why this item isn't offered, or none if it is.
pub fn obstacle(item: MenuItem, window: ArrivalWindow, clock: DinerClock) -> Text? {
  claim (result is none)
    == (not item.is_sold_out and timing.is_offered_throughout(item.dish, window, clock.now))

  if item.is_sold_out { return "Sold out" }

  // The page only knows the minute, and mustn't offer what the server would refuse by its end.
  now = clock.now + 1m
  prove timing.is_during(now, clock.now)
  match timing.offer(item.dish, window, now) {
    :offered => none
    :will_not_keep => "Needs a window of {words.length(item.dish.keep_time())} or less"
    :not_ready_in_time => "Can't be ready until {times.moment(clock, now + item.dish.cook_time())}"
  }
}

// Returns why the server would refuse this window before the minute is out, or none.
pub fn window_obstacle(window: ArrivalWindow, clock: DinerClock) -> Text? {
  claim (result is none) == every now: Moment {
    if timing.is_during(now, clock.now) { order.is_allowed(window, now) }
  }

  prove timing.is_during(clock.now, clock.now) and timing.is_during(clock.now + 1m, clock.now)
  if order.window_refusal(window, clock.now) is some(reason) { return reason }
  order.window_refusal(window, clock.now + 1m)
}
