// Which dishes a driver may choose for a window, and why not the rest.
import ../../share/timing { ArrivalWindow }
import ../../src/diner { DinerClock }
import ../../src/menu { MenuItem }
import ./times
import ./words

// Returns why this item isn't offered, or none if it is.
pub fn obstacle(item: MenuItem, window: ArrivalWindow, clock: DinerClock) -> Text? {
  claim (result is none)
    == (not item.is_sold_out and timing.is_offered_throughout(item.dish, window, clock.now))

  if item.is_sold_out { return "Sold out" }

  // The page only knows the minute, and mustn't offer what the server would refuse by its end.
  now = clock.now + 1m
  prove timing.is_during(now, clock.now)
  match timing.offer(item.dish, window, now) {
    :offered => none
    :will_not_keep => "Needs a window of {words.length(item.dish.keep_time())} or less"
    :not_ready_in_time => "Can't be ready until {times.moment(clock, now + item.dish.cook_time())}"
  }
}
