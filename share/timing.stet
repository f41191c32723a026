// Which dishes are offered for an arrival window. The page and the server both ask this file.
import ./dish { Dish }

// A driver will arrive somewhere between these two times, or at either.
pub data ArrivalWindow { earliest: Moment, latest: Moment }
  where earliest <= latest, "Your latest arrival can't be before your earliest."

pub fn ArrivalWindow.width(self) -> Duration { @latest - @earliest }

// Whether a check-in at this time is so early that it may be a mistake.
pub fn ArrivalWindow.is_well_after(self, arrival: Moment) -> Bool { arrival < @earliest - 15m }

pub type Offer = offered | will_not_keep | not_ready_in_time

// Cooking can't begin before `now`.
pub fn offer(dish: Dish, window: ArrivalWindow, now: Moment) -> Offer {
  if window.earliest + dish.keep_time() < window.latest { return :will_not_keep }
  if now + dish.cook_time() > window.earliest { return :not_ready_in_time }
  :offered
}

// Whether a dish that's started at `start` is ready by the earliest arrival, and keeps until the
// latest. This counts in plain microseconds, so that it shares no arithmetic with the code.
pub spec fn covers(dish: Dish, start: Moment, window: ArrivalWindow) -> Bool {
  ready = start.micros() + dish.cook_minutes * 60_000_000
  ready <= window.earliest.micros()
    and window.latest.micros() <= ready + dish.keep_minutes * 60_000_000
}

// A page only knows which minute it is.
pub spec fn is_during(now: Moment, minute: Moment) -> Bool {
  0 <= now.micros() - minute.micros() <= 60_000_000
}

// The page's claims and the server's meet here: the page offers just these dishes, and the server
// takes them all.
pub spec fn is_offered_throughout(dish: Dish, window: ArrivalWindow, minute: Moment) -> Bool {
  every now: Moment {
    if is_during(now, minute) { offer(dish, window, now) is :offered }
  }
}

// A Moment's arithmetic stops at the ends of its range, so the proofs are about times that are
// within 9,000 years of 1970.
pub spec fn is_ordinary(time: Moment) -> Bool { -(1 << 58) <= time.micros() <= 1 << 58 }

// A dish is offered exactly when the cook could still start it at a time that covers the window.
pub proof fn offers_what_can_be_done(
  dish: Dish,
  window: ArrivalWindow,
  now: Moment,
  start: Moment,
) {
  require is_ordinary(now)
  claim if offer(dish, window, now) is :offered {
    now <= window.earliest - dish.cook_time()
      and covers(dish, window.earliest - dish.cook_time(), window)
  }

  claim if now <= start and covers(dish, start, window) { offer(dish, window, now) is :offered }
}

// A driver never loses a dish by being more exact.
pub proof fn narrowing_only_adds(
  dish: Dish,
  wide: ArrivalWindow,
  narrow: ArrivalWindow,
  now: Moment,
) {
  require wide.earliest <= narrow.earliest and narrow.latest <= wide.latest
  claim if offer(dish, wide, now) is :offered { offer(dish, narrow, now) is :offered }
}
