// The parts of an order that both the server and the page know.
import ./timing { ArrivalWindow }

pub type Note = Text where it.char_count() <= 120, "Keep the note to 120 characters."

pub type Reason = Text
  where not it.is_blank() and it.char_count() <= 120, "Give a reason of up to 120 characters."

pub type Outcome = handed_over | canceled_by_driver | canceled_by_cook(Reason)
pub data Ending { outcome: Outcome, at: Moment }

// Anyone can join, so these keep one account from filling the kitchen's board.
pub const max_open_orders = 8
pub const max_hours_ahead = 48

// No order is ever deleted, so this keeps one account from filling the server.
pub const max_cancellations_a_day = 50

// How near a driver is to those limits.
pub data Usage { open_orders: Int, recent_cancellations: Int }

// Returns why this driver can't order that many more dishes, or none if they can.
pub fn Usage.refusal(self, dishes: Int) -> Text? {
  claim (result is none) == (@open_orders + dishes <= 8 and @recent_cancellations < 50)

  if @open_orders + dishes > max_open_orders {
    return "You can have up to {max_open_orders} dishes on order at once."
  }

  if @recent_cancellations >= max_cancellations_a_day {
    return "You've canceled too many orders in the last 24 hours. Try again later."
  }

  none
}

// The page's claim about a window and the server's meet here.
pub spec fn is_allowed(window: ArrivalWindow, now: Moment) -> Bool {
  now <= window.latest <= now + 48h and window.latest - window.earliest <= 48h
}

// Returns why a driver can't give this window, or none if they can.
pub fn window_refusal(window: ArrivalWindow, now: Moment) -> Text? {
  if window.latest < now { return "That window has already passed." }
  if window.latest > now + 1h * max_hours_ahead {
    return "Your window has to end within {max_hours_ahead} hours."
  }

  // A revised window may have begun already, but the cook's board has to be able to show it.
  if window.width() > 1h * max_hours_ahead {
    return "Your window can't be longer than {max_hours_ahead} hours."
  }

  none
}
