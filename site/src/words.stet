// How lengths of time, prices and outcomes are written.
import locale
import ../../share/direction { isolated }
import ../../share/dish { Dollars }
import ../../share/order { Outcome }

// Gives whole minutes, as in "45 min", "3 h" or "2 h 30 min".
pub fn length(duration: Duration) -> Text {
  (hours, minutes) = (duration / 1h, duration / 1m % 60)
  if hours == 0 { return "{minutes} min" }
  if minutes == 0 { "{hours} h" } else { "{hours} h {minutes} min" }
}

pub fn price(amount: Dollars) -> Text { locale.money(amount, "USD") }

pub fn outcome(ended: Outcome, driver: Str) -> Text {
  match ended {
    :handed_over => "Handed over"
    :canceled_by_driver => "Canceled by {driver}"
    :canceled_by_cook(reason) => "Canceled by the kitchen: {isolated(reason)}"
  }
}

expect length(59s) == "0 min"
expect length(59m) == "59 min"
expect length(60m) == "1 h"
expect length(150m) == "2 h 30 min"
