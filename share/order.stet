// The parts of an order that both the server and the page know.

pub type Note = Text where it.char_count() <= 120, "Keep the note to 120 characters."

pub type Reason = Text
  where not it.is_blank() and it.char_count() <= 120, "Give a reason of up to 120 characters."

pub type Outcome = handed_over | canceled_by_driver | canceled_by_cook(Reason)
pub data Ending { outcome: Outcome, at: Moment }

// Anyone can join, so these keep one account from filling the kitchen's board.
pub const max_open_orders = 8
pub const max_hours_ahead = 48

// No order is ever deleted, so this keeps one account from filling the server.
pub const max_cancellations_a_day = 50
