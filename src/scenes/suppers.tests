// A stop of three dishes, for the scenes that hand one over.
import server/scenarios { TestClient }
import ../../share/samples { between }
import ../main { wait_until }
import ../tickets { Ticket }
import ./actions { cook_with_menu, order_dish, starting }
import ./users { joined }

pub const has_changed = "That stop has changed. Look at it again first."

pub data Supper { cook: TestClient, ann: TestClient, stew: Ticket, burger: Ticket, fries: Ticket }

// At 9:00, Ann orders three dishes for 10:00 to 10:10.
pub fn order_supper() -> Supper {
  (cook, ann, window) = (cook_with_menu(), joined("Ann"), between("10:00", "10:10"))
  stew = order_dish(ann, "Beef stew", window)
  burger = order_dish(ann, "Cheeseburger", window)
  Supper { cook, ann, stew, burger, fries: order_dish(ann, "Fries", window) }
}

// Starts her three dishes so that all are ready at 10:00, and any others at the times given.
pub fn Supper.start_cooking(self, others: [(Text, Ticket)] = []) {
  var starts: List<(Text, Ticket)> = [("09:20", @stew), ("09:48", @burger), ("09:54", @fries)]
  starts.extend(others)
  for (time, ticket) in starts.sorted_by(it => it.0[..]) {
    wait_until(time)
    @cook.send(starting(ticket))
  }
}

pub fn cooked_supper() -> Supper {
  supper = order_supper()
  supper.start_cooking()
  supper
}

pub fn Supper.order_chili(self) -> Ticket {
  order_dish(@ann, "Three-bean chili", between("11:00", "12:00"))
}
