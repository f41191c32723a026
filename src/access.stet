// Who may see an order. Orders are private rows, and main.stet claims that only `read_order` can
// show one to an export, apart from its place on the stove.
import calls
import server/backend { User }
import server/private_rows { Private }
import ../share/stove { Minute, Place }
import ./roles { Role }
import ./state { Order, State }

// Returns none unless the user is the order's driver, or a cook.
pub fn read_order(user: User, stored: Private<Order>) -> Order? {
  claim (result is not none) == (stored.owner == user.id or user.role >= Role.cook.rank())

  owner = if user.role >= Role.cook.rank() { stored.owner } else { user.id }
  stored.read(private_rows.read_as(owner))
}

// When anyone's order is on the stove. That would give its dish away, so it's only for adding up.
pub fn read_place(stored: Private<Order>, this_minute: Minute) -> Place {
  saved = stored.read(private_rows.read_as(stored.owner)) else panic("its owner can read it")
  stove.place_of(saved.meal, this_minute)
}

// Returns an order that the user is about to change, after its driver's id.
pub fn open_order(db: State, user: User, id: Str) -> (Text, Order) {
  stored = db.orders.get(id) else fail calls.not_found("There's no such order.")
  saved = read_order(user, stored) else fail calls.not_found("There's no such order.")
  match saved.ending?.outcome {
    none => (stored.owner, saved)
    some(:handed_over) => fail calls.invalid("That order has already been handed over.")
    some(_) => fail calls.invalid("That order has been canceled.")
  }
}

// The same, for a change that not even a cook may make to someone else's order.
pub fn own_open_order(db: State, user: User, id: Str) -> Order {
  (driver_id, saved) = open_order(db, user, id)
  if driver_id != user.id {
    fail calls.forbidden("Only its driver can change that order.")
  }

  saved
}
