// Who may see an order. Orders are private rows, and main.stet claims that only `read_order` can
// show one to an export.
import server/backend { User }
import server/private_rows { Private }
import ./roles { Role }
import ./state { Order }

// Returns none unless the user is the order's driver, or a cook.
pub fn read_order(user: User, stored: Private<Order>) -> Order? {
  claim (result is not none) == (stored.owner == user.id or user.role >= Role.cook.rank())

  owner = if user.role >= Role.cook.rank() { stored.owner } else { user.id }
  stored.read(private_rows.read_as(owner))
}
