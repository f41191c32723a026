// A ticket is an order as its driver and the cooks see it.
import server/backend { User }
import ../share/meal { Meal }
import ../share/order { Ending }
import ../share/timing { ArrivalWindow }
import ./access
import ./account
import ./state { Order, State }

pub data Ticket {
  key id: Text,
  driver: Text,
  meal: Meal,
  note: Text,
  former_window: ArrivalWindow?,
  ending: Ending?,
}

pub fn Ticket.new(db: State, id: Str, driver_id: Str, saved: Order) -> Ticket {
  Order { meal, note, former_window, ending, .. } = saved
  Ticket { id, driver: account.name_of(db, driver_id), meal, note, former_window, ending }
}

// This leaves out any order that the user may not see.
pub fn with_ids(db: State, user: User, ids: [Text]) -> List<Ticket> {
  claim every ticket in result {
    ids.has(ticket.id) and db.order(ticket.id)?.meal == ticket.meal
  }

  claim every id in ids {
    if db.orders.row(id) is some(row) and access.read_order(user, row) is not none {
      result.any(ticket => ticket.id == id)
    }
  }

  ids.filter_map(id => with_id(db, user, id))
}

fn with_id(db: State, user: User, id: Str) -> Ticket? {
  stored = try db.orders.get(id)
  Ticket(db, id, stored.owner, try access.read_order(user, stored))
}
