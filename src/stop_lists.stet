// The list that a cook confirms to hand over a whole stop. It has no times, so that a check-in, a
// new window or a start leaves it the same.
import calls
import server/backend { User }
import ../share/dish { Dish, Dollars }
import ../share/timing { ArrivalWindow }
import ./access
import ./account
import ./state { State }
import ./stops
import ./tickets

pub data StopList { driver: Text, orders: List<ListedOrder>, total: Dollars }
pub data ListedOrder { key id: Text, dish: Dish }

// Ids sort by when their orders were placed.
fn StopList.new(db: State, cook: User, driver_id: Str, ids: [Text]) -> StopList {
  claim every it in result.orders { ids.has(it.id) }
  claim every id in ids {
    if db.orders.row(id) is some(row) and access.read_order(cook, row) is not none {
      result.orders.any(it => it.id == id)
    }
  }

  orders = tickets.with_ids(db, cook, ids.sorted())
    .map(ticket => ListedOrder { id: ticket.id, dish: ticket.meal.dish })
  total = orders.sum(it => it.dish.price)
  StopList { driver: account.name_of(db, driver_id), orders, total }
}

// The stop at an order's present window. That's without the order itself, if it has ended.
pub fn around(db: State, cook: User, id: Str) -> StopList {
  claim if succeeds {
    every it in result.orders { db.is_at_stop_of(id, it.id) }
  }

  claim if succeeds {
    every other: Text {
      if db.is_at_stop_of(id, other) { result.orders.any(it => it.id == other) }
    }
  }

  stored = db.orders.get(id) else fail calls.not_found("There's no such order.")
  saved = access.read_order(cook, stored) else fail calls.not_found("There's no such order.")
  StopList(db, cook, stored.owner, stops.order_ids(db, cook, stored.owner, saved.meal.window))
}

// Every stop that has two or more orders. This goes by ids, since two drivers may share a name.
pub fn with_several(db: State, cook: User) -> List<StopList> {
  var ids_at = Map<(Text, ArrivalWindow), List<Text>>()
  for id in db.orders.all_by(it => it.open).keys() {
    (driver_id, saved) = access.open_order(db, cook, id)
    ids_at.get_or_insert((driver_id, saved.meal.window), []).push(id)
  }

  var several = List<StopList>()
  for (driver_id, _), ids in ids_at {
    if ids.size > 1 { several.push(StopList(db, cook, driver_id, ids)) }
  }

  several
}
