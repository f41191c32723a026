// How much room the stove has. Booking goes by just what a driver's page is sent, so the two agree.
import server/backend { Now, User }
import ../share/stove { Place, Stove }
import ./access
import ./state { State }

export query on_stove(user: User, db: State, now: Now) -> Stove { for_driver(db, user.id, now) }

pub fn for_driver(db: State, driver_id: Str, now: Moment) -> Stove {
  claim result.limit == db.diner.stove_limit and result.this_minute == stove.minute_of(now)

  this_minute = stove.minute_of(now)
  limit = db.diner.stove_limit else return Stove { limit: none, this_minute }
  var own = List<Place>(), others = List<Place>()
  for row in db.orders.all_by(it => it.open) {
    place = access.read_place(row.value(), this_minute)
    if row.value().owner == driver_id { own.push(place) } else { others.push(place) }
  }

  Stove { limit, this_minute, others: stove.levels_of(others, this_minute, limit), own }
}
