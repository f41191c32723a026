// The diner's name, its clock, the limit on its stove, and whether it's taking orders.
import calls { Edit }
import tzdata
import server/backend { Now, Staff, User }
import ./state { State }
import ../share/stove { StoveLimit }
import ../share/timing

pub type DinerName = state.DinerName

pub data Details { name: DinerName, zone: Text?, stove_limit: StoveLimit? = none }

// A visitor isn't told about the stove.
export query details(user: User?, db: State) -> Details by anyone {
  saved = saved_details(db)
  if user is none { Details { ..saved, stove_limit: none } } else { saved }
}

fn saved_details(db: State) -> Details {
  Details { name: db.diner.name, zone: db.diner.zone, stove_limit: db.diner.stove_limit }
}

export mutation update(_cook: Staff, edit db: State, change: Edit<Details>) -> Details {
  edited = change.over(saved_details(db))
  if edited.zone is some(zone) and tzdata.load(zone) is none {
    fail calls.invalid("Choose a time zone from the list.", field: "zone")
  }

  db.diner.name = edited.name
  db.diner.zone = edited.zone
  db.diner.stove_limit = edited.stove_limit
  edited
}

export query zones(_cook: Staff) -> List<Text> { tzdata.names() }

// Drivers cross time zones, and a phone's clock can be wrong, so every screen goes by this one.
// `now` is in whole minutes, so that an open page is only sent it once a minute. An empty `zone`
// stands for the device's own.
pub data DinerClock { now: Moment, zone: Text }

export query clock(_user: User, db: State, now: Now) -> DinerClock {
  claim succeeds and timing.is_during(now, result.now)

  DinerClock { now: now.round_down(1m), zone: db.diner.zone else "" }
}

export query is_taking_orders(_user: User, db: State) -> Bool { db.diner.is_taking_orders }

export mutation set_taking_orders(_cook: Staff, edit db: State, is_on: Bool) {
  db.diner.is_taking_orders = is_on
}
