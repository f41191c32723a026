// What a cook does with orders.
import calls { Seen }
import server/backend { Now, Staff, Tx, User }
import ../share/direction { isolated }
import ../share/dish { Dish }
import ../share/order { Reason }
import ../share/stove { overfill_code }
import ./access
import ./progress
import ./room
import ./state { database, State }
import ./stop_lists { StopList }
import ./tickets { Ticket }

// Every open order, with the one to start first at the top.
export query board(cook: Staff, db: State) -> List<Ticket> {
  ids = db.orders.all_by(it => it.open).keys().sorted()
  tickets.with_ids(db, User.of_staff(cook), ids).sorted_by(ticket => ticket.meal.start_time())
}

// The open orders whose drivers are disabled. This is apart from the board, since a query that
// reads the accounts can't take `db`, and so doesn't follow each change at once.
export query ids_of_disabled(_cook: Staff) -> List<Text> {
  (db, accounts) = (database.state(), database.members())
  db.orders.all_by(it => it.open).keys().filter(id => {
    db.orders.get(id) is some(row) and accounts.get(row.owner)?.disabled == true
  })
}

// This is apart from the board, since a cancellation is refused if its ticket has changed at all.
export query whole_stops(cook: Staff, db: State) -> List<StopList> {
  stop_lists.with_several(db, User.of_staff(cook))
}

export query last_week(cook: Staff, db: State, now: Now) -> List<Ticket> {
  ids = db.orders.all_by(it => it.ended).from(now - 24h * 7).keys().reversed()
  tickets.with_ids(db, User.of_staff(cook), ids)
}

// `seen` is the dish that the cook is putting on, which the driver may just have swapped. It's the
// server that says whether to ask about the stove, since another cook may just have filled it.
// Today's page always passes `may_overfill`. Its default skips that check for a tab that's been
// open since before the stove had a limit, which couldn't ask the cook.
export mutation start(
  cook: Staff,
  edit db: State,
  edit tx: Tx,
  id: Text,
  seen: Seen<Dish>,
  may_overfill: Bool = true,
) {
  (driver_id, saved) = access.open_order(db, User.of_staff(cook), id)
  if saved.meal.is_started() { fail calls.invalid("That dish has already been started.") }
  seen.check_unchanged(saved.meal.dish, "The driver has just swapped to another dish.")
  if tx.now < saved.meal.first_safe_start() {
    fail calls.invalid("It's too soon. That dish wouldn't keep until the driver's latest arrival.")
  }

  if not may_overfill and room.for_driver(db, driver_id, tx.now).would_overfill(saved.meal) {
    fail calls.invalid("The stove has no room for it yet, so it would go over the limit.")
      .with_code(overfill_code)
  }

  progress.start(edit db, id, driver_id, saved, tx.now)
}

// A dish may be done a little early, so this doesn't wait for its finishing time.
export mutation hand_over(cook: Staff, edit db: State, edit tx: Tx, id: Text) {
  (driver_id, saved) = access.open_order(db, User.of_staff(cook), id)
  if not saved.meal.is_started() { fail calls.invalid("That dish hasn't been started yet.") }
  progress.end(edit db, id, driver_id, saved, :handed_over, tx.now)
}

// `seen` is the list that the cook confirmed. Its stop is found by its first order, which a new
// window takes along.
export mutation hand_over_stop(cook: Staff, edit db: State, edit tx: Tx, seen: Seen<StopList>) {
  spec listed = seen.value.orders
  claim if succeeds {
    state.only_hands_over(old db, db, listed.map(it => it.id), (old tx).now)
  }

  // Each order is listed once, with the dish that's handed over, and the total is of their prices.
  claim if succeeds {
    (every i in 0..listed.size {
      every j in 0..i { listed[j].id != listed[i].id }
    })
      and (every it in listed { db.order(it.id)?.meal.dish == it.dish })
      and seen.value.total == listed.sum(it => it.dish.price)
  }

  // The list is all of one stop, and nothing else.
  claim if succeeds {
    every id: Text {
      listed.any(it => it.id == id) == (old db).is_at_stop_of(listed[0].id, id)
    }
  }

  first = seen.value.orders.first() else fail calls.invalid("That list has no dishes.")
  stop = stop_lists.around(db, User.of_staff(cook), first.id)
  seen.check_unchanged(stop, "That stop has changed. Look at it again first.")
  hand_over_all(edit db, User.of_staff(cook), stop.orders.map(it => it.id), tx.now)
}

fn hand_over_all(edit db: State, cook: User, ids: [Text], now: Moment) {
  claim if succeeds { state.only_hands_over(old db, db, ids, now) }
  claim if succeeds {
    every i in 0..ids.size {
      every j in 0..i { ids[j] != ids[i] }
    }
  }

  for done, id in ids {
    invariant state.only_hands_over(old db, db, ids[..done], now)
    invariant every i in 0..done {
      every j in 0..i { ids[j] != ids[i] }
    }

    (driver_id, saved) = access.open_order(db, cook, id)
    if not saved.meal.is_started() {
      fail calls.invalid("“{isolated(saved.meal.dish.name)}” hasn't been started yet.")
    }

    progress.end(edit db, id, driver_id, saved, :handed_over, now)
  }
}

export mutation cancel(
  cook: Staff,
  edit db: State,
  edit tx: Tx,
  seen: Seen<Ticket>,
  reason: Reason,
) {
  id = seen.value.id
  (driver_id, saved) = access.open_order(db, User.of_staff(cook), id)
  seen.check_unchanged(Ticket(db, id, driver_id, saved))
  progress.end(edit db, id, driver_id, saved, :canceled_by_cook(reason), tx.now)
}
