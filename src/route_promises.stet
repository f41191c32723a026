// What each route promises to do to the orders, and to leave alone. The routes' claims and loop
// invariants are written in these words. They're only for the prover, and never run.
part of state

// ## Reading the orders

// An order as a claim sees it, whoever it belongs to.
pub spec fn State.order(self, id: Str) -> Order? { @orders.row(id).map(contents) }

// Whether this is an open order of that driver's which hasn't been started.
pub spec fn State.is_waiting_for(self, driver_id: Str, id: Str) -> Bool {
  @orders.row(id)?.owner == driver_id
    and @order(id)?.ending is none
    and @order(id)?.meal.ready_at is none
}

// Whether this is an open order of that driver's, with that window.
pub spec fn State.is_at_stop(self, driver_id: Str, stop: ArrivalWindow, id: Str) -> Bool {
  @orders.row(id)?.owner == driver_id
    and @order(id)?.ending is none
    and @order(id)?.meal.window == stop
}

// Whether this is an open order with the same driver and window as the other.
pub spec fn State.is_at_stop_of(self, other_id: Str, id: Str) -> Bool {
  @order(id)?.ending is none
    and @orders.row(id) is not none
    and @orders.row(id)?.owner == @orders.row(other_id)?.owner
    and @order(id)?.meal.window == @order(other_id)?.meal.window
}

// Whether all of this stop's orders are checked in if `is_here`, and otherwise none is.
spec fn State.is_whole(self, driver_id: Str, stop: ArrivalWindow, is_here: Bool) -> Bool {
  every id: Text {
    if @is_at_stop(driver_id, stop, id) { (@order(id)?.meal.arrived_at is not none) == is_here }
  }
}

// Whether one of this stop's orders was checked in at `arrival`.
spec fn State.is_checked_in_at(self, driver_id: Str, stop: ArrivalWindow, arrival: Moment) -> Bool {
  any id: Text {
    @is_at_stop(driver_id, stop, id) and @order(id)?.meal.arrived_at == arrival
  }
}

// Whether this order is still open, with the same driver and dish, and hasn't just been started.
spec fn OrderChange.keeps_dish(self, was: Private<Order>?) -> Bool {
  @driver_id == was?.owner
    and @before?.ending is none
    and @after?.ending is none
    and @before?.meal.ready_at == @after?.meal.ready_at
    and not @chooses_dish()
}

// ## Placing orders

// Whether this is a new order of the user's, which is waiting for a dish that was offered.
spec fn OrderChange.is_placing(self, db: State, tx: saved_state.Tx) -> Bool {
  @before is none
    and @driver_id == tx.user_id
    and @after?.ending is none
    and not @starts_dish()
    and @choice_is_offered(tx.now)
    and @booking_covers_window()
    and @choice_is_on_sale(db)
}

// The only changes are new orders of the user's for this window, none of which is checked in.
pub spec fn only_places_orders(
  before: State,
  after: State,
  window: ArrivalWindow,
  tx: saved_state.Tx,
) -> Bool {
  every id: Text {
    change = OrderChange(before.orders.row(id), after.orders.row(id))
    identical(before.orders.row(id), after.orders.row(id))
      or (change.is_placing(before, tx)
        and change.after?.meal.window == window
        and change.after?.meal.arrived_at is none)
  }
}

// The only changes are to the user's orders. Each is new, or else is still open with the dish that
// it had, since it may only have been checked in.
pub spec fn only_places_and_checks_in(before: State, after: State, tx: saved_state.Tx) -> Bool {
  every id: Text {
    change = OrderChange(before.orders.row(id), after.orders.row(id))
    identical(before.orders.row(id), after.orders.row(id))
      or change.is_placing(before, tx)
      or (change.driver_id == tx.user_id and change.keeps_dish(before.orders.row(id)))
  }
}

// ## New windows and check-ins

// No order is added, swapped, started or ended. Each that changes is the user's own, unless they're
// a cook, who leaves its window and note alone.
pub spec fn only_retimes_orders(before: State, after: State, user_id: Str, role: Int) -> Bool {
  every id: Text {
    change = OrderChange(before.orders.row(id), after.orders.row(id))
    identical(before.orders.row(id), after.orders.row(id))
      or (change.keeps_dish(before.orders.row(id))
        and change.leaves_choices_to_driver(user_id)
        and (change.driver_id == user_id or role >= Role.cook.rank()))
  }
}

// Only these orders have a new window, and it's that one.
pub spec fn only_moves(before: State, after: State, ids: [Text], to: ArrivalWindow) -> Bool {
  every id: Text {
    window = after.order(id)?.meal.window
    window == before.order(id)?.meal.window or (ids.has(id) and window == to)
  }
}

// Just these orders have changed, and each now has that window, with no check-in.
pub spec fn only_sets_window_and_checks_out(
  before: State,
  after: State,
  ids: [Text],
  at: ArrivalWindow,
) -> Bool {
  every id: Text {
    if ids.has(id) {
      after.order(id)?.meal.window == at and after.order(id)?.meal.arrived_at is none
    } else {
      identical(before.orders.row(id), after.orders.row(id))
    }
  }
}

// Just these orders have changed, and none in its window. With no `time` they're checked out, and
// otherwise any that had no check-in has that one.
pub spec fn only_checks_in(before: State, after: State, ids: [Text], time: Moment?) -> Bool {
  every id: Text {
    (was, arrival) = (before.order(id)?.meal.arrived_at, after.order(id)?.meal.arrived_at)
    if ids.has(id) {
      before.order(id)?.meal.window == after.order(id)?.meal.window
        and arrival == if was is none or time is none { time } else { was }
    } else {
      identical(before.orders.row(id), after.orders.row(id))
    }
  }
}

// If one of the stop's orders was checked in, the rest now have its time. No other has changed.
pub spec fn only_extends_check_in(
  before: State,
  after: State,
  driver_id: Str,
  stop: ArrivalWindow,
) -> Bool {
  is_here = any id: Text {
    before.is_at_stop(driver_id, stop, id) and before.order(id)?.meal.arrived_at is not none
  }

  every id: Text {
    if is_here and before.is_at_stop(driver_id, stop, id) {
      after.is_at_stop(driver_id, stop, id)
        and after.order(id)?.meal.arrived_at is some(arrival)
        and (before.order(id)?.meal.arrived_at else arrival) == arrival
        and before.is_checked_in_at(driver_id, stop, arrival)
    } else {
      identical(before.orders.row(id), after.orders.row(id))
    }
  }
}

// Each order that has changed is at this stop, which is checked in whole or not at all. Any
// check-in that it has is one that the stop had, and it only gave up its own for a new window.
pub spec fn only_joins(before: State, after: State, driver_id: Str, stop: ArrivalWindow) -> Bool {
  every id: Text {
    (was, arrived_at) = (before.order(id)?.meal, after.order(id)?.meal.arrived_at)
    identical(before.orders.row(id), after.orders.row(id))
      or (after.is_at_stop(driver_id, stop, id)
        and after.is_whole(driver_id, stop, arrived_at is not none)
        and (if arrived_at is some(arrival) {
          before.is_checked_in_at(driver_id, stop, arrival)
            and (was?.window != stop or (was?.arrived_at else arrival) == arrival)
        }))
  }
}

// No order that has changed is booked for later than it would have been started.
pub spec fn books_no_later(before: State, after: State, now: Moment) -> Bool {
  every id: Text {
    identical(before.orders.row(id), after.orders.row(id))
      or (if before.order(id) is some(was) and after.order(id)?.meal.booked_start is some(start) {
        start <= max(was.meal.start_time(), now)
      })
  }
}

// ## Ending orders

// The kitchen has canceled this order for "Account disabled", and nothing else about it has
// changed.
pub spec fn is_canceled_for_disabling(before: State, after: State, id: Str, now: Moment) -> Bool {
  ending = Ending { outcome: :canceled_by_cook("Account disabled"), at: now }
  after.orders.row(id)?.owner == before.orders.row(id)?.owner
    and before.order(id) is some(was)
    and after.order(id) == Order { ..was, ending }
}

// Just these orders have changed, and each has only been canceled for "Account disabled".
pub spec fn only_cancels_for_disabling(
  before: State,
  after: State,
  ids: [Text],
  now: Moment,
) -> Bool {
  every id: Text {
    if ids.has(id) {
      is_canceled_for_disabling(before, after, id, now)
    } else {
      identical(before.orders.row(id), after.orders.row(id))
    }
  }
}

// Just these orders have changed. Each was open and started, and has only been handed over.
pub spec fn only_hands_over(before: State, after: State, ids: [Text], now: Moment) -> Bool {
  every id: Text {
    if ids.has(id) {
      after.orders.row(id)?.owner == before.orders.row(id)?.owner
        and before.order(id) is some(was)
        and was.ending is none
        and was.meal.ready_at is not none
        and after.order(id) == Order { ..was, ending: Ending { outcome: :handed_over, at: now } }
    } else {
      identical(before.orders.row(id), after.orders.row(id))
    }
  }
}
