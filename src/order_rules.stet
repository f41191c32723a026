// The rules about orders, each as a test of what one change did to one order. `State.rules` applies
// them.
part of state

// `before` is none for a new order, and `after` would be none for one that was deleted.
data OrderChange { driver_id: Text?, before: Order?, after: Order? }

fn OrderChange.new(was: Private<Order>?, row: Private<Order>?) -> OrderChange {
  OrderChange { driver_id: row?.owner, before: was.map(contents), after: row.map(contents) }
}

fn contents(row: Private<Order>) -> Order {
  row.read(private_rows.read_as(row.owner)) else panic("its owner can read it")
}

// A dish is chosen when it's ordered, or swapped for another.
fn OrderChange.chooses_dish(self) -> Bool {
  @before?.dish_id != @after?.dish_id or @before?.meal.dish != @after?.meal.dish
}

fn OrderChange.respects_offer(self, now: Moment) -> Bool {
  changed = @after else return true
  not @chooses_dish() or timing.offer(changed.meal.dish, changed.meal.expected(), now) is :offered
}

fn OrderChange.respects_menu(self, db: State) -> Bool {
  changed = @after else return true
  on_sale = Listing { dish: changed.meal.dish, is_sold_out: false }
  not @chooses_dish() or db.menu.get(changed.dish_id) == on_sale
}

fn OrderChange.respects_choices(self, user_id: Str) -> Bool {
  @driver_id == user_id
    or (not @chooses_dish()
      and @before?.meal.window == @after?.meal.window
      and @before?.note == @after?.note)
}

fn OrderChange.respects_started_dish(self) -> Bool {
  finish = @before?.meal.ready_at else return true
  not @chooses_dish() and @after?.meal.ready_at == finish
}

fn OrderChange.starts_dish(self) -> Bool {
  @before?.meal.ready_at is none and @after?.meal.ready_at is not none
}

fn OrderChange.respects_cooking_time(self, now: Moment) -> Bool {
  changed = @after else return true
  not @starts_dish() or changed.meal.ready_at == now + changed.meal.dish.cook_time()
}

fn OrderChange.respects_keeping_time(self) -> Bool {
  changed = @after else return true
  finish = changed.meal.ready_at else return true
  not @starts_dish() or finish + changed.meal.dish.keep_time() >= changed.meal.expected().latest
}

fn OrderChange.respects_roles(self, user_id: Str, is_cook: Bool) -> Bool {
  changed = @after else return true
  is_driver = @driver_id == user_id
  match changed.ending?.outcome {
    none => is_cook or (is_driver and not @starts_dish())
    some(:handed_over) => is_cook and changed.meal.ready_at is not none
    some(:canceled_by_cook(_)) => is_cook
    some(:canceled_by_driver) => is_driver and changed.meal.ready_at is none
  }
}

// All that `orders.place` has done so far is add orders that are waiting for offered dishes. The
// proofs need this to follow its loop.
pub spec fn only_places_orders(before: State, after: State, tx: saved_state.Tx) -> Bool {
  every id: Text {
    change = OrderChange(before.orders.row(id), after.orders.row(id))
    identical(before.orders.row(id), after.orders.row(id))
      or (change.before is none
        and change.driver_id == tx.user_id
        and change.after?.ending is none
        and not change.starts_dish()
        and change.respects_offer(tx.now)
        and change.respects_menu(before))
  }
}

// The same for the loops in arrivals.stet, which only change when a driver is expected.
pub spec fn only_changes_arrivals(before: State, after: State, user_id: Str, role: Int) -> Bool {
  every id: Text {
    change = OrderChange(before.orders.row(id), after.orders.row(id))
    identical(before.orders.row(id), after.orders.row(id))
      or (change.driver_id == before.orders.row(id)?.owner
        and change.before?.ending is none
        and change.after?.ending is none
        and change.before?.meal.ready_at == change.after?.meal.ready_at
        and not change.chooses_dish()
        and change.respects_choices(user_id)
        and (change.driver_id == user_id or role >= Role.cook.rank()))
  }
}
