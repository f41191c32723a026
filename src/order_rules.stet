// The rules about orders, each as a test of what one change did to one order. `State.rules` applies
// them.
part of state

// `before` is none for a new order, and `after` would be none for one that was deleted.
data OrderChange { driver_id: Text?, before: Order?, after: Order? }

fn OrderChange.new(was: Private<Order>?, row: Private<Order>?) -> OrderChange {
  OrderChange { driver_id: row?.owner, before: was.map(contents), after: row.map(contents) }
}

fn contents(row: Private<Order>) -> Order {
  row.read(private_rows.read_as(row.owner)) else panic("its owner can read it")
}

// A dish is chosen when it's ordered, or swapped for another.
fn OrderChange.chooses_dish(self) -> Bool {
  @before?.dish_id != @after?.dish_id or @before?.meal.dish != @after?.meal.dish
}

fn OrderChange.respects_offer(self, now: Moment) -> Bool {
  changed = @after else return true
  not @chooses_dish() or timing.offer(changed.meal.dish, changed.meal.expected(), now) is :offered
}

fn OrderChange.respects_menu(self, db: State) -> Bool {
  changed = @after else return true
  on_sale = Listing { dish: changed.meal.dish, is_sold_out: false }
  not @chooses_dish() or db.menu.get(changed.dish_id) == on_sale
}

// The two rules above, for the proof of a loop that places several orders.
pub spec fn chooses_only_what_is_offered(before: State, after: State, now: Moment) -> Bool {
  every id: Text {
    change = OrderChange(before.orders.row(id), after.orders.row(id))
    change.respects_offer(now) and change.respects_menu(before)
  }
}

fn OrderChange.respects_choices(self, user_id: Str) -> Bool {
  @driver_id == user_id
    or (not @chooses_dish()
      and @before?.meal.window == @after?.meal.window
      and @before?.note == @after?.note)
}
