// What the server saves, and the rules that it follows. Rows are held in memory, and each change is
// synced to a log on disk before the reply is sent.
part order_rules, route_promises

import server/members
import server/private_rows { Private }
import server/saved_state
import server/store
import ../share/dish { Dish }
import ../share/meal { Meal }
import ../share/order { Ending, Note, max_cancellations_a_day }
import ../share/stove { StoveLimit }
import ../share/timing { ArrivalWindow }
import ./roles { Role }

// A form shows the message that follows each `where`.
pub type UserName = Text
  where not it.is_blank() and it.char_count() <= 100, "Enter a name of up to 100 characters."

pub type DinerName = Text
  where not it.is_blank() and it.char_count() <= 40, "Enter a name of up to 40 characters."

pub data Diner {
  name: DinerName = "The Supper Stop",
  zone: Text? = none,
  is_taking_orders: Bool = true,
  stove_limit: StoveLimit? = none,  // With none, there's always room.
}

pub data Listing { dish: Dish, is_sold_out: Bool = false }

// An order is for one dish, and is open until it has an ending.
pub data Order {
  dish_id: Text,
  meal: Meal,
  note: Note = "",
  former_window: ArrivalWindow? = none,  // the one before the driver's last revision
  ending: Ending? = none,
}

pub data OrderIndexes {
  open: store.Index<Text>,  // by driver
  ended: store.Index<Moment>,
  ended_by_driver: store.Index<(Text, Moment)>,
  canceled_by_driver: store.Index<(Text, Moment)>,
}

pub OrderIndexes is store.Indexes<Text, Private<Order>> {
  fn add_keys(edit self, _id: Text, row: Private<Order>) {
    if row.read_for_index(@ended).ending is some(ending) {
      @ended.add(ending.at)
      @ended_by_driver.add((row.owner, ending.at))
      if ending.outcome is :canceled_by_driver { @canceled_by_driver.add((row.owner, ending.at)) }
    } else {
      @open.add(row.owner)
    }
  }
}

pub type State {
  // By user id. Show these to others, and not email addresses.
  pub names: store.Table<Text, UserName> = store.Table(),
  pub diner: Diner = Diner {},
  pub menu: store.Table<Text, Listing> = store.Table(),  // by id

  // An order tells where a lone driver will be and when, so each is private, and theirs.
  pub orders: store.Table<Text, Private<Order>, store.InMemory, OrderIndexes> = store.Table(),
}

pub State is store.Tables

pub fn State.open_ids(self, driver_id: Str) -> List<Text> {
  claim every id: Text {
    result.has(id) == (@orders.row(id)?.owner == driver_id and @order(id)?.ending is none)
  }

  @orders.all_with_key(it => it.open, driver_id).keys()
}

// How many of their own orders a driver has canceled in the 24 hours before `now`.
pub fn State.recent_cancellations(self, driver_id: Str, now: Moment) -> Int {
  @orders.all_by(it => it.canceled_by_driver).under(driver_id).from((driver_id, now - 24h)).count()
}

pub const database = saved_state.Database<State>.new()

// Users sign in with an email address that they've shown is theirs. Their session is in a cookie.
pub const store_options: saved_state.Options = saved_state.Options {
  members: members.Options {
    token_transport: :cookie,
    names: :confirmed_emails,
    // So that an admin who leaves can be removed by another. Any admin can then demote or disable
    // the rest.
    top_role: Role.admin.rank(),
  },
}

pub State is saved_state.Stored {
  keeps_members = true
  keeps_jobs = true
  staff_role = Role.cook.rank()  // The lowest rank for an export that takes `Staff`.

  // This runs after every change, whichever mutation, job or sign-up made it. If a rule is broken,
  // nothing is saved. One that uses `keeps_rule` is also proved of every route.
  fn rules(before: State, after: State, edit tx: saved_state.Tx) {
    State { names, diner, menu, orders: _ } = after
    is_cook = tx.role >= Role.cook.rank()

    only_own_name = names.all_changes(before.names, (member_id, _, _) => member_id == tx.user_id)
    tx.guard_rule("only a cook can set someone else's name", only_own_name or is_cook)

    is_same_menu = menu.all_changes(before.menu, (_, _, _) => false)
    kept_menu = tx.keeps_rule("only a cook can change the menu", is_cook or is_same_menu)
    proved require kept_menu

    kept_diner = tx.keeps_rule("only a cook can change the diner", is_cook or diner == before.diner)
    proved require kept_diner

    // The rest are about orders, and are in order_rules.stet.
    rules_for_roles(before, after, edit tx, is_cook)
    rules_for_ordering(before, after, edit tx)
    rules_for_booking(before, after, edit tx)
    rules_for_cooking(before, after, edit tx)
    rules_for_check_ins(before, after, edit tx)
    rules_for_ending(before, after, edit tx)
  }
}
