// What the server saves, and the rules that it follows. Rows are held in memory, and each change is
// synced to a log on disk before the reply is sent.
part order_rules, route_promises

import server/members
import server/private_rows { Private }
import server/saved_state
import server/store
import ../share/dish { Dish }
import ../share/meal { Meal }
import ../share/order { Ending, Note, max_cancellations_a_day }
import ../share/stove { StoveLimit }
import ../share/timing { ArrivalWindow }
import ./roles { Role }

// A form shows the message that follows each `where`.
pub type UserName = Text
  where not it.is_blank() and it.char_count() <= 100, "Enter a name of up to 100 characters."

pub type DinerName = Text
  where not it.is_blank() and it.char_count() <= 40, "Enter a name of up to 40 characters."

pub data Diner {
  name: DinerName = "The Supper Stop",
  zone: Text? = none,
  is_taking_orders: Bool = true,
  stove_limit: StoveLimit? = none,  // With none, there's always room.
}

pub data Listing { dish: Dish, is_sold_out: Bool = false }

// An order is for one dish, and is open until it has an ending.
pub data Order {
  dish_id: Text,
  meal: Meal,
  note: Note = "",
  former_window: ArrivalWindow? = none,  // the one before the driver's last revision
  ending: Ending? = none,
}

pub data OrderIndexes {
  open: store.Index<Text>,  // by driver
  ended: store.Index<Moment>,
  ended_by_driver: store.Index<(Text, Moment)>,
  canceled_by_driver: store.Index<(Text, Moment)>,
}

pub OrderIndexes is store.Indexes<Text, Private<Order>> {
  fn add_keys(edit self, _id: Text, row: Private<Order>) {
    if row.read_for_index(@ended).ending is some(ending) {
      @ended.add(ending.at)
      @ended_by_driver.add((row.owner, ending.at))
      if ending.outcome is :canceled_by_driver { @canceled_by_driver.add((row.owner, ending.at)) }
    } else {
      @open.add(row.owner)
    }
  }
}

pub type State {
  // By user id. Show these to others, and not email addresses.
  pub names: store.Table<Text, UserName> = store.Table(),
  pub diner: Diner = Diner {},
  pub menu: store.Table<Text, Listing> = store.Table(),  // by id

  // An order tells where a lone driver will be and when, so each is private, and theirs.
  pub orders: store.Table<Text, Private<Order>, store.InMemory, OrderIndexes> = store.Table(),
}

pub State is store.Tables

pub fn State.open_ids(self, driver_id: Str) -> List<Text> {
  claim every id: Text {
    result.has(id) == (@orders.row(id)?.owner == driver_id and @order(id)?.ending is none)
  }

  @orders.all_with_key(it => it.open, driver_id).keys()
}

// How many of their own orders a driver has canceled in the 24 hours before `now`.
pub fn State.recent_cancellations(self, driver_id: Str, now: Moment) -> Int {
  @orders.all_by(it => it.canceled_by_driver).under(driver_id).from((driver_id, now - 24h)).count()
}

pub const database = saved_state.Database<State>.new()

// Users sign in with an email address that they've shown is theirs. Their session is in a cookie.
pub const store_options: saved_state.Options = saved_state.Options {
  members: members.Options {
    token_transport: :cookie,
    names: :confirmed_emails,
    // So that an admin who leaves can be removed by another. Any admin can then demote or disable
    // the rest, so say that in your README.
    top_role: Role.admin.rank(),
  },
}

pub State is saved_state.Stored {
  keeps_members = true
  keeps_jobs = true
  staff_role = Role.cook.rank()  // The lowest rank for an export that takes `Staff`.

  // This runs after every change, whichever mutation, job or sign-up made it. If a rule is broken,
  // nothing is saved.
  fn rules(before: State, after: State, edit tx: saved_state.Tx) {
    State { names, diner, menu, orders } = after
    is_cook = tx.role >= Role.cook.rank()

    only_own_name = names.all_changes(before.names, (member_id, _, _) => member_id == tx.user_id)
    tx.guard_rule("only a cook can set someone else's name", only_own_name or is_cook)

    is_same_menu = menu.all_changes(before.menu, (_, _, _) => false)
    kept_menu = tx.keeps_rule("only a cook can change the menu", is_cook or is_same_menu)
    proved require kept_menu

    kept_diner = tx.keeps_rule("only a cook can change the diner", is_cook or diner == before.diner)
    proved require kept_diner

    respects_driver = orders.all_changes(before.orders, (_, was, row) => {
      was is none or row?.owner == was?.owner
    })

    kept_driver = tx.keeps_rule("no order is deleted or given to another driver", respects_driver)
    proved require kept_driver

    respects_offer = orders.all_changes(before.orders, (_, was, row) => {
      OrderChange(was, row).respects_offer(tx.now)
    })

    kept_offer = tx.keeps_rule("a chosen dish can be ready in time, and will keep", respects_offer)
    proved require kept_offer

    respects_ends = orders.all_changes(before.orders, (_, was, row) => {
      OrderChange(was, row).respects_both_ends()
    })

    kept_ends = tx.keeps_rule("a chosen dish's booked start covers its window", respects_ends)
    proved require kept_ends

    respects_stove = orders.all_changes(before.orders, (_, was, row) => {
      OrderChange(was, row).respects_stove(after, tx.now)
    })

    tx.guard_rule("no dish is booked into a minute when the stove is full", respects_stove)

    respects_listing = orders.all_changes(before.orders, (_, was, row) => {
      OrderChange(was, row).respects_menu(before)
    })

    kept_listing = tx.keeps_rule("a dish is only chosen as the menu lists it", respects_listing)
    proved require kept_listing

    respects_pause = orders.all_changes(before.orders, (_, was, _) => {
      was is not none or before.diner.is_taking_orders
    })

    kept_pause = tx.keeps_rule("no order is taken during a pause", respects_pause)
    proved require kept_pause

    // Canceling is the only way that a driver can make room for more orders without a cook.
    respects_quota = orders.all_changes(before.orders, (_, was, _) => {
      was is not none or before.recent_cancellations(tx.user_id, tx.now) < max_cancellations_a_day
    })

    kept_quota = tx.keeps_rule("no order is taken after too many cancellations", respects_quota)
    proved require kept_quota

    respects_choices = orders.all_changes(before.orders, (_, was, row) => {
      OrderChange(was, row).respects_choices(tx.user_id)
    })

    kept_choices = tx.keeps_rule("only the driver sets a dish, window or note", respects_choices)
    proved require kept_choices

    respects_start = orders.all_changes(before.orders, (_, was, row) => {
      OrderChange(was, row).respects_started_dish()
    })

    kept_start = tx.keeps_rule("a started dish and its finishing time stay", respects_start)
    proved require kept_start

    respects_finish = orders.all_changes(before.orders, (_, was, row) => {
      OrderChange(was, row).respects_cooking_time(tx.now)
    })

    kept_finish =
      tx.keeps_rule("a dish finishes its cooking time after it's started", respects_finish)
    proved require kept_finish

    respects_keeping = orders.all_changes(before.orders, (_, was, row) => {
      OrderChange(was, row).respects_keeping_time()
    })

    kept_keeping = tx.keeps_rule("no dish is started too soon to keep", respects_keeping)
    proved require kept_keeping

    respects_arrival = orders.all_changes(before.orders, (_, was, row) => {
      OrderChange(was, row).respects_arrival_time(before, tx.now)
    })

    kept_arrival = tx.keeps_rule("a check-in has the time at which it was made", respects_arrival)
    proved require kept_arrival

    respects_window = orders.all_changes(before.orders, (_, was, row) => {
      OrderChange(was, row).respects_new_window(before)
    })

    kept_window =
      tx.keeps_rule("a new window has no check-in but the one that it joins", respects_window)
    proved require kept_window

    // An older release may have left a stop partly checked in, so this only looks at one that an
    // order has just joined, or been checked in or out of.
    respects_stop =
      orders.all_new_values(before.orders, row => Presence(row), it => it.is_shared(after))
    kept_stop = tx.keeps_rule("a stop is checked in whole, or not at all", respects_stop)
    proved require kept_stop

    respects_roles = orders.all_changes(before.orders, (_, was, row) => {
      OrderChange(was, row).respects_roles(tx.user_id, is_cook)
    })

    kept_roles = tx.keeps_rule("each step is taken by the right person", respects_roles)
    proved require kept_roles

    respects_ending = orders.all_changes(before.orders, (_, was, row) => {
      OrderChange(was, row).before?.ending is none
    })

    kept_ending = tx.keeps_rule("an order that has ended never changes", respects_ending)
    proved require kept_ending

    respects_end_time = orders.all_changes(before.orders, (_, was, row) => {
      OrderChange(was, row).respects_ending_time(tx.now)
    })

    kept_end_time = tx.keeps_rule("an ending has the time at which it happened", respects_end_time)
    proved require kept_end_time
  }
}
