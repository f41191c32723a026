import calls { Edit, Seen }
import server/access_test { Customer }
import server/request_search
import server/scenarios { TestClient, anonymous }
import server/two_worlds
import ../share/dish { Dish }
import ../share/samples { at, between }
import ../share/stove
import ./arrivals
import ./kitchen
import ./main { play }
import ./menu
import ./orders
import ./people
import ./room
import ./scenes/actions {
  first_ticket, handing_over, item_named, limit_stove, moving, order_dish, starting,
}
import ./scenes/users { id_of, invited, joined, signed_in }

// This fails if a driver can see or change what's another's, or use what's only for cooks. It finds
// each export by itself.
test "each route keeps users apart" with scenarios {
  set_time_limit(5m)
  access_test.run(play_with_menu, set_up_users, [
    :shared("/_calls/account/join"),
    :shared("/_calls/reset/*"),
    :shared("/_calls/diner/details"),
    :shared("/_calls/menu/list"),
  ])
}

// The test above lets a `:shared` route send anything. This one plays a scene twice, changing only
// a secret, and fails if any route then sends an outsider something different.
test "only a cook can tell what a driver's email address is" with scenarios {
  set_time_limit(5m)
  two_worlds.run(play_with_menu, worlds => {
    (admin, (bo, _)) = (signed_in("admin"), invited("bo"))
    _ = worlds.secretly_either(
      owner: admin,
      outsiders: [bo, anonymous()],
      () => admin.post_call(Server.people.invite("Ann", "ann@example.com", :driver)),
      () => admin.post_call(Server.people.invite("Ann", "amy@example.com", :driver)),
    )
    order_and_change(bo, "bo")
  })
}

test "a driver can't tell what another has ordered, or when they'll arrive" with scenarios {
  set_time_limit(5m)
  two_worlds.run(play_with_menu, worlds => {
    (ann, (bo, _)) = (joined("ann"), invited("bo"))  // Accepting shows it how to set a password.
    (stew, fries) = (item_named(ann, "Beef stew"), item_named(ann, "Fries"))
    _ = worlds.secretly_either(
      owner: ann,
      outsiders: [bo, anonymous()],
      () => ann.post_call(Server.orders.place(between("12:00", "14:00"), [stew], "Blue rig")),
      () => ann.post_call(Server.orders.place(between("10:00", "10:05"), [fries], "Gray rig")),
    )
    order_and_change(bo, "bo")
  })
}

// Two orders of chili and one of fries take as long as a stew and two of eggs.
test "a driver can tell how much room the stove has, but not what fills it" with scenarios {
  set_time_limit(5m)
  two_worlds.run(play_with_menu, worlds => {
    limit_stove(signed_in("admin"), 1)
    (ann, (bo, _), window) = (joined("ann"), invited("bo"), between("12:00", "12:00"))
    first = ["Three-bean chili", "Three-bean chili", "Fries"].map(it => item_named(ann, it))
    second = ["Beef stew", "Eggs and toast", "Eggs and toast"].map(it => item_named(ann, it))
    _ = worlds.secretly_either(
      owner: ann,
      outsiders: [bo, anonymous()],
      () => ann.post_call(Server.orders.place(window, first, "")),
      () => ann.post_call(Server.orders.place(window, second, "")),
    )
    expect bo.send(Server.room.on_stove()).others.map(it => (stove.start_of(it.from), it.dishes))
      == [(at("11:04"), 1), (at("12:00"), 0)]
    order_and_change(bo, "bo")
  })
}

// This sends generated requests as each kind of person, moves the clock and restarts the server.
test "no request breaks a rule or panics" (seed: request_search.Seed) with scenarios {
  set_time_limit(20m)
  request_search.run(play_with_limit, seed, set_up_with_hand_over, except: [
    needs_mailed_code,
    "POST /_calls/account/change_password",
    "POST /_calls/kitchen/cancel",
    "POST /_calls/menu/add_samples",
    "POST /_calls/menu/remove",
    "POST /_calls/menu/update",
    "POST /_calls/people/set_role",
    "POST /_calls/people/withdraw",
  ])
}

// This begins with an empty menu, which the sample dishes need. Both searches call every route, and
// each lists in `except` those that it leaves the other to get saved.
test "no request to a new diner breaks a rule or panics" (seed: request_search.Seed)
    with scenarios {
  set_time_limit(20m)
  request_search.run(
    play,
    seed,
    set_up_office,
    except: [
      needs_mailed_code,
      "POST /_calls/arrivals/revise",
      "POST /_calls/kitchen/hand_over",
      "POST /_calls/kitchen/hand_over_stop",
      "POST /_calls/kitchen/start",
      "POST /_calls/orders/cancel",
      "POST /_calls/orders/swap",
    ],
    requests: 200,
  )
}

// A search can't read mail, so accounts_model.tests generates the calls of this one.
const needs_mailed_code = "POST /_calls/reset/set_password"

// This leaves the menu empty again, with an order open for a dish that has been removed.
fn set_up_office(name: Str) -> Customer {
  (admin, (user, user_id)) = (signed_in("admin"), invited(name))
  admin.send(Server.people.set_role(user_id, :cook))
  admin.send(Server.people.set_role(user_id, :driver))
  admin.send(Server.people.invite("guest-{name}", "guest-{name}@example.com", :driver))
  admin.send(Server.people.withdraw(id_of(admin, "guest-{name}")))

  special = Dish { ..samples.stew, name: "{name}'s stew" }
  admin.send(Server.menu.add(special))
  id = item_named(admin, special.name).id
  _ = admin.send(Server.menu.update(id, Edit.of(special, Dish { ..special, price: 9.00 })))
  for _ in 0..2 {
    _ = order_dish(user, special.name, between("10:00", "11:00"))
  }

  admin.send(Server.kitchen.cancel(Seen.of(first_ticket(admin)), "No stew"))
  admin.send(Server.menu.set_sold_out(id, true))
  admin.send(Server.menu.remove(Seen.of(item_named(admin, special.name))))
  Customer { people: [admin, user] }
}

fn play_with_menu(scene: fn()) {
  play(() => {
    signed_in("admin").send(Server.menu.add_samples())
    scene()
  })
}

// The set-up leaves open orders that only just fit, so a few more requests fill the stove.
fn play_with_limit(scene: fn()) {
  play_with_menu(() => {
    // The second call changes nothing, so the search can copy it.
    for _ in 0..2 { limit_stove(signed_in("admin"), 4) }
    scene()
  })
}

// List what a lower role may use after `except`, so that a route that's added later is refused too.
const only_for_admins = """
  /_calls/people/* except /_calls/people/list /_calls/people/invite /_calls/people/withdraw
  /_calls/people/waiting_orders /_calls/people/set_disabled
  """

// This is called for each of two users, on one server. If the test can't make an export work, it
// prints a line to add here, and a release waits for that.
fn set_up_users(name: Str) -> Customer {
  (user, signed_out, admin) = (joined(name), joined("old-{name}"), signed_in("admin"))
  expect signed_out.post("/_calls/sign_out", "").status() == 204
  ((clerk, _), (leaver, leaver_id)) =
    (invited("clerk-{name}", :cook), invited("left-{name}", :cook))
  end_orders_each_way(user, admin)
  order_and_change(user, name)
  start_a_stop(user, admin)

  // This changes nothing, but gives the test a call to copy that has `expected_orders`.
  admin.send(Server.people.set_disabled(leaver_id, false, 0))
  Customer {
    people: [user],
    staff: [copy admin, copy clerk],  // They may see every user's data.
    staff_only: [
      "/_calls/people/*",
      "/_calls/kitchen/*",
      "/_calls/menu/* except /_calls/menu/list",
      "/_calls/diner/* except /_calls/diner/details /_calls/diner/clock /_calls/diner/is_taking_orders",
    ],
    refused: [(signed_out, "/_calls/account/my_name"), (clerk, only_for_admins)],
    leavers: [(leaver, admin.new_call(Server.people.set_disabled(leaver_id, true)))],
  }
}

// The tests copy these calls, whose arguments they couldn't make up.
fn order_and_change(driver: TestClient, name: Str) {
  stew = order_dish(driver, "Beef stew", between("10:00", "10:05"), "{name}'s truck")
  driver.send(Server.orders.swap(stew.id, item_named(driver, "Three-bean chili")))
  driver.send(moving(driver, stew.meal.window, stew.meal.window))
}

fn end_orders_each_way(driver: TestClient, cook: TestClient) {
  window = between("10:00", "11:00")
  stew = order_dish(driver, "Beef stew", window)
  driver.send(Server.arrivals.set_arrived(stew.id, true))
  cook.send(Server.kitchen.start(stew.id, Seen.of(stew.meal.dish), may_overfill: false))
  cook.send(Server.kitchen.hand_over(stew.id))
  driver.send(Server.orders.cancel(Seen.of(order_dish(driver, "Beef stew", window))))
  cook.send(Server.kitchen.cancel(Seen.of(order_dish(driver, "Beef stew", window)), "No stew"))

  // A cancellation can only be replayed on an open order that looks the same.
  _ = order_dish(driver, "Beef stew", window)
}

// This stop is left for the tests to hand over.
fn start_a_stop(driver: TestClient, cook: TestClient) {
  for _ in 0..2 {
    cook.send(starting(order_dish(driver, "Fries", between("09:08", "09:10"))))
  }
}

// A search can't make up a stop's list, so this gives it one to copy. That's left out of the test
// that keeps users apart, which would then find no id that works for the cook who leaves.
fn set_up_with_hand_over(name: Str) -> Customer {
  customer = set_up_users(name)
  (driver, cook) = (customer.people[0], customer.staff[0])
  for listed in cook.send(Server.kitchen.whole_stops()) {
    if listed.driver == name and listed.orders[0].dish.name == "Fries" {
      cook.send(handing_over(listed))
    }
  }

  start_a_stop(driver, cook)
  customer
}
