import tasks
import server/scenarios { TestClient, kill, start, wait }
import ../share/dish { Dish }
import ../share/samples { at, between }
import ./diner
import ./kitchen
import ./main { play }
import ./menu
import ./scenes/actions {
  cook_with_menu, first_ticket, in_an_hour, item_named, order_and_cancel, order_dish, starting,
}
import ./scenes/users { joined }

test "a dish that can't be ready in time, or won't keep, is refused" with scenarios {
  play(() => {
    (_, ann) = (cook_with_menu(), joined("ann"))
    expect order_dish(ann, "Beef stew", between("09:30", "10:00")) fails e
      and e.message == "“Beef stew” can't be ready by your earliest arrival."

    both: List<MenuItem> = [item_named(ann, "Beef stew"), item_named(ann, "Fries")]
    expect ann.send(Server.orders.place(between("10:00", "10:11"), both, "")) fails e
      and e.message == "“Fries” won't keep until your latest arrival."
    expect ann.send(Server.orders.open()).is_empty()

    ann.send(Server.orders.place(between("10:00", "10:10"), both, ""))
    expect ann.send(Server.orders.open()).size == 2
  })
}

test "an order of no dishes is refused" with scenarios {
  play(() => {
    placing = Server.orders.place(between("10:00", "11:00"), [], "")
    expect joined("ann").send(placing) fails e and e.message == "Choose a dish first."
  })
}

test "a window that has passed, or is days away, is refused" with scenarios {
  play(() => {
    (_, ann) = (cook_with_menu(), joined("ann"))
    expect order_dish(ann, "Fries", between("08:00", "08:05")) fails e
      and e.message == "That window has already passed."

    far = ArrivalWindow { earliest: at("09:00") + 48h, latest: at("09:05") + 48h }
    expect order_dish(ann, "Fries", far) fails e
      and e.message == "Your window has to end within 48 hours."
  })
}

test "a dish can't be ordered from a menu that's out of date or made up" with scenarios {
  play(() => {
    (cook, ann, window) = (cook_with_menu(), joined("ann"), between("10:00", "10:05"))
    fries = item_named(ann, "Fries")
    free = MenuItem { ..fries, dish: Dish { ..fries.dish, price: 0.00 } }
    expect ann.send(Server.orders.place(window, [free], "")) fails e
      and e.message == "“Fries” has changed since you chose it."

    placing = Server.orders.place(window, [fries], "")
    cook.send(Server.menu.set_sold_out(fries.id, true))
    expect ann.send(placing) fails e and e.message == "“Fries” has sold out."
    cook.send(Server.menu.remove(calls.Seen.of(item_named(cook, "Fries"))))
    expect ann.send(placing) fails e and e.message == "“Fries” has been taken off the menu."
    cook.send(Server.diner.set_taking_orders(false))
    expect ann.send(placing) fails e and e.message == "The kitchen has paused new orders."
  })
}

test "of ten orders that a driver sends at once, eight are taken" with scenarios {
  play(() => {
    (_, ann) = (cook_with_menu(), joined("ann"))
    placing = Server.orders.place(between("10:00", "10:05"), [item_named(ann, "Fries")], "")
    replies = tasks.map_index(10, _ => ann.post_call(placing))
    expect replies.count(reply => reply.contains("up to 8 dishes")) == 2
    expect ann.send(Server.orders.open()).size == 8
  })
}

test "an order is placed once, even if it's sent again after a restart" with scenarios {
  play(() => {
    (_, ann) = (cook_with_menu(), joined("ann"))
    placing = Server.orders.place(between("10:00", "10:05"), [item_named(ann, "Fries")], "")
    same_call = ann.with_header("idempotency-key", "supper")
    same_call.send(placing)
    kill()
    start([])
    same_call.send(placing)
    expect ann.send(Server.orders.open()).size == 1
  })
}

test "editing, selling out or removing a dish leaves its orders to be cooked as they were"
    with scenarios {
  play(() => {
    (cook, ann) = (cook_with_menu(), joined("ann"))
    placed = order_dish(ann, "Beef stew", between("10:00", "11:00"))
    stew = item_named(cook, "Beef stew")
    edited = Dish { ..stew.dish, price: 20.00, cook_minutes: 5, keep_minutes: 5 }
    _ = cook.send(Server.menu.update(stew.id, calls.Edit.of(stew.dish, edited)))
    cook.send(Server.menu.set_sold_out(stew.id, true))
    cook.send(Server.menu.remove(Seen.of(item_named(cook, "Beef stew"))))
    expect ann.send(Server.orders.open()) == [placed]

    cook.send(starting(placed))
    expect first_ticket(cook).meal.ready_at?.round_down(1m) == at("09:40")
  })
}

test "a driver who has canceled 50 orders in a day can still cancel, but has to wait to order"
    with scenarios {
  play(() => {
    (cook, ann, bo) = (cook_with_menu(), joined("ann"), joined("bo"))
    order_and_cancel(ann, 49)

    // What the kitchen ends doesn't count.
    cook.send(Server.kitchen.cancel(Seen.of(order_dish(ann, "Fries", in_an_hour())), "No fries"))
    kept = order_dish(ann, "Fries", in_an_hour())
    order_and_cancel(ann, 1)

    refusal = "You've canceled too many orders in the last 24 hours. Try again later."
    expect order_dish(ann, "Fries", in_an_hour()) fails e and e.message == refusal
    ann.send(Server.orders.cancel(Seen.of(kept)))
    order_and_cancel(bo, 1)

    wait(24h - 1m)
    expect order_dish(ann, "Fries", in_an_hour()) fails e and e.message == refusal
    wait(2m)
    expect order_dish(ann, "Fries", in_an_hour()).ending is none
  })
}
