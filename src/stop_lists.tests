// Listing a whole stop and handing it over, through the server's routes.
import calls { Seen }
import tasks
import server/scenarios { Reply, TestClient, anonymous, as_user, checkpoint, kill, start }
import ../share/samples { at, between }
import ./kitchen
import ./main { play, wait_until }
import ./orders
import ./scenes/actions {
  cook_with_menu, first_stop, handing_over, item_named, order_dish, starting,
}
import ./scenes/suppers { Supper, cooked_supper, has_changed, order_supper }
import ./scenes/users { joined, signed_in }

test "a stop is one driver's orders for exactly one window, in the order that they were placed"
    with scenarios {
  play(() => {
    (cook, ann, other, window) =
      (cook_with_menu(), joined("Ann"), joined("other", name: "Ann"), between("10:00", "10:10"))
    expect cook.send(Server.kitchen.whole_stops()).is_empty()
    for name in ["Fries", "Beef stew", "Fries"] { _ = order_dish(ann, name, window) }
    for name in ["Eggs and toast", "Cheeseburger"] { _ = order_dish(other, name, window) }
    _ = order_dish(ann, "Cheeseburger", between("10:00", "10:09"))
    _ = order_dish(ann, "Cheeseburger", between("10:01", "10:10"))

    found = cook.send(Server.kitchen.whole_stops()).sorted_by(stop => stop.orders.size)
    expect found.map(stop => "{stop.driver}: {stop.orders.map(it => it.dish.name).join(", ")}")
      == ["Ann: Eggs and toast, Cheeseburger", "Ann: Fries, Beef stew, Fries"]
    expect found.map(stop => stop.total) == [16.75, 19.50]
    expect ann.send(Server.kitchen.whole_stops()) fails e and e.kind is :forbidden
  })
}

test "a stop's dishes are handed over at one moment, and stay so after a restart" with scenarios {
  play(() => {
    supper = cooked_supper()
    wait_until("10:02")
    supper.cook.send(handing_over(first_stop(supper.cook)))
    kill()
    start([])
    endings = supper.cook.send(Server.kitchen.last_week()).filter_map(ticket => ticket.ending)
    expect endings.size == 3 and endings.all(ending => ending == endings[0])
    expect endings[0].outcome is :handed_over and endings[0].at.round_down(1m) == at("10:02")
    expect supper.ann.send(Server.orders.open()).is_empty()
  })
}

test "of two cooks who confirm a list at once, one is taken, and its driver never is"
    with scenarios {
  play(() => {
    supper = cooked_supper()
    (cooks, call) = ([supper.cook, signed_in("admin")], handing_over(first_stop(supper.cook)))
    wait_until("10:02")
    expect supper.ann.send(call) fails e and e.kind is :forbidden
    replies = tasks.map_index(2, i => cooks[i].post_call(call))
    expect replies.count(reply => reply.status() == 200) == 1
    expect replies.count(reply => reply.contains(has_changed)) == 1
    expect supper.cook.send(Server.kitchen.last_week()).size == 3
  })
}

test "an order that's placed as its stop is handed over stays open" with scenarios {
  cooks_delay = each(0ms, 1ms, 50ms)
  play(() => {
    (cook, ann, window) = (cook_with_menu(), joined("Ann"), between("10:00", "10:10"))
    for _ in 0..2 { cook.send(starting(order_dish(ann, "Beef stew", window))) }
    both = [
      handing_over(first_stop(cook)),
      Server.orders.place(window, [item_named(ann, "Fries")], ""),
    ]
    people = [copy cook, copy ann]
    replies = tasks.map_index(2, i => {
      if i == 0 { scenarios.wait(cooks_delay) }
      people[i].post_call(both[i])
    })

    open = ann.send(Server.orders.open()).map(ticket => ticket.meal.dish.name).sorted()
    if replies[0].status() == 200 {
      expect open == ["Fries"]
    } else {
      expect replies[0].contains(has_changed) and open == ["Beef stew", "Beef stew", "Fries"]
    }
  })
}

test "nothing is handed over while one of the stop's dishes hasn't been started" with scenarios {
  play(() => {
    Supper { cook, stew, burger, fries, .. } = order_supper()
    call = handing_over(first_stop(cook))
    wait_until("09:54")
    for ticket in [stew, burger] { cook.send(starting(ticket)) }
    expect cook.send(call) fails e and e.message == "“Fries” hasn't been started yet."
    expect cook.send(Server.kitchen.board()).size == 3

    cook.send(starting(fries))
    cook.send(call)
    expect cook.send(Server.kitchen.board()).is_empty()
  })
}

test "a list that's made up is refused" with scenarios {
  play(() => {
    supper = order_supper()
    other = order_dish(joined("other", name: "Ann"), "Beef stew", between("10:00", "10:10"))
    supper.start_cooking([("09:20:30", other)])
    real = first_stop(supper.cook)
    (stew, rest) = (copy real.orders[0], real.orders[1..])
    for made_up in [
      StopList { ..real, total: 24.00 },
      StopList { ..real, orders: rest, total: 13.50 },
      StopList { ..real, orders: real.orders + [stew], total: 36.50 },
      StopList { ..real, orders: rest + [ListedOrder { ..stew, id: other.id }] },
      StopList {
        ..real,
        orders: [ListedOrder { ..stew, dish: Dish { ..stew.dish, price: 1.50 } }] + rest,
        total: 15.00,
      },
    ] {
      expect supper.cook.send(handing_over(made_up)) fails e and e.message == has_changed
    }

    expect supper.cook.send(handing_over(StopList { ..real, orders: [], total: 0.00 })) fails e
      and e.message == "That list has no dishes."
    unknown = StopList { ..real, orders: [ListedOrder { ..stew, id: "nothing" }] }
    expect supper.cook.send(handing_over(unknown)) fails e and e.kind is :not_found
    expect supper.cook.send(Server.kitchen.board()).size == 4
  })
}

test "all of a stop is handed over or none, even if the server crashes or its disk fails"
    with scenarios {
  play(() => {
    cook = cooked_supper().cook
    (same_call, call) =
      (cook.with_header("idempotency-key", "hand-them-over"), handing_over(first_stop(cook)))
    _ = simulate(() => same_call.post_call(call))
    expect cook.send(Server.kitchen.board()).size is 0 | 3

    same_call.send(call)
    expect cook.send(Server.kitchen.last_week()).size == 3
  })
}
