// Booking the stove, through the server's routes. A scene starts at 9:00.
import calls { Seen }
import tasks
import server/scenarios { TestClient, kill, start }
import ../share/samples { at, between }
import ./arrivals
import ./main { play, wait_until }
import ./orders
import ./scenes/actions {
  cook_with_limit, cook_with_menu, item_named, limit_stove, moving, order_dish, starting, starts,
}
import ./scenes/users { joined }

fn no_room(name: Str) -> Text { "“{name}” doesn't fit on the stove for that window." }

test "a third stew is booked earlier, and stays so after a restart" with scenarios {
  play(() => {
    cook = cook_with_limit(2)
    for name in ["ann", "bob", "cy"] {
      _ = order_dish(joined(name), "Beef stew", between("11:00", "12:00"))
    }

    expect starts(cook) == [at("10:20"), at("10:20"), at("09:40")]
    kill()
    start([])
    expect starts(cook) == [at("10:20"), at("10:20"), at("09:40")]
  })
}

test "a dish is refused unless an earlier start has room and keeps" with scenarios {
  play(() => {
    (cook, bob, window) = (cook_with_limit(1), joined("bob"), between("10:00", "10:10"))
    _ = order_dish(joined("ann"), "Fries", window)
    for name in ["Fries", "Eggs and toast"] {
      expect order_dish(bob, name, window) fails e and e.message == no_room(name)
    }

    _ = order_dish(bob, "Cheeseburger", window)
    expect starts(cook) == [at("09:54"), at("09:42")]
  })
}

test "of two drivers who order at once for a place that was freed, just one is taken"
    with scenarios {
  play(() => {
    (cook, ann, window) = (cook_with_limit(1), joined("ann"), between("10:00", "10:10"))
    drivers = [joined("bob"), joined("cy")]
    ann.send(Server.orders.cancel(Seen.of(order_dish(ann, "Fries", window))))
    placing = Server.orders.place(window, [item_named(ann, "Fries")], "")
    replies = simulate(only: [], () => tasks.map_index(2, i => drivers[i].post_call(placing)))
    expect replies.count(reply => reply.status() == 200) == 1
    expect replies.count(reply => reply.contains(no_room("Fries"))) == 1
    expect starts(cook) == [at("09:54")]
  })
}

test "dishes are booked with the shortest keeping first, and all are placed or none"
    with scenarios {
  play(() => {
    (cook, ann, window) = (cook_with_limit(1), joined("ann"), between("10:00", "10:10"))
    [eggs, burger, fries] = ["Eggs and toast", "Cheeseburger", "Fries"].map(
      it => item_named(ann, it)
    ) else panic("there are three")
    expect ann.send(Server.orders.place(window, [fries, eggs], "")) fails e
      and e.message == no_room("Eggs and toast")
    expect starts(cook).is_empty()
    ann.send(Server.orders.place(window, [burger, fries], ""))
    expect starts(cook) == [at("09:42"), at("09:54")]
  })
}

test "a swap needs room, but may use the dish's own place" with scenarios {
  play(() => {
    (cook, ann) = (cook_with_limit(1), joined("ann"))
    _ = order_dish(joined("bob"), "Three-bean chili", between("10:00", "11:00"))
    pie = order_dish(ann, "Chicken pot pie", between("10:35", "11:35"))
    expect ann.send(Server.orders.swap(pie.id, item_named(ann, "Beef stew"))) fails e
      and e.message == no_room("Beef stew")
    expect ann.send(Server.orders.open()) == [pie] and starts(cook) == [at("09:35"), at("10:00")]
    ann.send(Server.orders.swap(pie.id, item_named(ann, "Three-bean chili")))
    expect starts(cook) == [at("09:35"), at("10:10")]
  })
}

test "a dish that's overdue counts as starting in this minute" with scenarios {
  play(() => {
    (cook, bob) = (cook_with_limit(1), joined("bob"))
    _ = order_dish(joined("ann"), "Beef stew", between("09:45", "10:30"))
    wait_until("09:30")
    expect order_dish(bob, "Fries", between("10:00", "10:10")) fails e
      and e.message == no_room("Fries")
    _ = order_dish(bob, "Fries", between("10:20", "10:30"))
    expect starts(cook) == [at("09:05"), at("10:14")]
  })
}

test "setting or clearing the limit moves nothing, and only bears on later orders" with scenarios {
  play(() => {
    (cook, ann, window) = (cook_with_menu(), joined("ann"), between("11:00", "12:00"))
    for _ in 0..3 { _ = order_dish(ann, "Beef stew", window) }
    limit_stove(cook, 2)
    _ = order_dish(joined("bob"), "Beef stew", window)
    expect starts(cook) == [at("10:20"), at("10:20"), at("10:20"), at("09:40")]
    limit_stove(cook, none)
    _ = order_dish(ann, "Beef stew", window)
    expect starts(cook) == [at("10:20"), at("10:20"), at("10:20"), at("09:40"), at("10:20")]
  })
}

test "a new window with no room is saved, and its dish gets the first later start" with scenarios {
  play(() => {
    (cook, ann, bob) = (cook_with_limit(1), joined("ann"), joined("bob"))
    hers = order_dish(ann, "Fries", between("10:00", "10:10"))
    his = order_dish(bob, "Fries", between("11:00", "11:10"))
    bob.send(moving(bob, his.meal.window, hers.meal.window))
    expect starts(cook) == [at("09:54"), at("10:00")]
    ann.send(Server.orders.cancel(Seen.of(hers)))
    expect starts(cook) == [at("10:00")]

    // There's no check-in to undo, so this books nothing again.
    cook.send(Server.arrivals.set_arrived(his.id, false))
    expect starts(cook) == [at("10:00")]
  })
}

test "a new window frees the stop's waiting places, but not a started dish's or another stop's"
    with scenarios {
  play(() => {
    (cook, ann, was) = (cook_with_limit(1), joined("ann"), between("09:40", "09:50"))
    _ = order_dish(ann, "Eggs and toast", between("09:50", "09:55"))
    _ = order_dish(ann, "Fries", was)
    cook.send(starting(order_dish(ann, "Three-bean chili", was)))
    _ = order_dish(ann, "Cheeseburger", between("10:10", "10:20"))
    ann.send(moving(ann, was, between("09:20", "09:30")))
    ann.send(moving(ann, between("10:10", "10:20"), between("10:05", "10:15")))
    [eggs, fries, _, burger] = starts(cook) else panic("there are four")
    expect (eggs, fries, burger) == (at("09:42"), at("09:25"), at("09:53"))
  })
}

test "a check-in brings a dish forward as far as there's room, until it's undone" with scenarios {
  is_by_cook = each(true, false)
  play(() => {
    (cook, bob) = (cook_with_limit(1), joined("bob"))
    stew = order_dish(joined("ann"), "Beef stew", between("09:45", "10:30"))
    wait_until("09:05:30")
    cook.send(starting(stew))
    fries = order_dish(bob, "Fries", between("12:00", "12:05"))
    wait_until("09:10")
    person = if is_by_cook { copy cook } else { copy bob }
    person.send(Server.arrivals.set_arrived(fries.id, true))
    expect starts(cook)[1] == at("09:45")
    person.send(Server.arrivals.set_arrived(fries.id, false))
    expect starts(cook)[1] == at("11:54")
  })
}

test "a check-in leaves a dish its start, though the stove is over its limit then" with scenarios {
  play(() => {
    (cook, ann, window) = (cook_with_menu(), joined("ann"), between("10:00", "11:00"))
    _ = order_dish(joined("bob"), "Beef stew", window)
    stew = order_dish(ann, "Beef stew", window)
    limit_stove(cook, 1)
    ann.send(Server.arrivals.set_arrived(stew.id, true))
    expect starts(cook) == [at("09:20"), at("09:20")]
  })
}

test "an order, a new window and a check-in that race never share a place" with scenarios {
  play(() => {
    (cook, ann, bob, cy) = (cook_with_limit(1), joined("ann"), joined("bob"), joined("cy"))
    (soon, later) = (between("09:07", "09:10"), between("12:00", "12:00"))
    placing = Server.orders.place(soon, [item_named(ann, "Fries")], "")
    (_, his) = (order_dish(bob, "Fries", later), order_dish(cy, "Fries", later))
    revising = moving(bob, later, soon)
    statuses = simulate(only: [], () => tasks.map_index(3, i => match i {
      0 => ann.post_call(placing).status()
      1 => bob.post_call(revising).status()
      else => cy.post_call(Server.arrivals.set_arrived(his.id, true)).status()
    }))

    begun = starts(cook).map(it => max(it, at("09:00"))).sorted()
    expect statuses == [if begun.size == 3 { 200 } else { 400 }, 200, 200]
    for i in 1..begun.size { expect begun[i] - begun[i - 1] >= 6m }
  })
}
