import calls { Seen }
import tasks
import server/scenarios { TestClient, wait }
import ../share/samples { at, between }
import ./kitchen
import ./main { play }
import ./orders
import ./scenes/actions {
  check_ins, cook_with_menu, first_ticket, item_named, moving, oldest_first, order_dish, starting,
}
import ./scenes/users { joined }

test "a new window moves the start of each dish at that stop, and no other" with scenarios {
  play(() => {
    (cook, ann, bo, was) =
      (cook_with_menu(), joined("ann"), joined("bo"), between("10:00", "10:10"))
    for name in ["Beef stew", "Fries"] { _ = order_dish(ann, name, was) }
    _ = order_dish(ann, "Fries", between("19:00", "19:10"))
    _ = order_dish(bo, "Fries", was)

    ann.send(moving(ann, was, between("11:00", "12:00")))
    starts = cook.send(Server.kitchen.board()).map(ticket => ticket.meal.start_time())
    expect starts == [at("09:54"), at("10:20"), at("11:44"), at("18:54")]
  })
}

test "once a dish is started, a new window changes neither it nor its finish" with scenarios {
  play(() => {
    (cook, ann, later) = (cook_with_menu(), joined("ann"), between("14:00", "14:05"))
    stew = order_dish(ann, "Beef stew", between("10:00", "11:00"))
    cook.send(starting(stew))
    started = first_ticket(cook).meal
    wait(5m)

    ann.send(moving(ann, stew.meal.window, later))
    refusal = "The cook has started that dish, so it can't be swapped or canceled."
    expect ann.send(Server.orders.swap(stew.id, item_named(ann, "Fries"))) fails e
      and e.message == refusal
    expect ann.send(Server.orders.cancel(Seen.of(stew))) fails e and e.message == refusal

    revised = first_ticket(cook).meal
    expect revised.window == later and revised.dish == started.dish
    expect revised.ready_at == started.ready_at
  })
}

test "of a swap and a start that race, just one happens" with scenarios {
  play(() => {
    (cook, ann) = (cook_with_menu(), joined("ann"))
    stew = order_dish(ann, "Beef stew", between("10:00", "11:00"))
    swapping = Server.orders.swap(stew.id, item_named(ann, "Three-bean chili"))
    simulate(only: [], () => {
      replies = tasks.map_index(2, i => if i == 0 {
        cook.post_call(starting(stew))
      } else {
        ann.post_call(swapping)
      })

      expect replies.count(reply => reply.status() == 200) == 1
    })

    meal = first_ticket(cook).meal
    expect meal.is_started() == (meal.dish.name == "Beef stew")
  })
}

test "a swap has to suit the window, and stops a cook who hasn't seen it" with scenarios {
  play(() => {
    (cook, ann) = (cook_with_menu(), joined("ann"))
    stew = order_dish(ann, "Beef stew", between("10:00", "11:00"))
    expect ann.send(Server.orders.swap(stew.id, item_named(ann, "Fries"))) fails e
      and e.message == "“Fries” won't keep until your latest arrival."
    ann.send(Server.orders.swap(stew.id, item_named(ann, "Three-bean chili")))
    expect cook.send(starting(stew)) fails e
      and e.message == "The driver has just swapped to another dish."
    expect cook.send(Server.kitchen.cancel(Seen.of(stew), "No stew")) fails e
      and e.code == "changed_elsewhere"
  })
}

test "a window can't be moved into the past, or from a screen that's behind" with scenarios {
  play(() => {
    (_, ann, was) = (cook_with_menu(), joined("ann"), between("10:00", "11:00"))
    _ = order_dish(ann, "Beef stew", was)
    expect ann.send(moving(ann, was, between("08:00", "08:59"))) fails e
      and e.message == "That window has already passed."
    endless = ArrivalWindow { earliest: Moment.epoch(), latest: at("11:00") }
    expect ann.send(moving(ann, was, endless)) fails e
      and e.message == "Your window can't be longer than 48 hours."
    ann.send(moving(ann, was, between("08:55", "09:30")))
    expect ann.send(moving(ann, was, between("12:00", "13:00"))) fails e
      and e.message == "Your orders have changed. Look at them again first."
  })
}

test "a driver who pulls in early can be cooked for, until they give a new window" with scenarios {
  play(() => {
    (cook, ann, window) = (cook_with_menu(), joined("ann"), between("12:00", "12:10"))
    (eggs, fries) = (order_dish(ann, "Eggs and toast", window), order_dish(ann, "Fries", window))
    cook.send(Server.arrivals.set_arrived(eggs.id, true))
    cook.send(starting(fries))
    ann.send(moving(ann, window, between("13:00", "13:10")))
    expect cook.send(starting(eggs)) fails e and e.message.starts_with("It's too soon.")
  })
}

test "nobody else can revise, swap or withdraw a driver's order" with scenarios {
  play(() => {
    (cook, bo) = (cook_with_menu(), joined("bo"))
    stew = order_dish(joined("ann"), "Beef stew", between("10:00", "10:05"))
    for (other, kind) in [
      (copy bo, calls.CallErrorKind.not_found),
      (copy cook, calls.CallErrorKind.forbidden),
    ] {
      expect other.send(Server.orders.swap(stew.id, item_named(bo, "Fries"))) fails e
        and e.kind == kind
      expect other.send(Server.orders.cancel(Seen.of(stew))) fails e and e.kind == kind
      revising = Server.arrivals.revise(stew.meal.window, between("12:00", "13:00"), [stew.id])
      expect other.send(revising) fails e and e.kind is :invalid
    }

    expect bo.send(Server.arrivals.set_arrived(stew.id, true)) fails e and e.kind is :not_found
    expect first_ticket(cook) == stew
  })
}

test "a check-in records when it was made, for that stop alone, until it's undone" with scenarios {
  play(() => {
    (cook, ann, bo) = (cook_with_menu(), joined("ann"), joined("bo"))
    window = between("12:00", "12:10")
    (eggs, fries) = (order_dish(ann, "Eggs and toast", window), order_dish(ann, "Fries", window))
    _ = order_dish(ann, "Beef stew", between("12:00", "13:00"))
    _ = order_dish(bo, "Fries", window)

    wait(2m)
    ann.send(Server.arrivals.set_arrived(eggs.id, true))
    wait(3m)
    cook.send(Server.arrivals.set_arrived(fries.id, true))
    expect check_ins(ann) == [at("09:02"), at("09:02"), none] and check_ins(bo) == [none]

    cook.send(Server.arrivals.set_arrived(fries.id, false))
    expect check_ins(ann) == [none, none, none]
    ann.send(Server.arrivals.set_arrived(eggs.id, true))
    expect check_ins(ann) == [at("09:05"), at("09:05"), none]
  })
}

test "a check-in, a new window and a start that race leave the stop in one piece" with scenarios {
  play(() => {
    (cook, ann) = (cook_with_menu(), joined("ann"))
    (was, later) = (between("12:00", "12:10"), between("13:00", "13:10"))
    (eggs, fries) = (order_dish(ann, "Eggs and toast", was), order_dish(ann, "Fries", was))
    revising = moving(ann, was, later)
    statuses = simulate(only: [], () => tasks.map_index(3, i => match i {
      0 => cook.post_call(Server.arrivals.set_arrived(eggs.id, true)).status()
      1 => ann.post_call(revising).status()
      else => cook.post_call(starting(fries)).status()
    }))

    meals = ann.send(Server.orders.open()).map(ticket => ticket.meal)
    expect meals.all(meal => meal.window == later) and meals[0].arrived_at == meals[1].arrived_at
    expect statuses == [200, 200, if meals[1].is_started() { 200 } else { 400 }]
  })
}
