// An order that joins a stop whose driver has already pulled in. A scene starts at 9:00.
import calls { Seen }
import test_tabs { BrowserTab, css }
import server/scenarios { TestClient, kill, start, wait }
import ../share/samples { at, between }
import ./arrivals
import ./kitchen
import ./main { play, wait_until }
import ./orders
import ./scenes/actions {
  check_ins, cook_with_limit, cook_with_menu, first_ticket, moving, order_dish, starting,
}
import ./scenes/screens { lane, previews, verdicts }
import ./scenes/users { joined }
import ./tickets { Ticket }

// Ann orders stew for 10:00–10:10, and checks in.
fn pulled_in() -> (TestClient, Ticket) {
  ann = joined("ann")
  stew = order_dish(ann, "Beef stew", between("10:00", "10:10"))
  ann.send(Server.arrivals.set_arrived(stew.id, true))
  (ann, stew)
}

// The first line of each ticket that's waiting, and whether it says that the driver is here.
fn to_start(cook: TestClient) -> (List<Text>, List<Text>) {
  tab = cook.open_tab("/kitchen")
  (lane(tab, "To start"), tab.texts(css(".stage-waiting .whereabouts strong")))
}

const both_here: (List<Text>, List<Text>) =
  (["Start now", "Start now"], ["Here since 9:00 AM", "Here since 9:00 AM"])

test "an order that joins a stop after its check-in is checked in too" with scenarios, test_tabs {
  play(() => {
    (_, ann, window) = (cook_with_menu(), joined("ann"), between("09:15", "09:20"))
    ann.send(Server.arrivals.set_arrived(order_dish(ann, "Eggs and toast", window).id, true))
    wait(2m)
    _ = order_dish(ann, "Fries", window)
    tab = ann.open_tab("/orders")
    expect tab.texts(css(".road-sign")) == ["You've pulled in 9:00 AM $11.25 to pay"]
  })
}

test "an order that joins a stop later has its time, which checking in again doesn't move"
    with scenarios {
  play(() => {
    (cook, ann, window) = (cook_with_menu(), joined("ann"), between("12:00", "12:10"))
    eggs = order_dish(ann, "Eggs and toast", window)
    ann.send(Server.arrivals.set_arrived(eggs.id, true))
    wait(5m)
    fries = order_dish(ann, "Fries", window)
    expect check_ins(ann) == [at("09:00"), at("09:00")]

    cook.send(Server.arrivals.set_arrived(each(eggs.id, fries.id), true))
    expect check_ins(ann) == [at("09:00"), at("09:00")]
  })
}

test "a dish that's ordered after pulling in can be started at once, also after a restart"
    with scenarios, test_tabs {
  play(() => {
    (cook, (ann, stew)) = (cook_with_menu(), pulled_in())
    wait_until("09:05:10")
    fries = order_dish(ann, "Fries", stew.meal.window)
    expect ann.open_tab("/orders").texts(css(".road-sign"))
      == ["You've pulled in 9:00 AM $15.50 to pay"]
    expect to_start(cook) == both_here
    kill()
    start([])
    expect to_start(cook) == both_here
    cook.send(starting(fries))
  })
}

test "on a full stove, it comes forward to the first start with room" with scenarios, test_tabs {
  play(() => {
    (cook, (ann, stew)) = (cook_with_limit(1), pulled_in())
    cook.send(starting(stew))
    wait_until("09:05:10")
    _ = order_dish(ann, "Fries", stew.meal.window)
    expect to_start(cook) == (["Start at 9:40 AM in 35 min"], ["Here since 9:00 AM"])
    expect verdicts(ann.open_tab("/orders"))[1]
      == "The cook knows that you're here. It should be ready at 9:46 AM."
  })
}

test "it's still taken or refused by its window" with scenarios {
  play(() => {
    (_, (ann, stew)) = (cook_with_limit(1), pulled_in())
    _ = order_dish(joined("bo"), "Fries", stew.meal.window)
    expect order_dish(ann, "Fries", stew.meal.window) fails e
      and e.message == "“Fries” doesn't fit on the stove for that window."
    wait_until("09:40")
    expect order_dish(ann, "Three-bean chili", stew.meal.window) fails e
      and e.message == "“Three-bean chili” can't be ready by your earliest arrival."
  })
}

test "an order that's moved to a checked-in stop is checked in, until that stop moves on"
    with scenarios, test_tabs {
  play(() => {
    (cook, (ann, stew)) = (cook_with_menu(), pulled_in())
    chili = order_dish(ann, "Three-bean chili", between("11:00", "12:00"))
    ann.send(Server.arrivals.set_arrived(stew.id, true))
    expect to_start(cook)
      == (["Start now", "Start at 10:35 AM in 1 h 35 min"], ["Here since 9:00 AM"])

    wait_until("09:05:10")
    ann.send(moving(ann, chili.meal.window, stew.meal.window))
    expect to_start(cook) == both_here
    ann.send(moving(ann, stew.meal.window, between("10:30", "10:40")))
    expect to_start(cook) == (["Start at 9:50 AM in 45 min", "Start at 10:05 AM in 1 h"], [])
  })
}

test "a checked-in stop that joins another takes that one's time, whichever came first"
    with scenarios, test_tabs {
  (is_stew_moved, since) = each((false, "Here since 9:00 AM"), (true, "Here since 9:05 AM"))
  play(() => {
    (cook, (ann, stew)) = (cook_with_menu(), pulled_in())
    chili = order_dish(ann, "Three-bean chili", between("11:00", "12:00"))
    wait_until("09:05:10")
    ann.send(Server.arrivals.set_arrived(chili.id, true))
    wait(5m)
    (from, to) = if is_stew_moved { (stew, chili) } else { (chili, stew) }
    ann.send(moving(ann, from.meal.window, to.meal.window))
    expect to_start(cook).1 == [since, since]
  })
}

test "sending a checked-in stop's own window again still ends its check-in" with scenarios {
  play(() => {
    (_, (ann, stew)) = (cook_with_menu(), pulled_in())
    _ = order_dish(ann, "Fries", stew.meal.window)
    ann.send(moving(ann, stew.meal.window, stew.meal.window))
    expect ann.send(Server.orders.open()).map(it => it.meal.has_arrived()) == [false, false]
  })
}

test "the preview of a window that joins a checked-in stop has the starts that are then saved"
    with scenarios, test_tabs {
  has_rival = each(true, false)
  play(() => {
    (cook, (ann, stew), later) = (cook_with_limit(1), pulled_in(), between("12:00", "12:10"))
    cook.send(starting(stew))
    if has_rival {
      _ = order_dish(joined("bo"), "Fries", between("09:52", "10:02"))
    }

    for name in ["Fries", "Cheeseburger"] { _ = order_dish(ann, name, later) }
    tab = ann.open_tab("/orders")
    tab.click(css(".stop:last-of-type button", text: "Change window"))
    tab.type("Earliest", "10:00")

    // Bo's fries are on from 9:46, which leaves just enough time for hers after the stew. Without
    // them, her cheeseburger is booked for 9:42, and holds that place while her fries take their
    // turn.
    ready: List<Text> = if has_rival { ["9:46", "10:04"] } else { ["10:00", "9:52"] }
    expected =
      ready.map(time => "The cook knows that you're here. It should be ready at {time} AM.")
    expect previews(tab) == expected
    tab.click("Tell the cook")
    expect verdicts(tab)[1..] == expected
  })
}

test "a canceled order's check-in isn't joined, and can't be made again" with scenarios, test_tabs {
  play(() => {
    (cook, (ann, stew)) = (cook_with_menu(), pulled_in())
    ann.send(Server.orders.cancel(Seen.of(first_ticket(cook))))
    fries = order_dish(ann, "Fries", stew.meal.window)
    expect to_start(cook) == (["Start at 9:54 AM in 54 min"], [])

    for call in [
      starting(stew),
      Server.kitchen.hand_over(stew.id),
      Server.arrivals.set_arrived(stew.id, true),
    ] {
      expect cook.send(call) fails e and e.message == "That order has been canceled."
    }

    expect ann.send(Server.orders.open()) == [fries] and not fries.meal.has_arrived()
  })
}
