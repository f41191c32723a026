// The cook's board, through the page.
import test_tabs { BrowserTab, css }
import server/scenarios { becomes_true, wait }
import ../share/samples { at, between }
import ../share/timing { ArrivalWindow }
import ./arrivals
import ./diner
import ./kitchen
import ./main { play, wait_until }
import ./menu
import ./orders
import ./scenes/actions { cook_with_menu, item_named, moving, order_dish, starting }
import ./scenes/screens { lane }
import ./scenes/users { joined, signed_in }

test "a ticket counts down to its start, cooks, keeps, and is handed over"
    with scenarios, test_tabs {
  play(() => {
    (cook, ann) = (cook_with_menu(), joined("ann"))
    _ = order_dish(ann, "Beef stew", between("10:00", "11:00"))
    _ = order_dish(ann, "Fries", between("09:10", "09:18"), "No salt")
    tab = cook.open_tab("/kitchen")
    expect lane(tab, "To start") == ["Start at 9:04 AM in 4 min", "Start at 9:20 AM in 20 min"]
    expect tab.is_visible("“No salt”") and tab.is_visible("ann · $4.00")
    expect tab.is_visible("It won't keep if it's started before 9:02 AM.")
    expect not tab.is_visible("Start Fries for ann")

    wait(250s)
    expect tab.title() == "(1) Kitchen"
      and tab.is_visible("It's 9:04 AM, with 1 dish due to start.")
    tab.click("Start Fries for ann")
    expect lane(tab, "On the stove") == ["Ready at 9:10 AM in 6 min"]
    wait(7m)
    expect lane(tab, "Ready") == ["Good until 9:20 AM 9 min left"]
    tab.click("Hand over Fries for ann")
    expect tab.texts(css(".ticket .dish-name")) == ["Beef stew"]
  })
}

test "the cook sees a new window as it's given, and what it means" with scenarios, test_tabs {
  play(() => {
    (cook, ann, was) = (cook_with_menu(), joined("ann"), between("10:00", "10:10"))
    cook.send(starting(order_dish(ann, "Beef stew", was)))
    _ = order_dish(ann, "Fries", was)
    tab = cook.open_tab("/kitchen")

    ann.send(moving(ann, was, between("12:00", "13:00")))
    expect becomes_true(5s, () => lane(tab, "To start") == ["Start at 12:44 PM in 3 h 44 min"])
    expect lane(tab, "On the stove") == ["Ready at 9:40 AM in 40 min"]
    expect tab.texts(css(".whereabouts"))[0]
      == "12:00 PM – 1:00 PM Changed from 10:00 AM – 10:10 AM"
    expect tab.texts(css(".trouble"))
      == ["The driver may arrive before it's ready.", "It won't keep until the latest arrival."]
  })
}

test "a cook is stopped once if the dish was swapped under them" with scenarios, test_tabs {
  play(() => {
    (cook, ann) = (cook_with_menu(), joined("ann"))
    stew = order_dish(ann, "Beef stew", between("10:00", "11:00"))
    tab = cook.open_tab("/kitchen")
    tab.set_network(:late_request(2s))
    tab.click("Start Beef stew for ann")
    ann.send(Server.orders.swap(stew.id, item_named(ann, "Three-bean chili")))
    wait(5s)
    expect tab.has_text(css("body"), "The driver has just swapped to another dish.")
    tab.click("Start Three-bean chili for ann")
    expect lane(tab, "On the stove") == ["Ready at 9:25 AM in 25 min"]
  })
}

test "a cook checks in an early driver, and is asked before serving old food"
    with scenarios, test_tabs {
  play(() => {
    cook = cook_with_menu()
    _ = order_dish(joined("ann"), "Fries", between("12:00", "12:10"))
    tab = cook.open_tab("/kitchen")
    tab.click("More on Fries for ann")
    tab.click("The driver is here")
    expect lane(tab, "To start") == ["Start now"] and tab.is_visible("Here since 9:00 AM")

    tab.click("Start Fries for ann")
    wait(18m + 10s)
    expect lane(tab, "Ready") == ["Past its best 2 min ago"]
    tab.click("Hand over Fries for ann")
    expect tab.is_visible("It has waited longer than it keeps.")
  })
}

test "a cook cancels for a driver who never came, and pauses orders" with scenarios, test_tabs {
  play(() => {
    (cook, ann) = (cook_with_menu(), joined("ann"))
    _ = order_dish(ann, "Fries", between("09:10", "09:15"))
    wait(30m)
    tab = cook.open_tab("/kitchen")
    expect lane(tab, "To start") == ["Start at 9:04 AM 26 min ago"]
    expect tab.is_visible("The driver is overdue.")
    tab.click("More on Fries for ann")
    tab.click("Cancel the order…")
    tab.type("Tell the driver why", "We missed you.")
    tab.click("Cancel it")
    expect tab.is_visible("No orders are waiting.")

    tab.click("Taking orders")
    phone = ann.open_tab("/order")
    phone.click("Beef stew")
    expect phone.is_visible("The kitchen has paused new orders.")
      and phone.is_disabled("Place order")
  })
}

test "each person lands on the screen that they need" with scenarios, test_tabs {
  play(() => {
    (cook, ann) = (cook_with_menu(), joined("ann"))
    expect cook.open_tab("/").address() == "/kitchen" and ann.open_tab("/").address() == "/order"
    _ = order_dish(ann, "Fries", between("10:00", "10:10"))
    expect ann.open_tab("/").address() == "/orders"
    expect ann.open_tab("/kitchen").count(css(".ticket")) == 0
  })
}

test "links lead each person to all the screens that are for them, and no other"
    with scenarios, test_tabs {
  for_drivers: List<Text> = ["account", "order", "orders"]
  for_cooks: List<Text> = for_drivers + ["diner", "history", "kitchen", "menu", "people"]
  play(() => {
    for (person, theirs) in [
      (joined("ann"), copy for_drivers),
      (cook_with_menu(), copy for_cooks),
    ] {
      tab = person.open_tab("/")
      var found = List<Text>(), visited = 0
      loop {
        for screen in for_cooks {
          if tab.count(css("a[href='/{screen}']")) > 0 and not found.has(screen) {
            found.push(screen)
          }
        }

        tab.visit("/{found.get(visited) else break}")
        visited += 1
      }

      expect found.sorted() == theirs.sorted()
    }
  })
}

test "the outlook draws the orders of the next four hours to scale" with scenarios, test_tabs {
  play(() => {
    (cook, ann) = (cook_with_menu(), joined("ann"))
    _ = order_dish(ann, "Cheeseburger", between("10:00", "10:24"))
    _ = order_dish(ann, "Beef stew", between("18:00", "19:00"))
    wait(6m)
    tab = cook.open_tab("/kitchen")
    expect tab.texts(css(".hours span")) == ["9:00 AM", "10:00 AM", "11:00 AM", "12:00 PM"]
    expect tab.texts(css(".who")) == ["Cheeseburger for ann"]
    expect tab.attribute(css(".track .bar-cooking"), "style") == "left: 20%; width: 5%;"
    expect tab.attribute(css(".track .bar-good"), "style") == "left: 25%; width: 12.5%;"
    expect tab.attribute(css(".track .bar-window"), "style") == "left: 25%; width: 10%;"
    expect tab.attribute(css(".track .now"), "style") == "left: 2.5%;"
  })
}

test "a new diner's board leads the cook to the menu" with scenarios, test_tabs {
  play(() => {
    tab = signed_in("admin").open_tab("/")
    expect tab.is_visible("No orders are waiting.") and tab.is_visible("Go to the menu")
    _ = cook_with_menu()
    expect becomes_true(5s, () => not tab.is_visible("Go to the menu"))
  })
}

test "the stove goes by what's done first, and ready food by what spoils first"
    with scenarios, test_tabs {
  set_time_limit(120s)
  play(() => {
    (cook, ann) = (cook_with_menu(), joined("ann"))
    for name in ["Beef stew", "Three-bean chili"] {
      cook.send(starting(order_dish(ann, name, between("10:00", "11:00"))))
    }

    tab = cook.open_tab("/kitchen")
    expect lane(tab, "On the stove") == ["Ready at 9:25 AM in 25 min", "Ready at 9:40 AM in 40 min"]
    wait(1h + 10s)
    expect lane(tab, "Ready")
      == ["Good until 11:55 AM 1 h 55 min left", "Good until 12:40 PM 2 h 40 min left"]
  })
}

test "ready food that spoils first comes first, though it was done last" with scenarios, test_tabs {
  play(() => {
    (cook, ann) = (cook_with_menu(), joined("ann"))
    for name in ["Three-bean chili", "Chicken pot pie"] {
      cook.send(starting(order_dish(ann, name, between("10:00", "10:10"))))
    }

    wait(1h)
    expect cook.open_tab("/kitchen").texts(css(".ticket .dish-name"))
      == ["Chicken pot pie", "Three-bean chili"]
  })
}

test "a dish can be started in its first safe minute, and is then no longer due"
    with scenarios, test_tabs {
  play(() => {
    cook = cook_with_menu()
    _ = order_dish(joined("ann"), "Fries", between("09:08", "09:18"))
    tab = cook.open_tab("/kitchen")
    wait_until("09:01:50")
    expect not tab.is_visible("Start Fries for ann")
    wait_until("09:02:10")
    expect tab.title() == "(1) Kitchen"
    tab.click("Start Fries for ann")
    expect tab.title() == "Kitchen" and tab.count(css(".trouble")) == 0
  })
}

test "a dish that's still cooking is only handed over if the cook insists"
    with scenarios, test_tabs {
  play(() => {
    cook = cook_with_menu()
    cook.send(starting(order_dish(joined("ann"), "Beef stew", between("10:00", "11:00"))))
    tab = cook.open_tab("/kitchen")
    tab.click("Hand over Beef stew for ann")
    expect tab.is_visible("It isn't due to be ready yet.")
    tab.click("Cancel")
    wait(2s)
    expect cook.send(Server.kitchen.board()).size == 1

    tab.click("Hand over Beef stew for ann")
    tab.click("Hand it over")
    expect cook.send(Server.kitchen.board()).is_empty()
  })
}

test "a driver who is here isn't overdue, until the cook undoes the check-in"
    with scenarios, test_tabs {
  play(() => {
    (cook, ann) = (cook_with_menu(), joined("ann"))
    fries = order_dish(ann, "Fries", between("09:10", "09:15"))
    ann.send(Server.arrivals.set_arrived(fries.id, true))
    wait(30m)
    tab = cook.open_tab("/kitchen")
    expect tab.count(css(".trouble")) == 0
    tab.click("More on Fries for ann")
    tab.click("The driver isn't here")
    expect tab.texts(css(".trouble")) == ["The driver is overdue."]
  })
}

test "a cook ends a pause" with scenarios, test_tabs {
  play(() => {
    cook = cook_with_menu()
    cook.send(Server.diner.set_taking_orders(false))
    cook.open_tab("/kitchen").click("Taking orders")
    expect cook.send(Server.diner.is_taking_orders())
  })
}

test "the board says when everything has sold out, until a dish is back on sale"
    with scenarios, test_tabs {
  play(() => {
    cook = cook_with_menu()
    for item in cook.send(Server.menu.list()) { cook.send(Server.menu.set_sold_out(item.id, true)) }
    tab = cook.open_tab("/kitchen")
    tab.click("Go to the menu")
    tab.click("Fries is sold out")
    tab.click("Kitchen")
    expect tab.is_visible("No orders are waiting.") and not tab.is_visible("Go to the menu")
  })
}

test "the title counts what's due while the board is behind another tab" with scenarios, test_tabs {
  play(() => {
    (cook, ann) = (cook_with_menu(), joined("ann"))
    tab = cook.open_tab("/kitchen")
    tab.hide()
    fries = order_dish(ann, "Fries", between("09:10", "09:18"))
    wait_until("09:03:59")
    expect tab.title() == "Kitchen"
    wait_until("09:04:20")
    expect tab.title() == "(1) Kitchen"

    cook.send(starting(fries))
    expect becomes_true(20s, () => tab.title() == "Kitchen")
  })
}

test "a window that begins today doesn't read as one for tomorrow" with scenarios, test_tabs {
  play(() => {
    (cook, ann) = (cook_with_menu(), joined("ann"))
    was = ArrivalWindow { earliest: at("10:00") + 24h, latest: at("11:00") + 24h }
    _ = order_dish(ann, "Beef stew", was)
    ann.send(moving(ann, was, ArrivalWindow { ..was, earliest: at("10:00") }))
    expect cook.open_tab("/kitchen").texts(css(".whereabouts"))
      == ["10:00 AM today – 11:00 AM tomorrow Changed from 10:00 AM – 11:00 AM tomorrow"]
  })
}

test "a ticket says when a driver who checked in hours early was expected"
    with scenarios, test_tabs {
  (earliest, latest, whereabouts) = each(
    ("20:00", "20:05", "Here since 9:00 AM Was expected 8:00 PM – 8:05 PM"),
    ("09:15", "09:20", "Here since 9:00 AM"),
  )
  play(() => {
    (cook, ann) = (cook_with_menu(), joined("ann"))
    fries = order_dish(ann, "Fries", between(earliest, latest))
    ann.send(Server.arrivals.set_arrived(fries.id, true))
    tab = cook.open_tab("/kitchen")
    expect lane(tab, "To start") == ["Start now"]
    expect tab.texts(css(".whereabouts")) == [whereabouts]
  })
}

test "the window shows for just the check-ins over 15 minutes early, through every stage of a dish"
    with scenarios, test_tabs {
  (minutes_early, expected) = each(
    (-30, ""),
    (0, ""),
    (15, ""),
    (16, " Was expected 10:16 AM – 10:21 AM"),
    (24 * 60, " Was expected 10:00 AM – 10:05 AM tomorrow"),
  )
  is_by_cook = each(true, false)
  play(() => {
    (cook, ann, earliest) = (cook_with_menu(), joined("ann"), at("10:00") + 1m * minutes_early)
    fries = order_dish(ann, "Fries", ArrivalWindow { earliest, latest: earliest + 5m })
    wait_until("10:00:30")
    (if is_by_cook { copy cook } else { copy ann }).send(
      Server.arrivals.set_arrived(fries.id, true)
    )

    for stage in ["waiting", "cooking", "ready", "past_its_best"] {
      tab = cook.open_tab("/kitchen")
      expect tab.texts(css(".stage-{stage} .whereabouts")) == ["Here since 10:00 AM{expected}"]
      tab.close()
      if stage == "waiting" { cook.send(starting(fries)) } else { wait(9m) }
    }
  })
}
