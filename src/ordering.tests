// The screen where a driver orders. A scene starts at 9:00, and the window at 10:00 to 11:00.
import calls { Edit, Seen }
import test_tabs { BrowserTab, css }
import server/scenarios { TestClient, becomes_true, wait }
import ../share/dish { Dish }
import ../share/samples { at, between }
import ../share/timing { ArrivalWindow }
import ./main { play, wait_until }
import ./menu
import ./orders
import ./scenes/actions { cook_with_menu, item_named, move_diner, order_dish }
import ./scenes/screens { offered }
import ./scenes/users { joined }

test "a wide window offers stew, and a narrow one adds eggs and fries" with scenarios, test_tabs {
  play(() => {
    (_, tab) = (cook_with_menu(), joined("ann").open_tab("/order"))
    expect tab.texts(css(".marks span"))
      == ["9:00 AM", "10:00 AM", "11:00 AM", "12:00 PM", "1:00 PM"]
    tab.click("3 h")
    expect offered(tab) == ["Beef stew"] and tab.is_visible("1 dish for a window of 3 h")
    expect tab.is_disabled("Fries") and tab.is_visible("Needs a window of 10 min or less")

    tab.type("End of window", "75")
    expect tab.value("Latest") == "10:15" and offered(tab).last() == "Eggs and toast"
    tab.type("Latest", "10:10")
    expect offered(tab).size == 7

    tab.type("Earliest", "09:25")
    expect offered(tab) == ["Cheeseburger", "Eggs and toast", "Fries"]
    expect tab.is_visible("Can't be ready until 9:41 AM")
    tab.click("15 min earlier")
    expect offered(tab) == ["Eggs and toast", "Fries"]
    wait(130s)
    expect offered(tab) == ["Fries"]
  })
}

test "two dishes are ordered once, whatever the network does" with scenarios, test_tabs {
  play(() => {
    (_, ann) = (cook_with_menu(), joined("ann"))
    tab = ann.open_tab("/order")
    expect tab.is_disabled("Place order")
    for target in ["10 min", "15 min later", "Beef stew", "Fries"] { tab.click(target) }
    tab.type("Note for the cook", "No salt")
    expect tab.is_visible("Arriving 10:15 AM – 10:25 AM")
    expect tab.is_visible("Pay $15.50 at the counter.")

    tab.set_network(each(:ok, :lost_request(1), :lost_reply(1)))
    tab.click("Place order")
    wait(45s)
    placed = ann.send(Server.orders.open())
    expect placed.map(ticket => ticket.meal.dish.name) == ["Beef stew", "Fries"]
    expect placed.all(it => it.meal.window == between("10:15", "10:25") and it.note == "No salt")
  })
}

test "a ticked dish that stops suiting, or changes, holds up the order" with scenarios, test_tabs {
  play(() => {
    (cook, tab) = (cook_with_menu(), joined("ann").open_tab("/order"))
    for target in ["10 min", "Beef stew", "Fries", "1 h"] { tab.click(target) }
    expect tab.texts(css(".pick .danger")) == ["Needs a window of 10 min or less"]
    expect tab.is_disabled("Place order")
    tab.click("Remove Fries")
    expect tab.is_enabled("Place order")

    stew = item_named(cook, "Beef stew")
    _ = cook.send(Server.menu.update(stew.id, Edit.of(stew.dish, Dish {
      ..stew.dish,
      price: 20.00,
    })))

    expect becomes_true(5s, () => tab.is_disabled("Place order"))
    expect tab.is_visible("The cook has changed this, so choose it again")
  })
}

test "a ticked dish that sells out, or leaves the menu, holds up the order"
    with scenarios, test_tabs {
  play(() => {
    (cook, tab) = (cook_with_menu(), joined("ann").open_tab("/order"))
    for target in ["Beef stew", "Three-bean chili"] { tab.click(target) }
    cook.send(Server.menu.set_sold_out(item_named(cook, "Beef stew").id, true))
    cook.send(Server.menu.remove(Seen.of(item_named(cook, "Three-bean chili"))))
    wait(5s)
    expect tab.texts(css(".pick .danger")) == ["Sold out", "No longer on the menu"]
    expect tab.is_disabled("Place order")
  })
}

test "a dish can be unticked, even once it doesn't suit" with scenarios, test_tabs {
  play(() => {
    (_, tab) = (cook_with_menu(), joined("ann").open_tab("/order"))
    for target in ["10 min", "Beef stew", "Fries", "1 h", "Fries"] { tab.click(target) }
    tab.click("Place order")
    expect tab.texts(css(".order .dish-name")) == ["Beef stew"]
  })
}

test "a typed time means tomorrow once it's over an hour past" with scenarios, test_tabs {
  play(() => {
    tab = joined("ann").open_tab("/order")
    tab.type("Earliest", "08:00")
    expect tab.is_visible("Arriving 8:00 AM – 9:00 AM")
    tab.type("Earliest", "07:59")
    expect tab.is_visible("Arriving 7:59 AM – 8:59 AM tomorrow")
    tab.type("Latest", "07:59")
    expect tab.is_visible("Arriving 7:59 AM tomorrow")
  })
}

test "a window is typed by the diner's clock, and may cross midnight" with scenarios, test_tabs {
  play(() => {
    (cook, ann) = (cook_with_menu(), joined("ann"))
    move_diner(cook, "America/Chicago")

    tab = ann.open_tab("/order")
    expect tab.is_visible("Times are by the diner's clock, which says 3:00 AM.")
    tab.type("Earliest", "23:30")
    tab.type("Latest", "01:00")
    expect tab.is_visible("Arriving 11:30 PM today – 1:00 AM tomorrow")
    tab.click("Beef stew")
    tab.click("Place order")
    in_utc = ArrivalWindow { earliest: at("05:30") + 24h, latest: at("07:00") + 24h }
    expect ann.send(Server.orders.open())[0].meal.window == in_utc
  })
}

test "a diner that's east of UTC reaches tomorrow first" with scenarios, test_tabs {
  play(() => {
    move_diner(cook_with_menu(), "Asia/Tokyo")
    tab = joined("ann").open_tab("/order")
    expect tab.value("Earliest") == "19:00"
    tab.type("Latest", "00:30")
    expect tab.is_visible("Arriving 7:00 PM today – 12:30 AM tomorrow")
  })
}

test "a dish that's sold out isn't offered" with scenarios, test_tabs {
  play(() => {
    cook = cook_with_menu()
    cook.send(Server.menu.set_sold_out(item_named(cook, "Beef stew").id, true))
    tab = joined("ann").open_tab("/order")
    expect offered(tab) == ["Three-bean chili", "Chicken pot pie"]
    expect tab.is_visible("Sold out") and tab.is_disabled("Beef stew")
  })
}

test "a driver orders on a small phone, where nothing spills sideways" with scenarios, test_tabs {
  play(() => {
    (_, tab) = (cook_with_menu(), joined("ann").open_tab("/order"))
    tab.resize(340, 640)
    tab.click("Beef stew")
    expect not tab.overflows_horizontally(css("html"))
    tab.click("Review your order")
    tab.click("Place order")
    expect tab.is_visible("$11.50 to pay") and not tab.overflows_horizontally(css("html"))
    tab.click("Change window")
    expect not tab.overflows_horizontally(css("dialog"))
  })
}

test "what the page offers in the last second of a minute is taken, in an order and in a swap"
    with scenarios, test_tabs {
  play(() => {
    (_, ann) = (cook_with_menu(), joined("ann"))
    tab = ann.open_tab("/order")
    tab.click("10 min")
    tab.type("Earliest", "09:09")
    tab.click("Eggs and toast")
    wait_until("09:00:59")
    tab.click("Place order")

    tab.click("Swap Eggs and toast")
    wait_until("09:02:59")
    tab.click("Swap to Fries")
    expect ann.send(Server.orders.open()).map(ticket => ticket.meal.dish.name) == ["Fries"]
  })
}

test "a dish leaves the swaps in the minute during which the server stops taking it"
    with scenarios, test_tabs {
  play(() => {
    (_, ann) = (cook_with_menu(), joined("ann"))
    eggs = order_dish(ann, "Eggs and toast", between("09:09", "09:19"))
    tab = ann.open_tab("/orders")
    tab.click("Swap Eggs and toast")
    expect tab.texts(css("dialog .dish-name")) == ["Fries"]

    wait_until("09:03:10")
    expect tab.is_visible("No other dish can be ready in time and keep for that window.")
    expect ann.send(Server.orders.swap(eggs.id, item_named(ann, "Fries"))) fails e
      and e.message == "“Fries” can't be ready by your earliest arrival."
  })
}

test "a cook finds their way to ordering for themselves, and back to that order"
    with scenarios, test_tabs {
  play(() => {
    tab = cook_with_menu().open_tab("/")
    for target in ["Your account", "Order for yourself", "Beef stew", "Place order", "Kitchen"] {
      tab.click(target)
    }

    for target in ["Your account", "My orders"] { tab.click(target) }
    expect tab.is_visible("$11.50 to pay")
  })
}

test "a note holds 120 characters, however many bytes those take" with scenarios, test_tabs {
  play(() => {
    (_, ann) = (cook_with_menu(), joined("ann"))
    tab = ann.open_tab("/order")
    tab.click("Beef stew")
    tab.type("Note for the cook", "\u{E9}".repeat(121))
    tab.click("Place order")
    expect tab.is_visible("Keep the note to 120 characters.")
    expect ann.send(Server.orders.open()).is_empty()

    tab.type("Note for the cook", "\u{E9}".repeat(120))
    tab.click("Place order")
    expect ann.send(Server.orders.open()).map(ticket => ticket.note) == ["\u{E9}".repeat(120)]
  })
}
