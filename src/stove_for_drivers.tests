// What drivers see of a stove that has a limit. A scene starts at 9:00.
import calls { Seen }
import test_tabs { BrowserTab, css }
import server/scenarios { TestClient, becomes_true }
import ../share/samples { at, between }
import ../share/timing { ArrivalWindow }
import ./main { play, wait_until }
import ./orders
import ./scenes/actions { cook_with_limit, order_dish, starting, starts }
import ./scenes/screens { lane, offered, previews, verdicts }
import ./scenes/users { joined }

// Opens the ordering screen, with a window of ten minutes.
fn ordering_from(driver: TestClient, earliest: Str) -> BrowserTab {
  tab = driver.open_tab("/order")
  tab.click("10 min")
  tab.type("Earliest", earliest)
  tab
}

// The small print of the dishes that aren't offered.
fn obstacles(tab: BrowserTab) -> List<Text> { tab.texts(css(".tile:not(.offered) .dish small")) }

fn room_from(time: Str) -> Text { "The stove is full. There's room if you arrive from {time}." }

test "a driver whose stew is booked early is told that it suits, and when it's good"
    with scenarios, test_tabs {
  play(() => {
    (_, cy) = (cook_with_limit(2), joined("cy"))
    for driver in [joined("ann"), joined("bob"), copy cy] {
      _ = order_dish(driver, "Beef stew", between("11:00", "12:00"))
    }

    tab = cy.open_tab("/orders")
    expect tab.texts(css(".verdict")) == ["Suits your window."]
    expect tab.is_visible("Cooks from 9:40 AM") and tab.is_visible("Good 10:20 AM – 1:20 PM")
  })
}

test "a dish with no room says when there is some, and is offered once there's a place"
    with scenarios, test_tabs {
  play(() => {
    (_, ann) = (cook_with_limit(1), joined("ann"))
    hers = order_dish(ann, "Fries", between("10:00", "10:10"))
    tab = ordering_from(joined("bob"), "10:00")
    expect obstacles(tab) == [room_from("10:08 AM"), room_from("10:06 AM")]
    expect tab.is_disabled("Fries") and offered(tab).last() == "Cheeseburger"
    expect tab.is_visible("5 dishes for a window of 10 min")

    tab.type("Earliest", "10:05")
    expect offered(tab).last() == "Cheeseburger"
    tab.type("Earliest", "10:06")
    expect obstacles(tab) == [room_from("10:08 AM")]

    tab.type("Earliest", "10:00")
    ann.send(Server.orders.cancel(Seen.of(hers)))
    expect becomes_true(5s, () => offered(tab).last() == "Fries")

    // A dish that's ticked is held up if the stove fills again.
    tab.click("Fries")
    _ = order_dish(ann, "Fries", between("10:00", "10:10"))
    expect becomes_true(5s, () => tab.is_disabled("Place order"))
    expect tab.texts(css(".basket [role=alert]")) == [room_from("10:06 AM")]
  })
}

test "the stove is only blamed if it's the one obstacle" with scenarios, test_tabs {
  play(() => {
    _ = cook_with_limit(1)
    _ = order_dish(joined("ann"), "Fries", between("10:00", "10:10"))
    tab = ordering_from(joined("bob"), "10:00")
    tab.type("Latest", "10:11")
    expect obstacles(tab) == [room_from("10:08 AM"), "Needs a window of 10 min or less"]
  })
}

test "no later window is named if it would end over 48 hours away" with scenarios, test_tabs {
  play(() => {
    _ = cook_with_limit(1)
    last = ArrivalWindow { earliest: at("08:44") + 48h, latest: at("08:54") + 48h }
    _ = order_dish(joined("ann"), "Fries", last)
    tab = ordering_from(joined("bob"), "08:44")
    tab.click("Day after")
    expect obstacles(tab) == ["The stove is full.", room_from("8:50 AM Mar 3")]
  })
}

test "the offers follow an overdue dish as the minutes pass" with scenarios, test_tabs {
  play(() => {
    _ = cook_with_limit(1)
    _ = order_dish(joined("ann"), "Beef stew", between("09:45", "10:30"))
    wait_until("09:14:40")
    tab = ordering_from(joined("bob"), "10:00")
    expect offered(tab).last() == "Fries"
    wait_until("09:15:10")
    expect obstacles(tab).last() == room_from("10:01 AM")
  })
}

test "dishes that don't fit together hold up the order" with scenarios, test_tabs {
  play(() => {
    (cook, tab) = (cook_with_limit(1), ordering_from(joined("ann"), "10:00"))
    for name in ["Eggs and toast", "Fries"] { tab.click(name) }
    expect offered(tab).size == 7 and tab.is_disabled("Place order")
    expect tab.texts(css(".basket [role=alert]"))
      == ["These dishes don't fit together on the stove. Untick one, or change your window."]
    for target in ["Eggs and toast", "Cheeseburger", "Place order"] { tab.click(target) }
    expect starts(cook) == [at("09:54"), at("09:42")]
  })
}

test "a swap is only offered with room, for which the dish's own place doesn't count"
    with scenarios, test_tabs {
  play(() => {
    (cook, ann) = (cook_with_limit(1), joined("ann"))
    _ = order_dish(joined("bob"), "Three-bean chili", between("10:00", "11:00"))
    _ = order_dish(ann, "Chicken pot pie", between("10:35", "11:35"))
    tab = ann.open_tab("/orders")
    tab.click("Swap Chicken pot pie")
    expect tab.texts(css("dialog .dish-name")) == ["Three-bean chili"]
    expect tab.texts(css(".no-room")) == ["Beef stew: {room_from("10:40 AM")}"]
    tab.click("Swap to Three-bean chili")
    expect starts(cook) == [at("09:35"), at("10:10")]
  })
}

test "a driver sees before saving that a new window will keep them waiting"
    with scenarios, test_tabs {
  play(() => {
    (cook, bob) = (cook_with_limit(1), joined("bob"))
    _ = order_dish(bob, "Fries", between("11:00", "11:10"))
    tab = bob.open_tab("/orders")
    tab.click("Change window")
    expect previews(tab) == ["Suits your window."]  // Its own place isn't in its way.
    tab.type("Earliest", "10:00")
    expect previews(tab) == ["Suits your window."]

    _ = order_dish(joined("ann"), "Fries", between("10:00", "10:10"))
    warning = "Won't be ready until 10:06 AM, so you may have to wait."
    expect becomes_true(5s, () => previews(tab) == [warning])
    tab.click("Tell the cook")
    expect verdicts(tab) == [warning] and starts(cook) == [at("10:00"), at("09:54")]
    expect cook.open_tab("/kitchen").texts(css(".trouble"))
      == ["The driver may arrive before it's ready."]
  })
}

test "a preview books the stop's dishes around each other, and around the driver's other stops"
    with scenarios, test_tabs {
  play(() => {
    (_, ann) = (cook_with_limit(1), joined("ann"))
    for name in ["Fries", "Cheeseburger"] { _ = order_dish(ann, name, between("10:00", "10:10")) }
    _ = order_dish(ann, "Eggs and toast", between("10:54", "10:55"))
    tab = ann.open_tab("/orders")
    tab.click(css(".stop:first-of-type button", text: "Change window"))
    tab.type("Earliest", "11:00")
    expected: List<Text> = ["Cooks from 10:54 AM", "Cooks from 10:34 AM"]
    expect tab.texts(css(".preview .legend span:first-child")) == expected
    tab.click("Tell the cook")
    expect tab.texts(css(".order .legend span:first-child"))[1..] == expected
  })
}

test "a driver who checks in at a full stove is told when, until the dish's start has come"
    with scenarios, test_tabs {
  set_time_limit(120s)
  play(() => {
    (cook, bob) = (cook_with_limit(1), joined("bob"))
    stew = order_dish(joined("ann"), "Beef stew", between("09:45", "10:30"))
    _ = order_dish(bob, "Fries", between("12:00", "12:05"))
    wait_until("09:05:30")
    cook.send(starting(stew))
    wait_until("09:10")
    phone = bob.open_tab("/orders")
    for target in ["I'm here", "Yes, I'm here"] { phone.click(target) }
    board = cook.open_tab("/kitchen")
    expect lane(board, "To start") == ["Start at 9:45 AM in 35 min"] and board.title() == "Kitchen"
    expect verdicts(phone) == ["The cook knows that you're here. It should be ready at 9:51 AM."]

    for tab in [phone, board] { tab.hide() }  // A hidden tab does less while the time passes.
    wait_until("09:44:50")
    for tab in [phone, board] { tab.show() }
    expect becomes_true(5s, () => lane(board, "To start") == ["Start at 9:45 AM in 1 min"])
    wait_until("09:45:10")
    expect lane(board, "To start") == ["Start now"] and board.title() == "(1) Kitchen"
    expect verdicts(phone) == ["The cook knows that you're here. It takes 6 min."]
  })
}
