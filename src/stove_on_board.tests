// What the cook sees of a stove that has a limit. A scene starts at 9:00.
import calls { Seen }
import tasks
import test_tabs { BrowserTab, css }
import server/scenarios { TestClient, becomes_true, wait }
import ../share/samples { between }
import ./arrivals
import ./kitchen
import ./main { play, wait_until }
import ./orders
import ./scenes/actions {
  cook_with_limit, cook_with_menu, item_named, limit_stove, moving, order_dish, starting,
}
import ./scenes/screens { lane }
import ./scenes/users { joined, signed_in }

const question = "The stove has no room for it yet, so it would go over the limit."

fn count(tab: BrowserTab) -> List<Text> { tab.texts(css("[aria-label='On the stove'] h2 .badge")) }
fn alerts(tab: BrowserTab) -> List<Text> { tab.texts(css("main > .alert")) }

// It's 9:10, Ann's stew is on until 9:45, and Bob has checked in for fries. Returns the cook.
fn bob_waits_for_room() -> TestClient {
  (cook, bob) = (cook_with_limit(1), joined("bob"))
  stew = order_dish(joined("ann"), "Beef stew", between("09:45", "10:30"))
  fries = order_dish(bob, "Fries", between("12:00", "12:05"))
  wait_until("09:05:30")
  cook.send(starting(stew))
  wait_until("09:10")
  bob.send(Server.arrivals.set_arrived(fries.id, true))
  cook
}

test "a cook is asked before starting a dish early on a full stove" with scenarios, test_tabs {
  play(() => {
    tab = bob_waits_for_room().open_tab("/kitchen")
    expect count(tab) == ["1 of 1"] and alerts(tab).is_empty()
    tab.click("Start Fries for bob")
    expect tab.is_visible(question)
    tab.click("Cancel")
    wait(2s)
    expect lane(tab, "To start") == ["Start at 9:45 AM in 35 min"] and not tab.is_visible(question)

    tab.click("Start Fries for bob")
    tab.click("Start it anyway")
    expect lane(tab, "On the stove") == ["Ready at 9:16 AM in 6 min", "Ready at 9:45 AM in 35 min"]
    expect count(tab) == ["2 of 1"] and alerts(tab) == ["Over the limit from 9:10 AM"]

    wait_until("09:15:10")
    expect alerts(tab) == ["Over the limit from 9:15 AM"]
    wait_until("09:16:10")
    expect alerts(tab).is_empty()
  })
}

test "a dish is started early with no question if just its own place is in the way"
    with scenarios, test_tabs {
  started_at = each("09:54", "09:58")
  play(() => {
    (cook, ann, bob) = (cook_with_limit(1), joined("ann"), joined("bob"))
    hers = order_dish(ann, "Fries", between("10:00", "10:10"))
    his = order_dish(bob, "Fries", between("11:00", "11:10"))
    bob.send(moving(bob, his.meal.window, hers.meal.window))
    ann.send(Server.orders.cancel(Seen.of(hers)))
    wait_until(started_at)
    tab = cook.open_tab("/kitchen")
    tab.click("Start Fries for bob")
    expect lane(tab, "On the stove").size == 1
  })
}

test "a dish that's due or overdue is started with no question, even over the limit"
    with scenarios, test_tabs {
  started_at = each("09:05", "09:30")
  play(() => {
    cook = cook_with_menu()
    for name in ["ann", "bob"] {
      _ = order_dish(joined(name), "Beef stew", between("09:45", "10:30"))
    }

    limit_stove(cook, 1)
    wait_until(started_at)
    tab = cook.open_tab("/kitchen")
    for name in ["ann", "bob"] { tab.click("Start Beef stew for {name}") }
    expect lane(tab, "On the stove").size == 2
  })
}

test "the cook is asked about a place that's booked later, and doesn't start a dish swapped meanwhile"
    with scenarios, test_tabs {
  play(() => {
    (cook, ann) = (cook_with_limit(1), joined("ann"))
    _ = order_dish(joined("bob"), "Fries", between("09:45", "09:50"))
    stew = order_dish(ann, "Beef stew", between("11:00", "11:00"))
    tab = cook.open_tab("/kitchen")
    tab.click("Start Beef stew for ann")
    expect tab.is_visible(question)
    ann.send(Server.orders.swap(stew.id, item_named(ann, "Three-bean chili")))
    wait(2s)
    tab.click("Start it anyway")
    wait(2s)
    expect lane(tab, "On the stove").is_empty()
  })
}

test "of two cooks who start dishes early at once with room for one, the second is asked"
    with scenarios {
  play(() => {
    (cooks, ann) = ([cook_with_limit(1), signed_in("admin")], joined("ann"))
    stews = ["11:00", "12:00"].map(time => order_dish(ann, "Beef stew", between(time, time)))
    replies = simulate(only: [], () => tasks.map_index(2, i => {
      cooks[i].post_call(Server.kitchen.start(stews[i].id, Seen.of(stews[i].meal.dish), false))
    }))

    expect replies.count(reply => reply.status() == 200) == 1
    expect replies.count(reply => reply.contains(question)) == 1
  })
}

test "the board says nothing of the stove until it has a limit, and then when that's first passed"
    with scenarios, test_tabs {
  play(() => {
    (cook, ann) = (cook_with_menu(), joined("ann"))
    for _ in 0..3 {
      for time in ["11:00", "20:00"] { _ = order_dish(ann, "Beef stew", between(time, time)) }
    }

    tab = cook.open_tab("/kitchen")
    expect count(tab) == ["0"] and alerts(tab).is_empty() and tab.count(css(".bar-full")) == 0
    limit_stove(cook, 2)
    expect becomes_true(5s, () => alerts(tab) == ["Over the limit from 10:20 AM"])
    expect count(tab) == ["0 of 2"]
    limit_stove(cook, 3)
    expect becomes_true(5s, () => alerts(tab).is_empty())
  })
}

test "the outlook shows when the stove is full, and has a key to its red line"
    with scenarios, test_tabs {
  play(() => {
    (cook, ann) = (cook_with_limit(2), joined("ann"))
    for time in ["10:00", "10:00", "10:12", "10:12", "11:00", "12:00", "12:06", "18:00"] {
      _ = order_dish(ann, "Cheeseburger", between(time, time))
    }

    _ = order_dish(joined("bob"), "Cheeseburger", between("18:00", "18:00"))
    tab = cook.open_tab("/kitchen")
    expect tab.texts(css(".full-times"))
      == ["The stove is full 9:48 AM – 10:12 AM, 11:54 AM – 12:00 PM."]
    expect tab.attribute(css(".bar-full:first-child"), "style") == "left: 20%; width: 10%;"
    expect tab.attribute(css(".bar-full:nth-child(2)"), "style") == "left: 72.5%; width: 2.5%;"
    expect tab.texts(css(".legend span:last-child")) == ["Now"]
    expect ann.open_tab("/orders").texts(css(".legend span", text: "Now")).size == 8
  })
}
