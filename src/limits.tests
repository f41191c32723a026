// The page holds back an order or a new window that the server would refuse, and says why.
import calls
import test_tabs { BrowserTab, css }
import server/scenarios { TestClient, becomes_true, wait }
import ../share/samples { at, between }
import ../share/timing { ArrivalWindow }
import ./main { play, wait_until }
import ./menu
import ./orders
import ./scenes/actions { cook_with_menu, item_named, moving, order_and_cancel }
import ./scenes/screens { revising }
import ./scenes/users { joined }

const too_many = "You can have up to 8 dishes on order at once."
const too_far = "Your window has to end within 48 hours."
const has_passed = "That window has already passed."

// Returns the reason that's given beside a form's button, which is disabled just when there's one.
fn objection(tab: BrowserTab, button: Str) -> Text? {
  reasons = tab.texts(css("form .alert"))
  expect reasons.size == if tab.is_disabled(button) { 1 } else { 0 }
  reasons.first()
}

fn order_fries(driver: TestClient, count: Int) {
  fries = List.filled(count, item_named(driver, "Fries"))
  driver.send(Server.orders.place(between("20:00", "20:05"), fries, ""))
}

test "a ninth dish holds up the order until it's unticked" with scenarios, test_tabs {
  play(() => {
    (_, ann) = (cook_with_menu(), joined("ann"))
    order_fries(ann, 7)
    tab = ann.open_tab("/order")
    for name in ["Beef stew", "Three-bean chili"] { tab.click(name) }
    expect objection(tab, "Place order") == too_many
    tab.click("Three-bean chili")
    tab.click("Place order")
    expect ann.send(Server.orders.open()).size == 8

    // With no room left, she's told before she ticks anything.
    tab.click("Order")
    expect tab.texts(css("main > .alert")) == [too_many]
  })
}

test "a window holds up the order while it has passed, or ends over 48 hours away"
    with scenarios, test_tabs {
  play(() => {
    (_, ann) = (cook_with_menu(), joined("ann"))
    tab = ann.open_tab("/order")
    for target in ["Beef stew", "Tomorrow"] { tab.click(target) }
    tab.type("Earliest", "12:00")
    expect tab.is_visible("Arriving 12:00 PM – 1:00 PM tomorrow") and tab.is_enabled("Place order")
    tab.click("Day after")
    expect objection(tab, "Place order") == too_far
    tab.click("Today")
    tab.type("Earliest", "06:00")
    expect objection(tab, "Place order") == has_passed

    tab.click("Day after")
    tab.type("Earliest", "08:00")
    tab.click("Place order")
    expect ann.send(Server.orders.open())[0].meal.window
      == ArrivalWindow { earliest: at("08:00") + 48h, latest: at("09:00") + 48h }
  })
}

test "a phone says beside the window that it's too far away" with scenarios, test_tabs {
  play(() => {
    tab = joined("ann").open_tab("/order")
    tab.resize(390, 800)
    expect tab.count(css(".when .alert")) == 0
    tab.click("Day after")
    expect tab.texts(css(".when .alert")) == [too_far]
  })
}

test "a window that passes while it's being revised can't be sent" with scenarios, test_tabs {
  play(() => {
    (_, tab) = revising(between("10:00", "11:00"), now: "10:59:50")
    expect objection(tab, "Tell the cook") is none
    wait_until("11:00:05")
    expect objection(tab, "Tell the cook") == has_passed
    tab.click("15 min later")
    expect objection(tab, "Tell the cook") is none
  })
}

// Sends a call, and returns the server's reason if it's refused.
fn refusal(driver: TestClient, call: calls.ExportCall<()>) -> Text? {
  driver.send(call) catch e { return e.message }
  none
}

test "however many dishes are open and ticked, the page says what the server would"
    with scenarios, test_tabs {
  (open, ticked) = (each(1, 5, 6, 7, 8), each(1, 2, 3))
  play(() => {
    (_, ann) = (cook_with_menu(), joined("ann"))
    order_fries(joined("bo"), 8)
    tab = ann.open_tab("/order")
    items = ann.send(Server.menu.list())
    for item in items[..ticked] { tab.click(item.dish.name) }
    order_fries(ann, open)
    wait(3s)
    expect objection(tab, "Place order")
      == refusal(ann, Server.orders.place(between("10:00", "11:00"), items[..ticked], ""))
  })
}

test "as cancellations add up and grow old, the page says what the server would"
    with scenarios, test_tabs {
  (canceled, waited) = each((49, 0s), (50, 0s), (50, 24h - 1m), (50, 24h + 1m))
  play(() => {
    (_, ann) = (cook_with_menu(), joined("ann"))
    order_and_cancel(ann, canceled)
    wait(waited)
    tab = ann.open_tab("/order")
    tab.click("Beef stew")
    soon = ArrivalWindow { earliest: Clock.now() + 1h, latest: Clock.now() + 2h }
    expect objection(tab, "Place order")
      == refusal(ann, Server.orders.place(soon, [item_named(ann, "Beef stew")], ""))
  })
}

test "at both ends of the 48 hours, each screen says of a window what the server would"
    with scenarios, test_tabs {
  (day, days) = each(("Today", 0), ("Day after", 2))
  (latest, now) = (each("08:59", "09:00", "09:01"), each("09:00:05", "09:00:55"))
  play(() => {
    (_, ann, saved) = (cook_with_menu(), joined("ann"), between("20:00", "20:05"))
    order_fries(ann, 1)
    (ordering, revising_tab) = (ann.open_tab("/order"), ann.open_tab("/orders"))
    ordering.click("Beef stew")
    revising_tab.click("Change window")
    for tab in [ordering, revising_tab] {
      tab.click(day)
      tab.type("Earliest", "08:00")
      tab.type("Latest", latest)
    }

    wait_until(now)
    said = objection(revising_tab, "Tell the cook")
    window = ArrivalWindow { earliest: at("08:00") + 24h * days, latest: at(latest) + 24h * days }
    expect said == refusal(ann, moving(ann, saved, window))
    expect ordering.texts(css("form .alert")).first() == said
    expect ordering.is_enabled("Place order") == (said is none and days == 2)
  })
}

test "a revised window that's over 48 hours long can't be sent" with scenarios, test_tabs {
  play(() => {
    (_, ann, saved) = (cook_with_menu(), joined("ann"), between("20:00", "20:05"))
    order_fries(ann, 1)
    longest = ArrivalWindow { earliest: at("08:00"), latest: at("08:00") + 48h }
    ann.send(moving(ann, saved, longest))
    tab = ann.open_tab("/orders")
    tab.click("Change window")
    expect objection(tab, "Tell the cook") is none
    tab.type("Start of window", "55")  // The slider begins at 7:00.
    expect objection(tab, "Tell the cook") == "Your window can't be longer than 48 hours."
  })
}
