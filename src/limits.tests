// The page holds back an order or a new window that the server would refuse, and says why.
import test_tabs { BrowserTab, css }
import server/scenarios { TestClient, becomes_true, wait }
import ../share/timing { ArrivalWindow, at, between }
import ./account { joined }
import ./main { play, wait_until }
import ./menu { cook_with_menu, item_named }
import ./orders { order_and_cancel }
import ./revising { revising }

const too_many = "You can have up to 8 dishes on order at once."
const too_far = "Your window has to end within 48 hours."
const has_passed = "That window has already passed."

// Returns the reason that's given beside a form's button, which is disabled just when there's one.
fn objection(tab: BrowserTab, button: Str) -> Text? {
  reasons = tab.texts(css("form .alert"))
  expect reasons.size == if tab.is_disabled(button) { 1 } else { 0 }
  reasons.first()
}

fn order_fries(driver: TestClient, count: Int) {
  fries = List.filled(count, item_named(driver, "Fries"))
  driver.send(Server.orders.place(between("20:00", "20:05"), fries, ""))
}

test "a ninth dish holds up the order until it's unticked" with scenarios, test_tabs {
  play(() => {
    (_, ann) = (cook_with_menu(), joined("ann"))
    order_fries(ann, 7)
    tab = ann.open_tab("/order")
    for name in ["Beef stew", "Three-bean chili"] { tab.click(name) }
    expect objection(tab, "Place order") == too_many
    tab.click("Three-bean chili")
    tab.click("Place order")
    expect ann.send(Server.orders.open()).size == 8

    // With no room left, she's told before she ticks anything.
    tab.click("Order")
    expect tab.texts(css("main > .alert")) == [too_many]
  })
}

test "a window holds up the order while it has passed, or ends over 48 hours away"
    with scenarios, test_tabs {
  play(() => {
    (_, ann) = (cook_with_menu(), joined("ann"))
    tab = ann.open_tab("/order")
    for target in ["Beef stew", "Tomorrow"] { tab.click(target) }
    tab.type("Earliest", "12:00")
    expect tab.is_visible("Arriving 12:00 PM – 1:00 PM tomorrow") and tab.is_enabled("Place order")
    tab.click("Day after")
    expect objection(tab, "Place order") == too_far
    tab.click("Today")
    tab.type("Earliest", "06:00")
    expect objection(tab, "Place order") == has_passed

    tab.click("Day after")
    tab.type("Earliest", "08:00")
    tab.click("Place order")
    expect ann.send(Server.orders.open())[0].meal.window
      == ArrivalWindow { earliest: at("08:00") + 48h, latest: at("09:00") + 48h }
  })
}

test "a window that passes while it's being revised can't be sent" with scenarios, test_tabs {
  play(() => {
    (_, tab) = revising(between("10:00", "11:00"), now: "10:59:50")
    expect objection(tab, "Tell the cook") is none
    wait_until("11:00:05")
    expect objection(tab, "Tell the cook") == has_passed
    tab.click("15 min later")
    expect objection(tab, "Tell the cook") is none
  })
}
