// What a screen says once it has lost the server.
import test_tabs { BrowserTab, css }
import server/scenarios { TestClient, becomes_true, kill, start, wait }
import ../share/samples { between }
import ./main { play, wait_until }
import ./scenes/actions { cook_with_menu, order_dish, starting }
import ./scenes/screens { verdicts }
import ./scenes/users { joined }

fn since(time: Str) -> Text { "No connection. Last updated at {time}." }

// Ann's fries are ready at 9:06, and good until 9:16. Returns the cook and Ann.
fn start_fries() -> (TestClient, TestClient) {
  (cook, ann) = (cook_with_menu(), joined("ann"))
  cook.send(starting(order_dish(ann, "Fries", between("09:07", "09:12"))))
  (cook, ann)
}

test "a phone with no signal stops saying that the fries are ready" with scenarios, test_tabs {
  set_time_limit(120s)
  play(() => {
    (_, ann) = start_fries()
    wait_until("09:07")
    phone = ann.open_tab("/orders")
    phone.click("I'm here")
    expect verdicts(phone) == ["It's ready. Come to the counter."] and phone.is_visible("Ready")

    phone.set_network(:offline)
    for time in ["09:10", "09:27"] {
      wait_until(time)
      expect verdicts(phone) == [since("9:07 AM")] and not phone.is_visible("Ready")
    }

    phone.set_network(:ok)
    stale = "It has waited longer than it keeps. Have a word with the cook."
    expect becomes_true(10s, () => verdicts(phone) == [stale])
    expect phone.is_visible("Past its best")
  })
}

// Every sentence and badge that judges a dish, including those in the dialog.
fn judgments(phone: BrowserTab) -> List<Text> { phone.texts(css(".verdict, .badge")) }

type Outage = no_signal | server_down | behind_another_tab | link_and_back

test "however the server is lost, no dish is judged after two minutes, until the screen catches up"
    with scenarios, test_tabs {
  set_time_limit(120s)
  (outage, lost_at) = (Outage.all[each(0..Outage.all.size)], each("09:07:05", "09:07:55"))
  play(() => {
    (cook, ann) = start_fries()
    cook.send(starting(order_dish(ann, "Beef stew", between("10:00", "11:00"))))
    _ = order_dish(ann, "Three-bean chili", between("12:00", "13:00"))
    wait_until("09:06:50")
    phone = ann.open_tab("/orders")
    if outage is :link_and_back { phone.click("Order") }
    wait_until(lost_at)

    if outage is :server_down { kill() } else { phone.set_network(:offline) }
    if outage is :behind_another_tab { phone.hide() }
    wait(119s)
    if outage is :behind_another_tab { phone.show() }
    if phone.is_visible("Dismiss") { phone.click("Dismiss") }
    if outage is :link_and_back { phone.back() }
    phone.click(css("article:first-of-type button", text: "Change window"))
    expect judgments(phone) == List.filled(4, since("9:07 AM"))

    if outage is :server_down { start([]) } else { phone.set_network(:ok) }
    expect becomes_true(15s, () => not phone.has_text(css("main"), "No connection"))
    expect phone.texts(css(".order .badge")) == ["Ready", "Cooking", "Not started"]
  })
}

test "a phone that has its signal never says otherwise, however long nothing happens"
    with scenarios, test_tabs {
  play(() => {
    (_, ann) = start_fries()
    phone = ann.open_tab("/orders")
    expect not becomes_true(4m, () => verdicts(phone) != ["Suits your window."])
  })
}

test "the cook's board says since when it has been out of date" with scenarios, test_tabs {
  play(() => {
    (cook, _) = start_fries()
    wait_until("09:07")
    board = cook.open_tab("/kitchen")
    board.set_network(:offline)
    expect becomes_true(2m, () => board.is_visible(since("9:07 AM")))
    board.set_network(:ok)
    expect becomes_true(15s, () => not board.has_text(css("main"), "No connection"))
  })
}
