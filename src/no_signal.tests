// What a screen says once it has lost the server.
import test_tabs { BrowserTab, css }
import server/scenarios { TestClient, becomes_true, wait }
import ../share/timing { between }
import ./account { joined }
import ./kitchen { starting }
import ./main { play, wait_until }
import ./menu { cook_with_menu }
import ./my_orders { verdicts }
import ./orders { order_dish }

fn since(time: Str) -> Text { "No connection. Last updated at {time}." }

// Ann's fries are ready at 9:06, and good until 9:16. Returns the cook and Ann.
fn start_fries() -> (TestClient, TestClient) {
  (cook, ann) = (cook_with_menu(), joined("ann"))
  cook.send(starting(order_dish(ann, "Fries", between("09:07", "09:12"))))
  (cook, ann)
}

test "a phone with no signal stops saying that the fries are ready" with scenarios, test_tabs {
  set_time_limit(120s)
  play(() => {
    (_, ann) = start_fries()
    wait_until("09:07")
    phone = ann.open_tab("/orders")
    phone.click("I'm here")
    expect verdicts(phone) == ["It's ready. Come to the counter."] and phone.is_visible("Ready")

    phone.set_network(:offline)
    for time in ["09:10", "09:27"] {
      wait_until(time)
      expect verdicts(phone) == [since("9:07 AM")] and not phone.is_visible("Ready")
    }

    phone.set_network(:ok)
    stale = "It has waited longer than it keeps. Have a word with the cook."
    expect becomes_true(10s, () => verdicts(phone) == [stale])
    expect phone.is_visible("Past its best")
  })
}
