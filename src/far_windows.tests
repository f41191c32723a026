// The question that a driver is asked before their window moves more than twelve hours later.
import test_tabs { BrowserTab, css }
import server/scenarios
import ../share/samples { at, between }
import ../share/timing { ArrivalWindow }
import ./main { play }
import ./scenes/actions { first_ticket }
import ./scenes/screens { picked, revising }

const question = "Move it that far?"

// The window that the question gives, or none if it isn't being asked.
fn asked_about(tab: BrowserTab) -> Text? {
  if not tab.is_visible(question) { return none }
  copy tab.texts(css("[role=alertdialog] p"))[0]
}

test "a late driver whose times are read as tomorrow's is asked, and can go back and choose today"
    with scenarios, test_tabs {
  play(() => {
    (cook, tab) = revising(between("10:00", "10:10"), now: "10:30")
    tab.type("Earliest", "10:20")
    tab.type("Latest", "10:50")
    tab.click("Tell the cook")
    expect asked_about(tab) == "10:20 AM – 10:50 AM tomorrow"

    tab.click("Go back")
    expect first_ticket(cook).meal.window == between("10:00", "10:10")
    expect picked(tab) == "10:20 tomorrow to 10:50 tomorrow"
    tab.click("Today")
    tab.click("Tell the cook")
    expect asked_about(tab) is none
    expect first_ticket(cook).meal.window == between("10:20", "10:50")
  })
}

test "an early driver who types the latest first is asked" with scenarios, test_tabs {
  play(() => {
    (cook, tab) = revising(between("10:00", "10:10"))
    tab.type("Latest", "09:55")
    tab.type("Earliest", "09:45")
    tab.click("Tell the cook")
    expect asked_about(tab) == "9:45 AM today – 9:40 AM tomorrow"
    expect first_ticket(cook).meal.window == between("10:00", "10:10")
  })
}

test "a window that ends twelve hours later is saved, and a minute more is asked about"
    with scenarios, test_tabs {
  (latest, asked) = each(("22:10", none), ("22:11", some("10:00 PM – 10:11 PM today")))
  play(() => {
    (cook, tab) = revising(between("10:00", "10:10"))
    tab.type("Earliest", "22:00")
    tab.type("Latest", latest)
    tab.click("Tell the cook")
    expect asked_about(tab) == asked
    if asked is not none { tab.click("Yes, move it") }
    expect first_ticket(cook).meal.window == between("22:00", latest)
    expect not tab.is_visible("Tell the cook")
  })
}

test "it's the latest arrival that counts, whichever control moved it, and only if that's later"
    with scenarios, test_tabs {
  (days_ahead, control, typed, asked) = each(
    (0, "Tomorrow", "", some("10:00 AM – 10:10 AM tomorrow")),
    (0, "Day after", "", some("10:00 AM – 10:10 AM Mar 3")),
    (0, "Latest", "22:11", some("10:00 AM – 10:11 PM today")),
    (1, "Today", "", none),
    (1, "15 min later", "", none),
  )
  play(() => {
    ahead = 24h * days_ahead
    saved = ArrivalWindow { earliest: at("10:00") + ahead, latest: at("10:10") + ahead }
    (cook, tab) = revising(saved, now: "11:00")
    if typed.is_empty() { tab.click(control) } else { tab.type(control, typed) }
    if days_ahead == 1 { tab.type("Latest", "12:00") }
    tab.press_in("Latest", "enter")
    expect asked_about(tab) == asked
    expect (first_ticket(cook).meal.window == saved) == (asked is not none)
  })
}
