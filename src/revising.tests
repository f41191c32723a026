// What a typed earliest arrival means to a driver who is revising their window.
import test_tabs { BrowserTab, css }
import server/scenarios { TestClient }
import ../share/samples { at, between }
import ../share/timing { ArrivalWindow }
import ./main { play }
import ./scenes/actions { first_ticket }
import ./scenes/screens { lane, on_the_clock, picked, revising }

fn tomorrow(earliest: Str, latest: Str) -> ArrivalWindow {
  ArrivalWindow { earliest: at(earliest) + 24h, latest: at(latest) + 24h }
}

test "an hour's delay leaves tomorrow's window on tomorrow" with scenarios, test_tabs {
  play(() => {
    (cook, tab) = revising(tomorrow("07:30", "08:30"))
    expect tab.is_focused("Earliest")
    tab.type("Earliest", "08:30")
    expect picked(tab) == "08:30 tomorrow to 09:30 tomorrow"
    tab.click("Tell the cook")
    expect lane(cook.open_tab("/kitchen"), "To start")
      == ["Start at 7:50 AM tomorrow in 22 h 50 min"]
  })
}

test "a driver who chooses today for tomorrow's window gets today" with scenarios, test_tabs {
  play(() => {
    (cook, tab) = revising(tomorrow("07:30", "08:30"))
    tab.type("Earliest", "08:30")
    tab.click("Today")
    expect picked(tab) == "08:30 today to 09:30 today"
    tab.click("Tell the cook")
    expect first_ticket(cook).meal.window == between("08:30", "09:30")
  })
}

test "a window that has begun stays on today, unless all of it would have passed"
    with scenarios, test_tabs {
  play(() => {
    (_, tab) = revising(between("10:00", "12:00"), now: "11:30")
    tab.type("Earliest", "10:15")
    expect picked(tab) == "10:15 today to 12:15 today"
    tab.type("Earliest", "07:00")
    expect picked(tab) == "07:00 tomorrow to 09:00 tomorrow"
    tab.type("Earliest", "10:15")
    expect picked(tab) == "10:15 today to 12:15 today"
  })
}

test "a window can be brought forward across midnight" with scenarios, test_tabs {
  play(() => {
    (_, tab) = revising(tomorrow("00:15", "00:45"), now: "23:00")
    tab.type("Earliest", "23:45")
    expect picked(tab) == "23:45 today to 00:15 tomorrow"
  })
}

// A window as `picked` gives it, on the day that a scene starts.
fn as_picked(earliest: Moment, width: Duration) -> Text {
  "{with_day(earliest)} to {with_day(earliest + width)}"
}

fn with_day(moment: Moment) -> Text {
  days = ["yesterday", "today", "tomorrow", "Mar 3", "Mar 4"]
  "{on_the_clock(moment)} {days[(moment - (at("00:00") - 24h)) / 24h]}"
}

test "a typed earliest moves a window by twelve hours at most, unless it would then have passed"
    with scenarios, test_tabs {
  set_time_limit(120s)
  (saved, now) = (at("10:00") + each(0h, 13h, 22h, 44h), each("09:00", "11:30", "23:00"))
  play(() => {
    (_, tab) = revising(ArrivalWindow { earliest: saved, latest: saved + 2h }, now: now)

    // Each time of day comes once in this range, which has the later end of a tie.
    for half_hours in -23..=24 {
      var meant = saved + 30m * half_hours
      tab.type("Earliest", on_the_clock(meant))
      while meant + 2h < Clock.now() { meant += 24h }
      expect picked(tab) == as_picked(meant, 2h)
    }
  })
}

test "on both screens, a chosen day keeps the window's time and width, and has every typed earliest"
    with scenarios, test_tabs {
  is_revising = each(true, false)
  play(() => {
    (_, tab) = revising(between("10:00", "11:00"))
    if not is_revising { tab.visit("/order") }
    tab.type("Latest", "10:47")
    var of_day = 10h
    for (name, days) in [("Today", 0), ("Day after", 2), ("Tomorrow", 1), ("Today", 0)] {
      midnight = at("00:00") + 24h * days
      tab.click(name)
      expect picked(tab) == as_picked(midnight + of_day, 47m)
      for typed in [0h, 6h, 12h, 24h - 1m] {
        of_day = typed
        tab.type("Earliest", on_the_clock(midnight + of_day))
        expect picked(tab) == as_picked(midnight + of_day, 47m)
        expect tab.texts(css("[aria-label^=Day] [aria-pressed=true]")) == [name]
      }
    }
  })
}
