// The controls for choosing a window, on the screen where a driver orders.
import test_tabs { BrowserTab, css }
import time
import server/scenarios { wait }
import ../share/samples { at }
import ../share/timing { ArrivalWindow }
import ./main { play, wait_until }
import ./scenes/actions { cook_with_menu, move_diner }
import ./scenes/screens { on_the_clock, picked }
import ./scenes/users { joined }

fn typed_window(tab: BrowserTab) -> (Text, Text) { (tab.value("Earliest"), tab.value("Latest")) }

test "sliding the earliest arrival leaves a latest one that was typed" with scenarios, test_tabs {
  play(() => {
    tab = joined("ann").open_tab("/order")
    tab.type("Latest", "10:32")
    tab.type("Start of window", "75")
    expect typed_window(tab) == ("10:15", "10:32")
  })
}

// Types a window, uses each of the other controls, and checks both ends after every step.
fn try_controls(tab: BrowserTab, window: ArrivalWindow) {
  ArrivalWindow { earliest, latest } = window
  for (control, from, to) in [
    ("Start of window", at("10:15"), latest),
    ("End of window", earliest, at("11:30")),
    ("15 min earlier", earliest - 15m, latest - 15m),
    ("15 min later", earliest + 15m, latest + 15m),
    ("2 h", earliest, earliest + 2h),
  ] {
    tab.type("Earliest", on_the_clock(earliest))
    tab.type("Latest", on_the_clock(latest))
    match control {
      "Start of window" => tab.type(control, "75")  // The slider begins at 9:00.
      "End of window" => tab.type(control, "150")
      else => tab.click(control)
    }

    expect typed_window(tab) == (on_the_clock(from), on_the_clock(to))
  }
}

test "each control moves a window just as it says, whichever minutes were typed"
    with scenarios, test_tabs {
  set_time_limit(120s)
  first = each(0..5)
  play(() => {
    tab = joined("ann").open_tab("/order")
    for last in 0..5 {
      try_controls(tab, ArrivalWindow {
        earliest: at("10:00") + 1m * first,
        latest: at("10:30") + 1m * last,
      })
    }
  })
}

// Chicago's clocks go back from 2:00 to 1:00 on this night, at 7:00 UTC.
fn order_as_clocks_go_back(utc: Str) -> BrowserTab {
  wait((time.parse("2027-11-07T{utc}:00Z") else panic("that isn't a time")) - Clock.now())
  move_diner(cook_with_menu(), "America/Chicago")
  joined("ann").open_tab("/order")
}

test "a window can be typed across the moment that the clocks go back" with scenarios, test_tabs {
  play(() => {
    tab = order_as_clocks_go_back("06:00")
    tab.type("Earliest", "01:45")
    tab.type("Latest", "01:15")
    expect tab.texts(css(".dishes h2")) == ["5 dishes for a window of 30 min"]
  })
}

test "in the hour that's repeated, a typed earliest arrival is the nearer of the two"
    with scenarios, test_tabs {
  // It's 1:20 in each, and only a window that lies ahead is offered anything.
  (utc, earliest, dishes) =
    each(("07:20", "01:40", 3), ("06:20", "01:40", 3), ("06:20", "01:10", 0))
  play(() => {
    tab = order_as_clocks_go_back(utc)
    tab.click("10 min")
    tab.type("Earliest", earliest)
    expect tab.texts(css(".dishes h2")) == ["{dishes} dishes for a window of 10 min"]
  })
}

test "a chosen day is the diner's, and stays the same date when midnight comes"
    with scenarios, test_tabs {
  play(() => {
    move_diner(cook_with_menu(), "Asia/Tokyo")
    wait_until("14:59")  // It's 23:59 there.
    tab = joined("ann").open_tab("/order")
    tab.click("Tomorrow")
    wait(70s)
    tab.type("Earliest", "12:00")
    expect picked(tab) == "12:00 today to 13:00 today"
    tab.click("Tomorrow")
    expect picked(tab) == "12:00 tomorrow to 13:00 tomorrow"
  })
}

test "choosing a day keeps the time on the clock, though the clocks go back in between"
    with scenarios, test_tabs {
  play(() => {
    tab = order_as_clocks_go_back("02:00")  // It's 21:00 on the evening before.
    tab.click("Tomorrow")
    expect picked(tab) == "22:00 tomorrow to 23:00 tomorrow"
  })
}

test "on a chosen day, the repeated hour's second pass can still be typed"
    with scenarios, test_tabs {
  play(() => {
    tab = order_as_clocks_go_back("07:20")
    for target in ["10 min", "Today"] { tab.click(target) }
    tab.type("Earliest", "01:40")
    tab.click("Today")
    expect tab.texts(css(".dishes h2")) == ["3 dishes for a window of 10 min"]
  })
}
