// The controls for choosing a window, on the screen where a driver orders.
import test_tabs { BrowserTab }
import time
import server/scenarios
import ../share/timing { ArrivalWindow, at }
import ./account { joined }
import ./main { play }

fn typed_window(tab: BrowserTab) -> (Text, Text) { (tab.value("Earliest"), tab.value("Latest")) }

test "sliding the earliest arrival leaves a latest one that was typed" with scenarios, test_tabs {
  play(() => {
    tab = joined("ann").open_tab("/order")
    tab.type("Latest", "10:32")
    tab.type("Start of window", "75")
    expect typed_window(tab) == ("10:15", "10:32")
  })
}

// Types a window, uses each of the other controls, and checks both ends after every step.
fn try_controls(tab: BrowserTab, window: ArrivalWindow) {
  ArrivalWindow { earliest, latest } = window
  for (control, from, to) in [
    ("Start of window", at("10:15"), latest),
    ("End of window", earliest, at("11:30")),
    ("15 min earlier", earliest - 15m, latest - 15m),
    ("15 min later", earliest + 15m, latest + 15m),
    ("2 h", earliest, earliest + 2h),
  ] {
    tab.type("Earliest", on_the_clock(earliest))
    tab.type("Latest", on_the_clock(latest))
    match control {
      "Start of window" => tab.type(control, "75")  // The slider begins at 9:00.
      "End of window" => tab.type(control, "150")
      else => tab.click(control)
    }

    expect typed_window(tab) == (on_the_clock(from), on_the_clock(to))
  }
}

// As in "18:30".
fn on_the_clock(moment: Moment) -> Text { "{time.time_of_day(moment)}".first_bytes(5) }

test "each control moves a window just as it says, whichever minutes were typed"
    with scenarios, test_tabs {
  set_time_limit(120s)
  first = each(0..5)
  play(() => {
    tab = joined("ann").open_tab("/order")
    for last in 0..5 {
      try_controls(tab, ArrivalWindow {
        earliest: at("10:00") + 1m * first,
        latest: at("10:30") + 1m * last,
      })
    }
  })
}
