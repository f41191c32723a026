// Opens the screens, and reads back what they show.
import test_tabs { BrowserTab, css }
import time
import server/scenarios { TestClient }
import ../../share/timing { ArrivalWindow }
import ../main { wait_until }
import ./actions { cook_with_menu, order_dish }
import ./users { joined }

// Ann orders stew for `saved`, and begins to change that at `now`. Returns the cook and her tab.
pub fn revising(saved: ArrivalWindow, now: Str? = none) -> (TestClient, BrowserTab) {
  (cook, ann) = (cook_with_menu(), joined("ann"))
  _ = order_dish(ann, "Beef stew", saved)
  if now is some(time_of_day) { wait_until(time_of_day) }
  tab = ann.open_tab("/orders")
  tab.click("Change window")
  (cook, tab)
}

pub fn lane(tab: BrowserTab, title: Str) -> List<Text> {
  tab.texts(css("[aria-label='{title}'] .headline"))
}

pub fn offered(tab: BrowserTab) -> List<Text> { tab.texts(css(".offered .dish-name")) }

pub fn verdicts(tab: BrowserTab) -> List<Text> { tab.texts(css(".order .verdict")) }

pub fn previews(tab: BrowserTab) -> List<Text> { tab.texts(css(".preview .verdict")) }

// The picker's window, as in "08:30 today to 09:30 today".
pub fn picked(tab: BrowserTab) -> Text {
  days = tab.texts(css(".time-field .muted"))
  "{tab.value("Earliest")} {days[0]} to {tab.value("Latest")} {days[1]}"
}

// As in "18:30".
pub fn on_the_clock(moment: Moment) -> Text { "{time.time_of_day(moment)}".first_bytes(5) }
