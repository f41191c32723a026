// The controls for choosing a window, on the screen where a driver orders.
import test_tabs { BrowserTab }
import server/scenarios
import ./account { joined }
import ./main { play }

fn typed_window(tab: BrowserTab) -> (Text, Text) { (tab.value("Earliest"), tab.value("Latest")) }

test "sliding the earliest arrival leaves a latest one that was typed" with scenarios, test_tabs {
  play(() => {
    tab = joined("ann").open_tab("/order")
    tab.type("Latest", "10:32")
    tab.type("Start of window", "75")
    expect typed_window(tab) == ("10:15", "10:32")
  })
}
