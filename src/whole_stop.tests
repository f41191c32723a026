// A whole stop on the cook's board, through the page.
import calls { Edit, Seen }
import test_tabs { BrowserTab, css }
import server/scenarios { wait }
import ../share/dish { Dish }
import ../share/timing { between }
import ./diner
import ./kitchen
import ./main { play, wait_until }
import ./menu { item_named }
import ./orders { order_dish }
import ./stops { cooked_supper, namesake, order_supper }

fn totals(tab: BrowserTab) -> List<Text> { tab.texts(css(".ticket .stop-total")) }

const all_three = List.filled(3, Text("3 dishes, $25.00 in all"))

test "each of a stop's tickets has its total, in whichever lane it is" with scenarios, test_tabs {
  play(() => {
    supper = order_supper()
    wait_until("09:00:30")
    supper.cook.send(kitchen.starting(supper.stew))
    wait_until("09:45")
    supper.cook.send(kitchen.starting(supper.burger))
    tab = supper.cook.open_tab("/kitchen")
    for lane in ["To start", "On the stove", "Ready"] {
      expect tab.texts(css("[aria-label='{lane}'] .stop-total")) == ["3 dishes, $25.00 in all"]
    }
  })
}

test "the total follows the dishes that are left, and one alone has none"
    with scenarios, test_tabs {
  play(() => {
    supper = cooked_supper()
    wait_until("10:02")
    tab = supper.cook.open_tab("/kitchen")
    tab.click("Hand over Beef stew for Ann")
    expect totals(tab) == ["2 dishes, $13.50 in all", "2 dishes, $13.50 in all"]

    tab.click("More on Fries for Ann")
    tab.click("Cancel the order…")
    tab.type("Tell the driver why", "They burnt.")
    tab.click("Cancel it")
    expect tab.texts(css(".ticket .dish-name")) == ["Cheeseburger"] and totals(tab).is_empty()
  })
}

test "another window, and another driver of the same name, aren't part of the stop"
    with scenarios, test_tabs {
  play(() => {
    supper = order_supper()
    other_stew = order_dish(namesake(), "Beef stew", between("10:00", "10:10"))
    supper.start_cooking([("09:20:30", other_stew), ("09:30", supper.order_chili())])
    wait_until("10:02")
    tab = supper.cook.open_tab("/kitchen")
    expect tab.texts(css(".ticket .dish-name, .ticket .stop-total")) == [
      "Fries",
      "3 dishes, $25.00 in all",
      "Cheeseburger",
      "3 dishes, $25.00 in all",
      "Three-bean chili",
      "Beef stew",
      "3 dishes, $25.00 in all",
      "Beef stew",
    ]
  })
}

test "a stop keeps the prices that it was ordered at" with scenarios, test_tabs {
  play(() => {
    supper = cooked_supper()
    wait_until("10:01")
    stew = item_named(supper.cook, "Beef stew")
    dearer = Edit.of(stew.dish, Dish { ..stew.dish, price: 13.00 })
    _ = supper.cook.send(Server.menu.update(stew.id, dearer))
    tab = supper.cook.open_tab("/kitchen")
    expect totals(tab) == all_three
  })
}
