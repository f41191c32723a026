// A whole stop on the cook's board, through the page.
import calls { Edit, Seen }
import test_tabs { BrowserTab, css }
import server/scenarios { wait }
import ../share/dish { Dish }
import ../share/samples { between }
import ./arrivals
import ./kitchen
import ./main { play, wait_until }
import ./menu
import ./orders
import ./scenes/actions { item_named, moving, order_dish, starting }
import ./scenes/suppers { Supper, cooked_supper, has_changed, order_supper }
import ./scenes/users { joined, signed_in }

fn totals(tab: BrowserTab) -> List<Text> { tab.texts(css(".ticket .stop-total")) }

fn open_list(tab: BrowserTab, dish: Str) {
  tab.click("More on {dish} for Ann")
  tab.click("Hand over the whole stop…")
}

fn listed(tab: BrowserTab) -> List<Text> { tab.texts(css("dialog li")) }

fn open_orders(supper: Supper) -> Int { supper.ann.send(Server.orders.open()).size }

fn cancel_as_second_cook(dish: Str) {
  admin = signed_in("admin")
  named = admin.send(Server.kitchen.board()).filter(ticket => ticket.meal.dish.name == dish)
  admin.send(Server.kitchen.cancel(Seen.of(named[0]), "It burnt."))
}

const plain_list: List<Text> = [
  "🍲 Beef stew $11.50",
  "🍔 Cheeseburger $9.50",
  "🍟 Fries $4.00",
  "Total $25.00",
]

const all_three = List.filled(3, Text("3 dishes, $25.00 in all"))

test "each of a stop's tickets has its total, in whichever lane it is" with scenarios, test_tabs {
  play(() => {
    supper = order_supper()
    wait_until("09:00:30")
    supper.cook.send(starting(supper.stew))
    wait_until("09:45")
    supper.cook.send(starting(supper.burger))
    tab = supper.cook.open_tab("/kitchen")
    for lane in ["To start", "On the stove", "Ready"] {
      expect tab.texts(css("[aria-label='{lane}'] .stop-total")) == ["3 dishes, $25.00 in all"]
    }
  })
}

test "the total follows the dishes that are left, and one alone has none"
    with scenarios, test_tabs {
  play(() => {
    supper = cooked_supper()
    wait_until("10:02")
    tab = supper.cook.open_tab("/kitchen")
    tab.click("Hand over Beef stew for Ann")
    expect totals(tab) == ["2 dishes, $13.50 in all", "2 dishes, $13.50 in all"]

    tab.click("More on Fries for Ann")
    tab.click("Cancel the order…")
    tab.type("Tell the driver why", "They burnt.")
    tab.click("Cancel it")
    expect tab.texts(css(".ticket .dish-name")) == ["Cheeseburger"] and totals(tab).is_empty()
    tab.click("More on Cheeseburger for Ann")
    expect tab.is_visible("Cancel the order…") and not tab.is_visible("Hand over the whole stop…")
  })
}

test "another window, and another driver of the same name, aren't part of the stop"
    with scenarios, test_tabs {
  play(() => {
    supper = order_supper()
    other_stew = order_dish(joined("other", name: "Ann"), "Beef stew", between("10:00", "10:10"))
    chili = supper.order_chili()
    supper.start_cooking([("09:20:30", other_stew), ("09:30", chili)])
    wait_until("10:02")
    tab = supper.cook.open_tab("/kitchen")
    expect tab.texts(css(".ticket .dish-name, .ticket .stop-total")) == [
      "Fries",
      "3 dishes, $25.00 in all",
      "Cheeseburger",
      "3 dishes, $25.00 in all",
      "Three-bean chili",
      "Beef stew",
      "3 dishes, $25.00 in all",
      "Beef stew",
    ]

    open_list(tab, "Fries")
    tab.click("Hand them over")
    expect supper.cook.send(Server.kitchen.board()).map(ticket => ticket.id).sorted()
      == [other_stew.id, chili.id]
  })
}

test "a stop keeps the prices that it was ordered at" with scenarios, test_tabs {
  play(() => {
    supper = cooked_supper()
    wait_until("10:01")
    stew = item_named(supper.cook, "Beef stew")
    dearer = Edit.of(stew.dish, Dish { ..stew.dish, price: 13.00 })
    _ = supper.cook.send(Server.menu.update(stew.id, dearer))
    tab = supper.cook.open_tab("/kitchen")
    expect totals(tab) == all_three
    open_list(tab, "Beef stew")
    expect listed(tab) == plain_list
  })
}

test "a cook hands over a whole stop, and History lists each order" with scenarios, test_tabs {
  set_time_limit(120s)
  play(() => {
    supper = cooked_supper()
    wait_until("10:02")
    tab = supper.cook.open_tab("/kitchen")
    expect totals(tab) == all_three
    open_list(tab, "Fries")
    expect tab.is_focused(css("dialog h2"))
    expect tab.is_visible("Hand over the whole stop for Ann?") and listed(tab) == plain_list
    tab.click("Hand them over")
    expect tab.count(css(".ticket, dialog[open]")) == 0 and open_orders(supper) == 0

    tab.close()
    scenarios.kill()
    scenarios.start([])
    expect supper.cook.open_tab("/history").texts(css("tbody tr")) == [
      "Fries Ann 10:02 AM Handed over $4.00",
      "Cheeseburger Ann 10:02 AM Handed over $9.50",
      "Beef stew Ann 10:02 AM Handed over $11.50",
    ]
  })
}

test "the list warns of what's still cooking or past its best, and asks nothing more"
    with scenarios, test_tabs {
  set_time_limit(120s)
  play(() => {
    supper = cooked_supper()
    wait_until("09:57")
    tab = supper.cook.open_tab("/kitchen")
    open_list(tab, "Cheeseburger")
    expect listed(tab) == [
      "🍲 Beef stew It isn't due to be ready yet. $11.50",
      "🍔 Cheeseburger It isn't due to be ready yet. $9.50",
      "🍟 Fries It isn't due to be ready yet. $4.00",
      "Total $25.00",
    ]
    tab.click("Not yet")
    expect not tab.is_visible("Hand them over") and open_orders(supper) == 3

    // It stays open while the tickets move to the next lane.
    open_list(tab, "Cheeseburger")
    wait_until("10:15:10")
    expect listed(tab) == [
      "🍲 Beef stew $11.50",
      "🍔 Cheeseburger $9.50",
      "🍟 Fries It has waited longer than it keeps. $4.00",
      "Total $25.00",
    ]
    tab.click("Hand them over")
    expect tab.count(css("dialog[open]")) == 0 and open_orders(supper) == 0
  })
}

test "a list that an order has left is refused until it's opened again, and a check-in is no change"
    with scenarios, test_tabs {
  (canceled, left) = each(
    ("Fries", "🍲 Beef stew $11.50, 🍔 Cheeseburger $9.50, Total $21.00"),
    ("Beef stew", "🍔 Cheeseburger $9.50, 🍟 Fries $4.00, Total $13.50"),
  )
  delay = each(0s, 5s)  // With none, the board may not have heard of the change.
  play(() => {
    supper = cooked_supper()
    wait_until("10:02")
    tab = supper.cook.open_tab("/kitchen")
    open_list(tab, canceled)
    cancel_as_second_cook(canceled)
    wait(delay)
    for _ in 0..2 {
      tab.click("Hand them over")
      expect tab.is_visible(has_changed) and listed(tab) == plain_list and open_orders(supper) == 2
      wait(2s)
    }

    tab.click("Not yet")
    open_list(tab, "Cheeseburger")
    expect listed(tab).join(", ") == left and not tab.is_visible(has_changed)
    supper.ann.send(Server.arrivals.set_arrived(supper.burger.id, true))
    wait(delay)
    tab.click("Hand them over")
    expect open_orders(supper) == 0
  })
}

test "a list that an order has joined is refused, and a new window alone is no change"
    with scenarios, test_tabs {
  play(() => {
    supper = order_supper()
    (chili, window) = (supper.order_chili(), between("10:00", "10:10"))
    supper.start_cooking([("09:30", chili)])
    wait_until("10:02")
    tab = supper.cook.open_tab("/kitchen")
    open_list(tab, "Fries")
    supper.ann.send(moving(supper.ann, chili.meal.window, window))
    wait(5s)
    tab.click("Hand them over")
    expect tab.is_visible(has_changed) and open_orders(supper) == 4

    tab.click("Not yet")
    open_list(tab, "Fries")
    expect listed(tab) == plain_list[..3] + ["🌶️ Three-bean chili $9.75", "Total $34.75"]
    supper.ann.send(moving(supper.ann, window, between("10:05", "10:20")))
    wait(5s)
    tab.click("Hand them over")
    expect open_orders(supper) == 0
  })
}

test "a cook is told if another has just handed the stop over" with scenarios, test_tabs {
  play(() => {
    supper = cooked_supper()
    tabs = [supper.cook.open_tab("/kitchen"), signed_in("admin").open_tab("/kitchen")]
    for tab in tabs { open_list(tab, "Fries") }
    for tab in tabs {
      tab.click("Hand them over")
      wait(5s)
    }

    expect tabs.map(tab => tab.is_visible(has_changed)) == [false, true]
  })
}

test "a stop can't be handed over until its last dish is started" with scenarios, test_tabs {
  play(() => {
    supper = order_supper()
    wait_until("09:54")
    for ticket in [supper.stew, supper.burger] { supper.cook.send(starting(ticket)) }
    tab = supper.cook.open_tab("/kitchen")
    open_list(tab, "Fries")
    expect listed(tab)[2] == "🍟 Fries It hasn't been started yet. $4.00"
    expect tab.is_visible("Every dish has to be started first.")
      and tab.is_disabled("Hand them over")

    supper.cook.send(starting(supper.fries))
    wait(5s)
    expect not tab.is_visible("Every dish has to be started first.")
    tab.click("Hand them over")
    expect open_orders(supper) == 0
  })
}

test "a list is refused after a swap, even to a dish of the same price" with scenarios, test_tabs {
  is_started = each(false, true)
  play(() => {
    supper = order_supper()
    hash = Dish { ..supper.fries.meal.dish, name: "Hash browns" }
    supper.cook.send(Server.menu.add(hash))
    wait_until("09:50")
    for ticket in [supper.stew, supper.burger] { supper.cook.send(starting(ticket)) }
    tab = supper.cook.open_tab("/kitchen")
    open_list(tab, "Fries")
    supper.ann.send(Server.orders.swap(supper.fries.id, item_named(supper.ann, hash.name)))
    wait_until("09:54")
    if is_started {
      supper.cook.send(Server.kitchen.start(supper.fries.id, Seen.of(hash)))
    }

    tab.click("Hand them over")
    expect tab.is_visible(has_changed) and open_orders(supper) == 3
  })
}

test "a hand-over whose reply is lost isn't called a change" with scenarios, test_tabs {
  play(() => {
    supper = cooked_supper()
    tab = supper.cook.open_tab("/kitchen")
    open_list(tab, "Fries")
    tab.set_network(:lost_reply(1))
    tab.click("Hand them over")
    wait(30s)
    expect tab.count(css("dialog[open]")) == 0 and open_orders(supper) == 0
  })
}

test "a list that was left open is taken after a swap and a swap back, a check-in and the starts"
    with scenarios, test_tabs {
  play(() => {
    Supper { cook, ann, stew, burger, fries } = order_supper()
    tab = cook.open_tab("/kitchen")
    open_list(tab, "Fries")
    for name in ["Eggs and toast", "Fries"] {
      ann.send(Server.orders.swap(fries.id, item_named(ann, name)))
      wait(2s)
    }

    ann.send(Server.arrivals.set_arrived(stew.id, true))
    for ticket in [stew, burger, fries] { cook.send(starting(ticket)) }
    wait(5s)
    tab.click("Hand them over")
    tab.click("History")
    expect tab.texts(css(".stats dd")) == ["3", "$25.00", "0"]
  })
}
