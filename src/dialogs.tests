// What someone has entered in a dialog, while the orders behind it change.
import calls { Seen }
import test_tabs { css }
import server/scenarios { TestClient, wait }
import ../share/samples { between }
import ../share/timing { ArrivalWindow }
import ./arrivals
import ./diner
import ./kitchen
import ./main { play }
import ./orders
import ./scenes/actions {
  cook_with_menu, first_ticket, item_named, moving, oldest_first, order_dish, starting,
}
import ./scenes/users { joined }
import ./tickets { Ticket }

test "a driver's new window outlasts the first dish at their stop" with scenarios, test_tabs {
  play(() => {
    (cook, ann) = (cook_with_menu(), joined("ann"))
    fries = order_dish(ann, "Fries", between("10:00", "10:10"))
    _ = order_dish(ann, "Beef stew", between("10:00", "10:10"))
    tab = ann.open_tab("/orders")
    tab.click("Change window")
    tab.click("15 min later")
    cook.send(Server.kitchen.cancel(Seen.of(fries), "No fries"))
    wait(5s)
    expect tab.texts(css("dialog .dish-name")) == ["Beef stew"]
    tab.click("Tell the cook")
    expect first_ticket(cook).meal.window == between("10:15", "10:25")
  })
}

const have_changed = "Your orders have changed. Look at them again first."

// The window of each of a driver's open orders, in the order that they were placed.
fn windows(driver: TestClient) -> List<ArrivalWindow> {
  oldest_first(driver.send(Server.orders.open())).map(it => it.meal.window)
}

test "a new window doesn't move an order that has taken the listed one's place"
    with scenarios, test_tabs {
  play(() => {
    (_, ann) = (cook_with_menu(), joined("ann"))
    (was, noon) = (between("10:00", "10:10"), between("12:00", "12:10"))
    _ = order_dish(ann, "Beef stew", was)
    tab = ann.open_tab("/orders")
    tab.click("Change window")
    ann.send(moving(ann, was, noon))
    _ = order_dish(ann, "Fries", was)
    wait(2s)
    expect tab.texts(css("dialog .dish-name")) == ["Beef stew"]
    tab.type("Earliest", "15:00")
    tab.click("Tell the cook")
    expect windows(ann) == [noon, was] and tab.has_text(css("dialog"), have_changed)
  })
}

test "a new window moves an order that joined in time to be listed" with scenarios, test_tabs {
  play(() => {
    (cook, ann, was) = (cook_with_menu(), joined("ann"), between("10:00", "10:10"))
    _ = order_dish(ann, "Beef stew", was)
    tab = ann.open_tab("/orders")
    tab.click("Change window")
    _ = order_dish(ann, "Fries", was)
    cook.send(Server.kitchen.cancel(Seen.of(order_dish(ann, "Cheeseburger", was)), "No buns"))
    wait(2s)
    expect tab.texts(css("dialog .dish-name")) == ["Beef stew", "Fries"]
    tab.click("15 min later")
    tab.click("Tell the cook")
    expect windows(ann) == [between("10:15", "10:25"), between("10:15", "10:25")]
  })
}

test "an order that joins the stop after the press stops a new window, and one that ends doesn't"
    with scenarios, test_tabs {
  (is_asked, is_joining) = (each(false, true), each(true, false))
  play(() => {
    (_, ann, was) = (cook_with_menu(), joined("ann"), between("10:00", "10:10"))
    (_, fries) = (order_dish(ann, "Beef stew", was), order_dish(ann, "Fries", was))
    tab = ann.open_tab("/orders")
    tab.click("Change window")

    // The press waits either for the driver's answer, or for the network.
    (earliest, latest) = if is_asked { ("23:00", "23:10") } else { ("15:00", "15:10") }
    tab.click("Today")
    tab.type("Earliest", earliest)
    if not is_asked { tab.set_network(:late_request(2s)) }
    tab.click("Tell the cook")
    if is_joining {
      _ = order_dish(ann, "Cheeseburger", was)
    } else {
      ann.send(Server.orders.cancel(Seen.of(fries)))
    }

    wait(3s)
    if is_asked { tab.click("Yes, move it") }
    expect windows(ann)
      == if is_joining { List.filled(3, was) } else { [between(earliest, latest)] }
    expect tab.has_text(css("body"), have_changed) == is_joining
  })
}

test "a cook's reason for canceling outlasts the dish's cooking" with scenarios, test_tabs {
  play(() => {
    (cook, ann) = (cook_with_menu(), joined("ann"))
    cook.send(starting(order_dish(ann, "Fries", between("09:07", "09:12"))))
    wait(6m)
    tab = cook.open_tab("/kitchen")
    tab.click("More on Fries for ann")
    tab.click("Cancel the order…")
    tab.type("Tell the driver why", "They burnt.")
    wait(70s)
    expect tab.count(css(".stage-ready")) == 1 and tab.is_visible("Cancel Fries for ann?")
    tab.click("Cancel it")
    expect ann.send(Server.orders.past())[0].ending?.outcome == :canceled_by_cook("They burnt.")
  })
}

type Event = order | swap | pause | check_in | check_out | start | cool | end_the_other

const lives: List<List<Event>> = [
  [:order, :swap, :pause, :check_in, :check_out, :start, :cool, :cool, :cool, :end_the_other],
  [:end_the_other, :order, :check_in, :start, :cool, :check_out],
]

test "a dialog keeps what was entered through all that can happen, until its orders have ended"
    with scenarios, test_tabs {
  set_time_limit(120s)
  life = lives[each(0..lives.size)]
  play(() => {
    (cook, ann, window) = (cook_with_menu(), joined("ann"), between("09:10", "09:12"))
    (other, eggs) = (order_dish(ann, "Fries", window), order_dish(ann, "Eggs and toast", window))
    (phone, board) = (ann.open_tab("/orders"), cook.open_tab("/kitchen"))
    phone.click("Change window")
    phone.click("2 h")
    board.click("More on Eggs and toast for ann")
    board.click("Cancel the order…")
    board.type("Tell the driver why", "No eggs")

    for event in life {
      match event {
        :order => { _ = order_dish(ann, "Beef stew", between("11:00", "12:00")) }
        :swap => ann.send(Server.orders.swap(other.id, item_named(ann, "Eggs and toast")))
        :pause => cook.send(Server.diner.set_taking_orders(false))
        :check_in => ann.send(Server.arrivals.set_arrived(eggs.id, true))
        :check_out => ann.send(Server.arrivals.set_arrived(eggs.id, false))
        :start => cook.send(starting(eggs))
        :cool => wait(9m)
        :end_the_other => ann.send(Server.orders.cancel(Seen.of(current(ann, other.id))))
      }

      wait(3s)
      expect phone.value("Latest") == "11:10" and board.value("Tell the driver why") == "No eggs"
    }

    cook.send(Server.kitchen.hand_over(eggs.id))
    wait(3s)
    expect not phone.is_visible("Tell the cook") and not board.is_visible("Cancel it")
  })
}

fn current(driver: TestClient, id: Str) -> Ticket {
  copy (driver.send(Server.orders.open()).first_where(it => it.id == id) else panic("it's open"))
}

test "a cook is stopped once from canceling an order that has changed" with scenarios, test_tabs {
  is_in_dialog = each(false, true)
  play(() => {
    (cook, ann) = (cook_with_menu(), joined("ann"))
    checking_in =
      Server.arrivals.set_arrived(order_dish(ann, "Fries", between("09:10", "09:15")).id, true)
    tab = cook.open_tab("/kitchen")
    if not is_in_dialog { ann.send(checking_in) }
    wait(3s)
    tab.click("More on Fries for ann")
    tab.click("Cancel the order…")
    tab.type("Tell the driver why", "We missed you.")
    if is_in_dialog { ann.send(checking_in) }
    wait(3s)

    tab.click("Cancel it")
    expect cook.send(Server.kitchen.board()).size == 1
    wait(1s)
    tab.click("Cancel it")
    expect cook.send(Server.kitchen.board()).is_empty()
  })
}
