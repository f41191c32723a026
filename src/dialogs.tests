// What someone has entered in a dialog, while the orders behind it change.
import calls { Seen }
import test_tabs { css }
import server/scenarios { TestClient, wait }
import ../share/timing { between }
import ./account { joined }
import ./arrivals
import ./diner
import ./kitchen { first_ticket, starting }
import ./main { play }
import ./menu { cook_with_menu, item_named }
import ./orders { order_dish }
import ./tickets { Ticket }

test "a driver's new window outlasts the first dish at their stop" with scenarios, test_tabs {
  play(() => {
    (cook, ann) = (cook_with_menu(), joined("ann"))
    fries = order_dish(ann, "Fries", between("10:00", "10:10"))
    _ = order_dish(ann, "Beef stew", between("10:00", "10:10"))
    tab = ann.open_tab("/orders")
    tab.click("Change window")
    tab.click("15 min later")
    cook.send(Server.kitchen.cancel(Seen.of(fries), "No fries"))
    wait(5s)
    expect tab.texts(css("dialog .dish-name")) == ["Beef stew"]
    tab.click("Tell the cook")
    expect first_ticket(cook).meal.window == between("10:15", "10:25")
  })
}

test "a cook's reason for canceling outlasts the dish's cooking" with scenarios, test_tabs {
  play(() => {
    (cook, ann) = (cook_with_menu(), joined("ann"))
    cook.send(starting(order_dish(ann, "Fries", between("09:07", "09:12"))))
    wait(6m)
    tab = cook.open_tab("/kitchen")
    tab.click("More on Fries for ann")
    tab.click("Cancel the order…")
    tab.type("Tell the driver why", "They burnt.")
    wait(70s)
    expect tab.count(css(".stage-ready")) == 1 and tab.is_visible("Cancel Fries for ann?")
    tab.click("Cancel it")
    expect ann.send(Server.orders.past())[0].ending?.outcome == :canceled_by_cook("They burnt.")
  })
}

type Event = order | swap | pause | check_in | check_out | start | cool | end_the_other

const lives: List<List<Event>> = [
  [:order, :swap, :pause, :check_in, :check_out, :start, :cool, :cool, :cool, :end_the_other],
  [:end_the_other, :order, :check_in, :start, :cool, :check_out],
]

test "a dialog keeps what was entered through all that can happen, until its orders have ended"
    with scenarios, test_tabs {
  set_time_limit(120s)
  life = lives[each(0..lives.size)]
  play(() => {
    (cook, ann, window) = (cook_with_menu(), joined("ann"), between("09:10", "09:12"))
    (other, eggs) = (order_dish(ann, "Fries", window), order_dish(ann, "Eggs and toast", window))
    (phone, board) = (ann.open_tab("/orders"), cook.open_tab("/kitchen"))
    phone.click("Change window")
    phone.click("2 h")
    board.click("More on Eggs and toast for ann")
    board.click("Cancel the order…")
    board.type("Tell the driver why", "No eggs")

    for event in life {
      match event {
        :order => { _ = order_dish(ann, "Beef stew", between("11:00", "12:00")) }
        :swap => ann.send(Server.orders.swap(other.id, item_named(ann, "Eggs and toast")))
        :pause => cook.send(Server.diner.set_taking_orders(false))
        :check_in => ann.send(Server.arrivals.set_arrived(eggs.id, true))
        :check_out => ann.send(Server.arrivals.set_arrived(eggs.id, false))
        :start => cook.send(starting(eggs))
        :cool => wait(9m)
        :end_the_other => ann.send(Server.orders.cancel(Seen.of(current(ann, other.id))))
      }

      wait(3s)
      expect phone.value("Latest") == "11:10" and board.value("Tell the driver why") == "No eggs"
    }

    cook.send(Server.kitchen.hand_over(eggs.id))
    wait(3s)
    expect not phone.is_visible("Tell the cook") and not board.is_visible("Cancel it")
  })
}

fn current(driver: TestClient, id: Str) -> Ticket {
  copy (driver.send(Server.orders.open()).first_where(it => it.id == id) else panic("it's open"))
}

test "a cook is stopped once from canceling an order that has changed" with scenarios, test_tabs {
  is_in_dialog = each(false, true)
  play(() => {
    (cook, ann) = (cook_with_menu(), joined("ann"))
    checking_in =
      Server.arrivals.set_arrived(order_dish(ann, "Fries", between("09:10", "09:15")).id, true)
    tab = cook.open_tab("/kitchen")
    if not is_in_dialog { ann.send(checking_in) }
    wait(3s)
    tab.click("More on Fries for ann")
    tab.click("Cancel the order…")
    tab.type("Tell the driver why", "We missed you.")
    if is_in_dialog { ann.send(checking_in) }
    wait(3s)

    tab.click("Cancel it")
    expect cook.send(Server.kitchen.board()).size == 1
    wait(1s)
    tab.click("Cancel it")
    expect cook.send(Server.kitchen.board()).is_empty()
  })
}
