// A press that comes just as someone else's change reaches the screen.
import test_tabs { BrowserTab, css }
import server/scenarios { TestClient, becomes_true, wait }
import ../share/timing { between }
import ./account { joined }
import ./arrivals
import ./kitchen { first_ticket }
import ./main { play }
import ./menu { cook_with_menu }
import ./orders { order_dish }

const dropped =
  "That changed just as you pressed it, so nothing was done. Please check it and press again."

test "a cook who checks a driver in just as she does leaves her checked in, and can then undo it"
    with scenarios, test_tabs {
  play(() => {
    (cook, ann) = (cook_with_menu(), joined("ann"))
    stew = order_dish(ann, "Beef stew", between("10:00", "10:10"))
    tab = cook.open_tab("/kitchen")
    tab.click("More on Beef stew for ann")
    tab.hover("The driver is here")
    wait(2s)
    ann.send(Server.arrivals.set_arrived(stew.id, true))
    arrival = first_ticket(cook).meal.arrived_at
    expect becomes_true(5s, () => tab.is_visible("The driver isn't here"))
    wait(200ms)
    tab.pointer_down()
    tab.pointer_up()
    wait(1s)
    expect arrival is not none and first_ticket(cook).meal.arrived_at == arrival
    expect tab.is_visible(dropped)

    wait(4s)
    tab.click("More on Beef stew for ann")
    tab.click("The driver isn't here")
    expect not first_ticket(cook).meal.has_arrived()
  })
}

test "a cook who undoes a check-in just as its driver does leaves it undone"
    with scenarios, test_tabs {
  play(() => {
    (cook, ann) = (cook_with_menu(), joined("ann"))
    stew = order_dish(ann, "Beef stew", between("10:00", "10:10"))
    ann.send(Server.arrivals.set_arrived(stew.id, true))
    tab = cook.open_tab("/kitchen")
    tab.click("More on Beef stew for ann")
    tab.hover("The driver isn't here")
    wait(2s)
    ann.send(Server.arrivals.set_arrived(stew.id, false))
    expect becomes_true(5s, () => tab.is_visible("The driver is here"))
    wait(200ms)
    tab.pointer_down()
    tab.pointer_up()
    wait(1s)
    expect not first_ticket(cook).meal.has_arrived() and tab.is_visible(dropped)
  })
}
