// What someone has entered in a dialog, while the orders behind it change.
import calls { Seen }
import test_tabs { css }
import server/scenarios { wait }
import ../share/timing { between }
import ./account { joined }
import ./kitchen { first_ticket, starting }
import ./main { play }
import ./menu { cook_with_menu }
import ./orders { order_dish }

test "a driver's new window outlasts the first dish at their stop" with scenarios, test_tabs {
  play(() => {
    (cook, ann) = (cook_with_menu(), joined("ann"))
    fries = order_dish(ann, "Fries", between("10:00", "10:10"))
    _ = order_dish(ann, "Beef stew", between("10:00", "10:10"))
    tab = ann.open_tab("/orders")
    tab.click("Change window")
    tab.click("15 min later")
    cook.send(Server.kitchen.cancel(Seen.of(fries), "No fries"))
    wait(5s)
    expect tab.texts(css("dialog .dish-name")) == ["Beef stew"]
    tab.click("Tell the cook")
    expect first_ticket(cook).meal.window == between("10:15", "10:25")
  })
}

test "a cook's reason for canceling outlasts the dish's cooking" with scenarios, test_tabs {
  play(() => {
    (cook, ann) = (cook_with_menu(), joined("ann"))
    cook.send(starting(order_dish(ann, "Fries", between("09:07", "09:12"))))
    wait(6m)
    tab = cook.open_tab("/kitchen")
    tab.click("More on Fries for ann")
    tab.click("Cancel the order…")
    tab.type("Tell the driver why", "They burnt.")
    wait(70s)
    expect tab.count(css(".stage-ready")) == 1 and tab.is_visible("Cancel Fries for ann?")
    tab.click("Cancel it")
    expect ann.send(Server.orders.past())[0].ending?.outcome == :canceled_by_cook("They burnt.")
  })
}
