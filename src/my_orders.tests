// The screen where a driver follows their orders.
import test_tabs { BrowserTab, css }
import server/scenarios { becomes_true, wait }
import ../share/samples { between }
import ./arrivals
import ./diner
import ./main { play, wait_until }
import ./scenes/actions { cook_with_menu, first_ticket, moving, order_dish, starting }
import ./scenes/screens { previews, verdicts }
import ./scenes/users { joined }

test "orders are grouped into stops, each with its window and total" with scenarios, test_tabs {
  play(() => {
    (_, ann) = (cook_with_menu(), joined("ann"))
    _ = order_dish(joined("bo"), "Cheeseburger", between("10:00", "10:10"))
    _ = order_dish(ann, "Beef stew", between("18:00", "20:00"))
    for name in ["Eggs and toast", "Fries"] { _ = order_dish(ann, name, between("10:00", "10:10")) }

    tab = ann.open_tab("/orders")
    expect tab.texts(css(".road-sign"))
      == ["Arriving 10:00 AM – 10:10 AM $11.25 to pay", "Arriving 6:00 PM – 8:00 PM $11.50 to pay"]
    tab.click("Cancel Eggs and toast")
    tab.click("Cancel it")
    expect tab.texts(css(".order .dish-name")) == ["Fries", "Beef stew"]
    expect tab.is_visible("$4.00 to pay")
  })
}

test "the timeline draws the cooking, the keeping and the window to scale"
    with scenarios, test_tabs {
  play(() => {
    (_, ann) = (cook_with_menu(), joined("ann"))
    _ = order_dish(ann, "Fries", between("10:00", "10:04"))
    tab = ann.open_tab("/orders")
    expect tab.is_visible("Cooks from 9:54 AM") and tab.is_visible("Good 10:00 AM – 10:10 AM")

    // The whole track is 16 minutes.
    expect tab.attribute(css(".track .bar-cooking"), "style") == "left: 0%; width: 37.5%;"
    expect tab.attribute(css(".track .bar-good"), "style") == "left: 37.5%; width: 62.5%;"
    expect tab.attribute(css(".track .bar-window"), "style") == "left: 37.5%; width: 25%;"
  })
}

test "a driver watches their dish cook, wait, and pass its best" with scenarios, test_tabs {
  play(() => {
    (cook, ann) = (cook_with_menu(), joined("ann"))
    fries = order_dish(ann, "Fries", between("09:07", "09:12"))
    tab = ann.open_tab("/orders")
    expect tab.is_visible("Not started")

    cook.send(starting(fries))
    expect becomes_true(5s, () => tab.is_visible("Cooking"))
    expect verdicts(tab) == ["Suits your window."] and not tab.is_visible("Cancel Fries")
    wait(8m)
    expect tab.is_visible("Ready")
    wait(10m)
    expect tab.is_visible("Past its best")
      and verdicts(tab)[0].starts_with("Your window has passed.")
  })
}

test "a driver who checks in early is asked first, and can take it back" with scenarios, test_tabs {
  play(() => {
    (cook, ann) = (cook_with_menu(), joined("ann"))
    _ = order_dish(ann, "Fries", between("10:00", "10:10"))
    tab = ann.open_tab("/orders")
    tab.click("I'm here")
    expect not first_ticket(cook).meal.has_arrived()
    tab.click("Yes, I'm here")
    expect verdicts(tab) == ["The cook knows that you're here. It takes 6 min."]
    tab.click("I'm not here yet")
    expect verdicts(tab) == ["Suits your window."]
  })
}

test "a driver widens their window, is warned about the fries, and swaps them"
    with scenarios, test_tabs {
  play(() => {
    (cook, ann) = (cook_with_menu(), joined("ann"))
    for name in ["Beef stew", "Fries"] { _ = order_dish(ann, name, between("10:00", "10:10")) }
    tab = ann.open_tab("/orders")
    tab.click("Change window")
    tab.click("1 h")
    warning = "Only keeps 10 min, so it can't cover your window. It will be ready at 10:50 AM, and you may have to wait."
    expect previews(tab) == ["Suits your window.", warning]
    expect first_ticket(cook).meal.window == between("10:00", "10:10")

    tab.click("Tell the cook")
    expect verdicts(tab) == ["Suits your window.", warning]
    tab.click("Swap Fries")
    expect tab.texts(css("dialog .dish-name"))
      == ["Beef stew", "Three-bean chili", "Chicken pot pie"]
    tab.click("Swap to Chicken pot pie")
    expect verdicts(tab) == ["Suits your window.", "Suits your window."]
    expect tab.is_visible("$23.50 to pay")
  })
}

test "a started dish keeps its times while the driver tries new windows" with scenarios, test_tabs {
  play(() => {
    (cook, ann) = (cook_with_menu(), joined("ann"))
    cook.send(starting(order_dish(ann, "Beef stew", between("10:00", "11:00"))))
    tab = ann.open_tab("/orders")
    tab.click("Change window")
    tab.type("Earliest", "09:30")
    expect previews(tab) == ["Won't be ready until 9:40 AM, so you may have to wait."]
    tab.type("Latest", "13:00")
    expect previews(tab) == ["Won't be ready until 9:40 AM, and is only good until 12:40 PM."]
    tab.type("Earliest", "12:00")
    tab.click("Tell the cook")
    expect verdicts(tab) == ["Only good until 12:40 PM, which is before your window ends."]
    expect tab.is_visible("Good 9:40 AM – 12:40 PM") and not tab.is_visible("Swap Beef stew")
  })
}

test "a driver who is choosing a swap as the cook starts is told so" with scenarios, test_tabs {
  play(() => {
    (cook, ann) = (cook_with_menu(), joined("ann"))
    stew = order_dish(ann, "Beef stew", between("10:00", "11:00"))
    tab = ann.open_tab("/orders")
    tab.click("Swap Beef stew")
    cook.send(starting(stew))
    wait(2s)
    tab.click("Swap to Three-bean chili")
    expect tab.has_text(css("body"), "The cook has started that dish, so it can't be swapped")
  })
}

test "a driver at the diner is told when to come to the counter" with scenarios, test_tabs {
  play(() => {
    (cook, ann) = (cook_with_menu(), joined("ann"))
    cook.send(starting(order_dish(ann, "Fries", between("09:07", "09:12"))))
    tab = ann.open_tab("/orders")
    tab.click("I'm here")
    expect verdicts(tab) == ["It will be ready at 9:06 AM."]
    wait(8m)
    expect verdicts(tab) == ["It's ready. Come to the counter."]
  })
}

test "a revision doesn't overwrite one from another device" with scenarios, test_tabs {
  play(() => {
    (cook, ann, was) = (cook_with_menu(), joined("ann"), between("10:00", "11:00"))
    _ = order_dish(ann, "Beef stew", was)
    tab = ann.open_tab("/orders")
    tab.click("Change window")
    ann.send(moving(ann, was, between("12:00", "13:00")))
    wait(2s)
    tab.click("15 min later")
    tab.click("Tell the cook")
    expect tab.has_text(css("dialog"), "Your orders have changed. Look at them again first.")
    expect first_ticket(cook).meal.window == between("12:00", "13:00")
  })
}

test "windows that only begin together are separate stops" with scenarios, test_tabs {
  play(() => {
    (_, ann) = (cook_with_menu(), joined("ann"))
    _ = order_dish(ann, "Fries", between("10:00", "10:10"))
    _ = order_dish(ann, "Beef stew", between("10:00", "12:00"))
    expect ann.open_tab("/orders").texts(css(".road-sign"))
      == ["Arriving 10:00 AM – 10:10 AM $4.00 to pay", "Arriving 10:00 AM – 12:00 PM $11.50 to pay"]
  })
}

test "a waiting dish is called late once a new window leaves too little time to cook it"
    with scenarios, test_tabs {
  play(() => {
    (cook, ann, was) = (cook_with_menu(), joined("ann"), between("10:00", "10:10"))
    _ = order_dish(ann, "Fries", was)
    ann.send(moving(ann, was, between("09:06", "09:16")))
    (phone, board) = (ann.open_tab("/orders"), cook.open_tab("/kitchen"))
    expect verdicts(phone) == ["Suits your window."] and board.count(css(".trouble")) == 0

    wait_until("09:01:10")
    expect phone.texts(css(".verdict.danger"))
      == ["Won't be ready until 9:07 AM, so you may have to wait."]
    expect board.texts(css(".trouble")) == ["The driver may arrive before it's ready."]
  })
}

test "a check-in ends the swaps, and a preview shows what a new window would undo"
    with scenarios, test_tabs {
  play(() => {
    (cook, ann) = (cook_with_menu(), joined("ann"))
    stew = order_dish(ann, "Beef stew", between("10:00", "12:00"))
    tab = ann.open_tab("/orders")
    tab.click("Swap Beef stew")
    expect tab.texts(css("dialog .dish-name")) == ["Three-bean chili"]

    cook.send(Server.arrivals.set_arrived(stew.id, true))
    expect becomes_true(5s, () => tab.count(css("dialog .dish-name")) == 0)
    tab.click("Keep my dish")
    expect tab.is_visible("Cancel Beef stew") and not tab.is_visible("Swap Beef stew")
    tab.click("Change window")
    expect previews(tab) == ["Suits your window."]
  })
}

test "the timeline stretches to a window that outlasts its dish" with scenarios, test_tabs {
  play(() => {
    (cook, ann, was) = (cook_with_menu(), joined("ann"), between("09:07", "09:12"))
    cook.send(starting(order_dish(ann, "Fries", was)))
    ann.send(moving(ann, was, between("14:00", "19:00")))
    tab = ann.open_tab("/orders")
    expect tab.attribute(css(".track .bar-window"), "style") == "left: 50%; width: 50%;"
  })
}

test "during a pause, a driver can still swap a dish and change their window"
    with scenarios, test_tabs {
  play(() => {
    (cook, ann) = (cook_with_menu(), joined("ann"))
    _ = order_dish(ann, "Beef stew", between("10:00", "11:00"))
    cook.send(Server.diner.set_taking_orders(false))
    phone = ann.open_tab("/orders")
    for target in ["Swap Beef stew", "Swap to Three-bean chili"] { phone.click(target) }
    for target in ["Change window", "15 min later", "Tell the cook"] { phone.click(target) }
    expect phone.texts(css(".road-sign")) == ["Arriving 10:15 AM – 11:15 AM $9.75 to pay"]

    board = cook.open_tab("/kitchen")
    expect board.is_visible("Start at 9:50 AM")
    expect board.is_visible("Changed from 10:00 AM – 11:00 AM")
  })
}

test "a driver who checks in 16 minutes early is asked first, and a minute later isn't"
    with scenarios, test_tabs {
  play(() => {
    (cook, ann) = (cook_with_menu(), joined("ann"))
    _ = order_dish(ann, "Fries", between("09:16", "09:20"))
    phone = ann.open_tab("/orders")
    phone.click("I'm here")
    expect phone.is_visible("Are you at the diner?")
    phone.click("Cancel")
    expect phone.is_visible("Arriving") and not first_ticket(cook).meal.has_arrived()

    wait_until("09:01:10")
    phone.click("I'm here")
    expect phone.is_visible("You've pulled in") and not phone.is_visible("Are you at the diner?")
    expect cook.open_tab("/kitchen").texts(css(".whereabouts")) == ["Here since 9:01 AM"]
  })
}
