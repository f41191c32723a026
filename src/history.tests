// Orders that have ended, as the cook and their driver see them.
import calls { Seen }
import test_tabs { css }
import server/scenarios { TestClient, wait }
import ../share/samples { at, between }
import ../share/timing { ArrivalWindow }
import ./kitchen
import ./main { play, wait_until }
import ./orders
import ./scenes/actions { cook_with_menu, first_ticket, order_dish, starting }
import ./scenes/users { joined }

// Ann has stew on the first day. On the second she has chili, and two of her orders are canceled.
fn serve_two_days(cook: TestClient, ann: TestClient) {
  stew = order_dish(ann, "Beef stew", between("10:00", "11:00"))
  cook.send(starting(stew))
  cook.send(Server.kitchen.hand_over(stew.id))
  wait(24h)

  window = ArrivalWindow { earliest: at("10:00") + 24h, latest: at("10:10") + 24h }
  chili = order_dish(ann, "Three-bean chili", window)
  ann.send(Server.orders.cancel(Seen.of(order_dish(ann, "Fries", window))))
  wait(1m)
  cook.send(Server.kitchen.cancel(Seen.of(order_dish(ann, "Eggs and toast", window)), "No eggs."))
  wait(1m)
  cook.send(starting(chili))
  cook.send(Server.kitchen.hand_over(chili.id))
}

test "the cook's history lists a week, and totals only today" with scenarios, test_tabs {
  play(() => {
    cook = cook_with_menu()
    serve_two_days(cook, joined("ann"))
    tab = cook.open_tab("/history")
    expect tab.texts(css(".stats dd")) == ["1", "$9.75", "2"]
    expect tab.texts(css("tbody tr")) == [
      "Three-bean chili ann 9:02 AM Handed over $9.75",
      "Eggs and toast ann 9:01 AM Canceled by the kitchen: No eggs. $7.25",
      "Fries ann 9:00 AM Canceled by the driver $4.00",
      "Beef stew ann 9:00 AM yesterday Handed over $11.50",
    ]

    tab.close()
    wait(145h)
    expect cook.send(Server.kitchen.last_week()).size == 3
  })
}

test "a driver sees their past orders, and is alerted to a cancellation" with scenarios, test_tabs {
  set_time_limit(120s)
  play(() => {
    (cook, ann) = (cook_with_menu(), joined("ann"))
    serve_two_days(cook, ann)
    expect cook.send(Server.orders.past()).is_empty()

    tab = ann.open_tab("/orders")
    expect tab.texts(css(".past .dish-name"))
      == ["Three-bean chili", "Eggs and toast", "Fries", "Beef stew"]
    expect tab.texts(css("main .alert")) == ["The kitchen canceled your Eggs and toast: “No eggs.”"]
    wait(2h)
    expect tab.count(css("main .alert")) == 0 and tab.is_visible("Canceled by you")
  })
}

test "an overdue driver with no order left is told why as they open the app"
    with scenarios, test_tabs {
  play(() => {
    (cook, ann) = (cook_with_menu(), joined("ann"))
    fries = order_dish(ann, "Fries", between("09:10", "09:15"))
    wait(30m)
    cook.send(Server.kitchen.cancel(Seen.of(fries), "We missed you."))
    expect ann.open_tab("/").is_visible("The kitchen canceled your Fries: “We missed you.”")
  })
}

test "a cancellation's alert lasts until the window ends, and for at least an hour"
    with scenarios, test_tabs {
  (latest, last_minute) = each(("09:50", "10:00"), ("11:30", "11:30"))
  play(() => {
    (cook, ann) = (cook_with_menu(), joined("ann"))
    stew = order_dish(ann, "Beef stew", between("09:45", latest))
    cook.send(Server.kitchen.cancel(Seen.of(stew), "No stew."))
    wait_until(last_minute)
    tab = ann.open_tab("/orders")
    expect tab.count(css("main .alert")) == 1
    wait(70s)
    expect tab.count(css("main .alert")) == 0
  })
}

test "a dish that's canceled long after it was ready is dated then, and so is its alert"
    with scenarios, test_tabs {
  play(() => {
    (cook, ann) = (cook_with_menu(), joined("ann"))
    cook.send(starting(order_dish(ann, "Fries", between("09:07", "09:12"))))
    wait_until("10:30")
    cook.send(Server.kitchen.cancel(Seen.of(first_ticket(cook)), "We missed you."))

    wait_until("11:29")
    expect cook.open_tab("/history").texts(css("tbody tr"))
      == ["Fries ann 10:30 AM Canceled by the kitchen: We missed you. $4.00"]
    phone = ann.open_tab("/orders")
    expect phone.texts(css(".past li > small")) == ["10:30 AM"]
    expect phone.texts(css("main .alert")) == ["The kitchen canceled your Fries: “We missed you.”"]
    wait_until("11:32")
    expect phone.count(css("main .alert")) == 0
  })
}

test "a driver's past orders are the ten that ended last" with scenarios {
  play(() => {
    (_, ann) = (cook_with_menu(), joined("ann"))
    for number in 1..=11 {
      ann.send(
        Server.orders.cancel(
          Seen.of(order_dish(ann, "Fries", between("10:00", "10:05"), "{number}"))
        )
      )
    }

    expect ann.send(Server.orders.past()).map(ticket => ticket.note).join(" ")
      == "11 10 9 8 7 6 5 4 3 2"
  })
}
