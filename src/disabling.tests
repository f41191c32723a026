// What disabling someone does to their orders.
import calls { Seen }
import tasks
import test_tabs { BrowserTab, css }
import server/scenarios { TestClient, becomes_true, wait }
import ../share/samples { between }
import ./kitchen
import ./main { play, wait_until }
import ./orders
import ./people
import ./scenes/actions { cook_with_menu, item_named, order_dish, starting }
import ./scenes/screens { lane }
import ./scenes/users { id_of, joined, signed_in }

fn choose_for_ann(office: BrowserTab, action: Str) {
  office.click("Change ann@example.com")
  office.click(action)
}

// The dishes on the tickets that are marked "Account disabled".
fn marked(board: BrowserTab) -> List<Text> {
  expect board.texts(css(".ticket .badge")).all(text => text == "Account disabled")
  board.texts(css(".ticket:has(.badge) .dish-name"))
}

test "disabling a driver cancels her waiting chili, and marks her started stew until she's enabled"
    with scenarios, test_tabs {
  play(() => {
    (cook, ann, window) = (cook_with_menu(), joined("ann"), between("10:00", "11:00"))
    stew = order_dish(ann, "Beef stew", window)
    _ = order_dish(ann, "Three-bean chili", window)
    bobs = order_dish(joined("bob"), "Chicken pot pie", window)
    wait_until("09:20")
    cook.send(starting(stew))
    wait_until("09:21")

    (office, before) = (cook.open_tab("/people"), cook.send(Server.kitchen.board()))
    choose_for_ann(office, "Disable")
    expect office.has_text(css("dialog"), "This will cancel 1 order that hasn't been started.")
    office.click("Don't disable")
    expect cook.send(Server.kitchen.board()) == before and ann.send(Server.orders.open()).size == 2

    choose_for_ann(office, "Disable")
    office.click("Disable and cancel")
    expect ann.send(Server.orders.open()) fails e and e.kind is :signed_out
    office.click("History")
    expect office.texts(css("tbody tr"))
      == ["Three-bean chili ann 9:21 AM Canceled by the kitchen: Account disabled $9.75"]
    office.close()

    wait_until("10:01")
    board = cook.open_tab("/kitchen")
    expect marked(board) == ["Beef stew"]
    expect lane(board, "Ready") == ["Good until 1:00 PM 2 h 59 min left"]

    choose_for_ann(cook.open_tab("/people"), "Enable")
    expect becomes_true(5s, () => marked(board).is_empty())
    expect board.texts(css(".ticket .dish-name")) == ["Chicken pot pie", "Beef stew"]
    expect cook.send(Server.kitchen.board()).has(bobs)
  })
}

test "a disabled driver's started dish can still be handed over or canceled" with scenarios {
  is_handed_over = each(true, false)
  play(() => {
    (cook, ann) = (cook_with_menu(), joined("ann"))
    cook.send(starting(order_dish(ann, "Beef stew", between("10:00", "11:00"))))
    stew = copy cook.send(Server.kitchen.board())[0]
    cook.send(Server.people.set_disabled(id_of(cook, "ann"), true))
    cook.send(
      if is_handed_over {
        Server.kitchen.hand_over(stew.id)
      } else {
        Server.kitchen.cancel(Seen.of(stew), "Gone")
      }
    )

    expect cook.send(Server.kitchen.board()).is_empty()
  })
}

test "a disabled driver's food isn't due to be cooked" with scenarios, test_tabs {
  play(() => {
    cook = cook_with_menu()
    _ = order_dish(joined("ann"), "Fries", between("09:07", "09:12"))
    cook.send(Server.people.set_disabled(id_of(cook, "ann"), true))
    wait(2m)
    expect not cook.open_tab("/kitchen").is_visible("Start cooking")
  })
}

test "a cook who was asked about fewer orders than there now are is asked again"
    with scenarios, test_tabs {
  play(() => {
    (cook, ann) = (cook_with_menu(), joined("ann"))
    _ = order_dish(ann, "Beef stew", between("10:00", "11:00"))
    office = cook.open_tab("/people")
    choose_for_ann(office, "Disable")
    _ = order_dish(ann, "Fries", between("18:00", "18:05"))
    office.click("Disable and cancel")
    expect office.has_text(css("body"), "Their orders have just changed, so they weren't disabled.")
    expect ann.send(Server.orders.open()).size == 2

    wait(1s)
    choose_for_ann(office, "Disable")
    expect office.has_text(css("dialog"), "This will cancel 2 orders that haven't been started.")
    office.click("Disable and cancel")
    expect cook.send(Server.kitchen.board()).is_empty()
  })
}

test "a cook who may not disable someone cancels nothing of theirs" with scenarios {
  play(() => {
    (cook, admin) = (cook_with_menu(), signed_in("admin"))
    stew = order_dish(admin, "Beef stew", between("10:00", "11:00"))
    expect cook.send(Server.people.set_disabled(id_of(cook, "admin"), true)) fails e
      and e.kind is :forbidden
    expect admin.send(Server.orders.open()) == [stew]
  })
}

test "an order and a start that race with a disabling leave nothing waiting" with scenarios {
  play(() => {
    (cook, admin, ann) = (cook_with_menu(), signed_in("admin"), joined("ann"))
    stew = order_dish(ann, "Beef stew", between("10:00", "11:00"))
    placing = Server.orders.place(between("12:00", "12:05"), [item_named(ann, "Fries")], "")
    disabling = Server.people.set_disabled(id_of(admin, "ann"), true)
    simulate(only: [], () => {
      statuses = tasks.map_index(3, i => match i {
        0 => cook.post_call(starting(stew)).status()
        1 => ann.post_call(placing).status()
        else => admin.post_call(disabling).status()
      })

      left = cook.send(Server.kitchen.board())
      expect statuses[2] == 200 and left.all(ticket => ticket.meal.is_started())
      expect left.size == if statuses[0] == 200 { 1 } else { 0 }
    })
  })
}
