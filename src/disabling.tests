// What disabling someone does to their orders.
import calls { Seen }
import test_tabs { BrowserTab, css }
import server/scenarios { TestClient, becomes_true, wait }
import ../share/timing { between }
import ./account { joined }
import ./board { lane }
import ./kitchen { starting }
import ./main { play, wait_until }
import ./menu { cook_with_menu }
import ./orders { order_dish }
import ./people { id_of }

fn choose_for_ann(office: BrowserTab, action: Str) {
  office.click("Change ann@example.com")
  office.click(action)
}

// The dishes on the tickets that are marked "Account disabled".
fn marked(board: BrowserTab) -> List<Text> {
  expect board.texts(css(".ticket .badge")).all(text => text == "Account disabled")
  board.texts(css(".ticket:has(.badge) .dish-name"))
}

test "disabling a driver cancels her waiting chili, and marks her started stew until she's enabled"
    with scenarios, test_tabs {
  play(() => {
    (cook, ann, window) = (cook_with_menu(), joined("ann"), between("10:00", "11:00"))
    stew = order_dish(ann, "Beef stew", window)
    _ = order_dish(ann, "Three-bean chili", window)
    bobs = order_dish(joined("bob"), "Chicken pot pie", window)
    wait_until("09:20")
    cook.send(starting(stew))
    wait_until("09:21")

    (office, before) = (cook.open_tab("/people"), cook.send(Server.kitchen.board()))
    choose_for_ann(office, "Disable")
    expect office.has_text(css("dialog"), "This will cancel 1 order that hasn't been started.")
    office.click("Keep them")
    expect cook.send(Server.kitchen.board()) == before and ann.send(Server.orders.open()).size == 2

    choose_for_ann(office, "Disable")
    office.click("Disable and cancel")
    expect ann.send(Server.orders.open()) fails e and e.kind is :signed_out
    office.click("History")
    expect office.texts(css("tbody tr"))
      == ["Three-bean chili ann 9:21 AM Canceled by the kitchen: Account disabled $9.75"]
    office.close()

    wait_until("10:01")
    board = cook.open_tab("/kitchen")
    expect marked(board) == ["Beef stew"]
    expect lane(board, "Ready") == ["Good until 1:00 PM 2 h 59 min left"]

    choose_for_ann(cook.open_tab("/people"), "Enable")
    expect becomes_true(5s, () => marked(board).is_empty())
    expect board.texts(css(".ticket .dish-name")) == ["Chicken pot pie", "Beef stew"]
    expect cook.send(Server.kitchen.board()).has(bobs)
  })
}

test "a disabled driver's started dish can still be handed over or canceled" with scenarios {
  is_handed_over = each(true, false)
  play(() => {
    (cook, ann) = (cook_with_menu(), joined("ann"))
    cook.send(starting(order_dish(ann, "Beef stew", between("10:00", "11:00"))))
    stew = copy cook.send(Server.kitchen.board())[0]
    cook.send(Server.people.set_disabled(id_of(cook, "ann"), true))
    cook.send(
      if is_handed_over {
        Server.kitchen.hand_over(stew.id)
      } else {
        Server.kitchen.cancel(Seen.of(stew), "Gone")
      }
    )

    expect cook.send(Server.kitchen.board()).is_empty()
  })
}

test "a disabled driver's food isn't due to be cooked" with scenarios, test_tabs {
  play(() => {
    cook = cook_with_menu()
    _ = order_dish(joined("ann"), "Fries", between("09:07", "09:12"))
    cook.send(Server.people.set_disabled(id_of(cook, "ann"), true))
    wait(2m)
    expect not cook.open_tab("/kitchen").is_visible("Start cooking")
  })
}
