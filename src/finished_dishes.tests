// What a driver on the road and the cook are told about a dish that's done.
import test_tabs { BrowserTab, css }
import server/scenarios { TestClient, wait }
import ../share/meal { Meal }
import ../share/samples { between }
import ../share/timing { ArrivalWindow }
import ./main { play, wait_until }
import ./scenes/actions { cook_with_menu, first_ticket, moving, order_dish, starting }
import ./scenes/screens { lane, previews, verdicts }
import ./scenes/users { joined }

const ready_and_keeps = "It's ready, and keeps for the rest of your window."

const window_has_passed =
  "Your window has passed. Change it, so that the cook knows when to expect you."

fn past_its_best_since(time: Str) -> Text {
  "It has been past its best since {time}. Have a word with the cook."
}

fn warnings(board: BrowserTab) -> List<Text> { board.texts(css(".trouble")) }

// Ann orders a dish, and the cook starts it at `start`. Returns the cook and Ann.
fn started(name: Str, window: ArrivalWindow, start: Str) -> (TestClient, TestClient) {
  (cook, ann) = (cook_with_menu(), joined("ann"))
  ticket = order_dish(ann, name, window)
  wait_until(start)
  cook.send(starting(ticket))
  (cook, ann)
}

test "a late start is warned of while the dish cooks, and not once it's ready"
    with scenarios, test_tabs {
  set_time_limit(120s)
  play(() => {
    (cook, ann) = started("Beef stew", between("10:00", "12:00"), "09:22")
    (phone, board) = (ann.open_tab("/orders"), cook.open_tab("/kitchen"))
    wait_until("09:42:10")
    expect verdicts(phone) == ["Won't be ready until 10:02 AM, so you may have to wait."]
    expect warnings(board) == ["The driver may arrive before it's ready."]

    wait_until("10:30:10")
    expect phone.is_visible("Ready") and phone.texts(css(".verdict.success")) == [ready_and_keeps]
    expect lane(board, "Ready") == ["Good until 1:02 PM 2 h 32 min left"]
    expect warnings(board).is_empty()
  })
}

test "a window that has passed is warned of, though the dish is ready" with scenarios, test_tabs {
  play(() => {
    (cook, ann) = started("Beef stew", between("10:00", "12:00"), "09:22")
    wait_until("12:10")
    expect verdicts(ann.open_tab("/orders")) == [window_has_passed]
    expect warnings(cook.open_tab("/kitchen")) == ["The driver is overdue."]
  })
}

test "a ready dish that won't keep for a new window is only warned of that"
    with scenarios, test_tabs {
  play(() => {
    (cook, ann) = started("Beef stew", between("10:00", "12:00"), "09:22")
    was = first_ticket(cook).meal
    wait_until("10:30")
    phone = ann.open_tab("/orders")
    phone.click("Change window")
    phone.type("Latest", "13:02")
    expect previews(phone) == [ready_and_keeps]
    phone.type("Latest", "14:00")
    warning = "Only good until 1:02 PM, which is before your window ends."
    expect previews(phone) == [warning]

    phone.click("Tell the cook")
    expect phone.texts(css(".verdict.danger")) == [warning]
    expect warnings(cook.open_tab("/kitchen")) == ["It won't keep until the latest arrival."]
    expect phone.is_visible("Good 10:02 AM – 1:02 PM")
    expect first_ticket(cook).meal == Meal { ..was, window: between("10:00", "14:00") }
  })
}

test "a ready dish suits a window that began before it was done, whenever it was started"
    with scenarios, test_tabs {
  start = each("09:10", "09:20", "09:22")
  play(() => {
    (cook, ann) = started("Beef stew", between("10:00", "12:00"), start)
    wait_until("10:30")
    phone = ann.open_tab("/orders")
    expect verdicts(phone) == [ready_and_keeps]
    phone.click("Change window")
    phone.click("15 min earlier")
    expect previews(phone) == [ready_and_keeps]

    phone.click("Tell the cook")
    expect phone.is_visible("9:45 AM – 11:45 AM") and verdicts(phone) == [ready_and_keeps]
    expect warnings(cook.open_tab("/kitchen")).is_empty()
  })
}

test "stew that's past its best is said to be, and the cook is only told once"
    with scenarios, test_tabs {
  play(() => {
    was = between("10:00", "12:00")
    (cook, ann) = started("Beef stew", was, "09:22")
    wait_until("10:30")
    ann.send(moving(ann, was, between("10:00", "14:00")))
    wait_until("13:20")
    (phone, board) = (ann.open_tab("/orders"), cook.open_tab("/kitchen"))
    expect phone.texts(css(".verdict.danger")) == [past_its_best_since("1:02 PM")]
    expect lane(board, "Ready") == ["Past its best 18 min ago"] and warnings(board).is_empty()

    phone.click("Change window")
    phone.type("Latest", "13:20")
    expect previews(phone) == [past_its_best_since("1:02 PM")]
    phone.type("Latest", "13:19")
    expect previews(phone) == [window_has_passed]

    phone.click("Leave it")
    phone.click("I'm here")
    expect phone.texts(css(".verdict.danger"))
      == ["It has waited longer than it keeps. Have a word with the cook."]
  })
}

test "fries pass their best before a later window begins" with scenarios, test_tabs {
  play(() => {
    was = between("10:00", "10:10")
    (_, ann) = started("Fries", was, "09:54")
    ann.send(moving(ann, was, between("10:30", "11:00")))
    wait_until("10:05")
    phone = ann.open_tab("/orders")
    expect verdicts(phone) == ["Only good until 10:10 AM, which is before your window ends."]
    wait_until("10:20:10")
    expect verdicts(phone) == [past_its_best_since("10:10 AM")]
  })
}

// The claims end at choosing a sentence, so this checks what each screen draws, and the times in
// it.
test "every screen tells the truth about a finished dish, in each minute to the window's end"
    with scenarios, test_tabs {
  set_time_limit(120s)
  latest = each(18, 21)  // These numbers are all minutes past nine.
  play(() => {
    (cook, ann, was) = (cook_with_menu(), joined("ann"), between("09:08", "09:12"))
    fries = List.filled_by(3, _ => order_dish(ann, "Fries", was))
    starts = [1, 2, 3]  // early, on time and late
    for i, start in starts {
      wait_until("09:0{start}")
      cook.send(starting(fries[i]))
    }

    ann.send(moving(ann, was, between("09:08", "09:{latest}")))
    (phone, board) = (ann.open_tab("/orders"), cook.open_tab("/kitchen"))
    picker = ann.open_tab("/orders")
    picker.click("Change window")

    for now in 10..=latest {
      var for_driver = List<Text>(), for_cook = List<Text>()
      for start in starts {
        until = start + 6 + 10
        if until < now {
          for_driver.push(past_its_best_since("9:{until} AM"))
        } else if until < latest {
          for_driver.push("Only good until 9:{until} AM, which is before your window ends.")
          for_cook.push("It won't keep until the latest arrival.")
        } else {
          for_driver.push(ready_and_keeps)
        }
      }

      wait_until("09:{now}:10")
      expect verdicts(phone) == for_driver and previews(picker) == for_driver
      expect phone.texts(css(".verdict.success")) == for_driver.filter(it => it == ready_and_keeps)
      expect warnings(board) == for_cook
    }
  })
}
