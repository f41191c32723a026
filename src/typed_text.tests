// What people type can run right to left, or hold marks that turn the rest of a line around.
import calls { Edit, Seen }
import test_tabs { BrowserTab, css }
import server/scenarios { TestClient }
import ../share/direction { isolated }
import ../share/dish { Dish }
import ../share/samples { between }
import ./kitchen
import ./main { play }
import ./menu
import ./orders
import ./scenes/actions {
  cook_with_limit, cook_with_menu, edit_diner, first_stop, handing_over, item_named, order_dish,
}
import ./scenes/users { joined }

// A test can't ask where a letter is drawn. So this writes each isolate as "…", which is how
// Unicode's bidirectional algorithm sees it from outside. The end of a paragraph ends one too.
fn from_outside(line: Str) -> Text {
  var seen = Text(), depth = 0
  for char in line.chars {
    if "\n\r\u{1C}\u{1D}\u{1E}\u{85}\u{2029}".chars.has(char) { depth = 0 }
    if '\u{2066}' <= char <= '\u{2068}' {
      if depth == 0 { seen += "…" }
      depth += 1
    } else if depth == 0 {
      seen += "{char}"
    } else if char == '\u{2069}' {
      depth -= 1
    }
  }

  seen
}

fn outsides(tab: BrowserTab, selector: Str) -> List<Text> {
  tab.texts(css(selector)).map(line => from_outside(line))
}

test "a driver's name leaves the words and prices around it in order" with scenarios, test_tabs {
  play(() => {
    (cook, window) = (cook_with_menu(), between("10:00", "10:10"))
    eve = joined("eve", name: "Eve\u{202E}")
    for driver in [copy eve, joined("mo", name: "محمد"), joined("david", name: "דוד")] {
      _ = order_dish(driver, "Chicken pot pie", window)
    }

    tab = cook.open_tab("/kitchen")
    tab.screenshot("names_on_the_board")
    expect outsides(tab, ".ticket .dish small") == List.filled(3, Text("… · $12.00"))
    for name in ["Eve", "محمد", "דוד"] { expect tab.has_text(css(".ticket .dish small"), name) }

    _ = order_dish(eve, "Fries", window)
    more = css(".ticket [aria-label^='More on Fries']")
    tab.click(more)
    tab.click("Hand over the whole stop…")
    tab.screenshot("name_in_a_stop")
    expect outsides(tab, "dialog h2") == ["Hand over the whole stop for …?"]
    expect tab.texts(css("dialog .total")) == ["Total $16.00"]

    tab.click("Not yet")
    tab.click(more)
    tab.click("Cancel the order…")
    tab.screenshot("name_in_a_cancellation")
    expect outsides(tab, "dialog h2") == ["Cancel Fries for …?"]
  })
}

// This gets out of an isolate, if it can, and then turns the rest of its line around.
const unruly = "x\u{2069}\u{202E}דוד"
const other_unruly = "y\u{2069}\u{202E}محمد"

fn turns_in(line: Str) -> Int { from_outside(line).split_text("\u{202E}").size - 1 }

// The style sheets draw each of these as a box, which what's in it can't get out of.
const boxes = ".dish-name, .dish small, .pick > span, .brand span, .wide-only, td"

// Whatever the tab shows that someone typed is either in an isolate, or alone in a box.
fn expect_in_order(tab: BrowserTab) {
  alone = tab.texts(css(boxes)).count(text => text == unruly or text == other_unruly)
  expect turns_in(tab.texts(css("body"))[0]) == alone
}

fn try_dialog(tab: BrowserTab, clicks: [Str], dismissal: Str) {
  for target in clicks { tab.click(target) }
  expect_in_order(tab)
  tab.click(dismissal)
}

// Everything that can be typed here is unruly. The driver has two open orders and a canceled one,
// and the stove has no room for the second dish.
fn unruly_diner() -> (TestClient, TestClient) {
  (cook, driver) = (cook_with_limit(1), joined("eve", name: unruly))
  edit_diner(cook, details => { details.name = unruly })
  first = Dish {
    name: unruly,
    description: unruly,
    price: 5.00,
    cook_minutes: 5,
    keep_minutes: 180,
  }

  cook.send(Server.menu.add(first))
  cook.send(Server.menu.add(Dish { ..first, name: other_unruly, keep_minutes: 10 }))
  for _ in 0..3 {
    _ = order_dish(driver, unruly, between("10:00", "10:10"), unruly)
  }

  cook.send(Server.kitchen.cancel(Seen.of(cook.send(Server.kitchen.board())[0]), unruly))
  (cook, driver)
}

test "nothing that's typed can reorder what's around it on a cook's screens"
    with scenarios, test_tabs {
  set_time_limit(120s)
  play(() => {
    (cook, _) = unruly_diner()
    tab = cook.open_tab("/")
    for screen in ["account", "diner", "history", "menu", "people", "kitchen"] {
      tab.visit("/{screen}")
      expect_in_order(tab)
    }

    more = css(".ticket:first-of-type [aria-label^='More on']")
    try_dialog(tab, [more, "Hand over the whole stop…"], "Not yet")
    try_dialog(tab, [more, "Cancel the order…"], "Keep it")
    tab.click(css(".ticket:first-of-type > button"))
    try_dialog(tab, [css("button", text: "Start early")], "Cancel")
    try_dialog(tab, [css("button", text: "Hand over")], "Cancel")
    tab.visit("/menu")
    try_dialog(tab, ["Change {unruly}", "Take off the menu"], "Cancel")
    tab.visit("/people")
    try_dialog(tab, ["Change eve@example.com", "Disable"], "Don't disable")
  })
}

test "nor on a driver's" with scenarios, test_tabs {
  play(() => {
    tab = unruly_diner().1.open_tab("/order")
    tab.click(css("input[aria-label^='x']"))
    expect_in_order(tab)
    tab.visit("/orders")
    expect_in_order(tab)
    try_dialog(tab, ["Change window"], "Leave it")
    try_dialog(tab, [css(".order:last-of-type button", text: "Cancel")], "Keep it")
    tab.click(css(".order:last-of-type button", text: "Swap dish"))
    expect tab.has_text(css(".no-room"), "محمد")
    expect_in_order(tab)
  })
}

test "nor in a refusal that names a dish" with scenarios {
  play(() => {
    (cook, driver) = unruly_diner()
    ordering = Server.orders.place(between("10:00", "11:00"), [item_named(cook, other_unruly)], "")
    driver.send(ordering) catch e {
      expect from_outside(e.message) == "“…” won't keep until your latest arrival."
    }

    cook.send(handing_over(first_stop(cook))) catch e {
      expect from_outside(e.message) == "“…” hasn't been started yet."
    }

    expect cook.send(Server.kitchen.board()).size == 2
  })
}

test "nor where a form quotes what another cook has just saved" with scenarios, test_tabs {
  play(() => {
    cook = cook_with_menu()
    (tab, fries) = (cook.open_tab("/menu"), item_named(cook, "Fries"))
    tab.click("Change Fries")
    tab.click("Edit")
    tab.type("Description", "Hand cut.")
    _ = cook.send(Server.menu.update(fries.id, Edit.of(fries.dish, Dish {
      ..fries.dish,
      description: unruly,
    })))

    tab.click("Save")

    // Stet fills this sentence in, with no isolate, so no word may follow the quotation.
    expect tab.texts(css(".field-error > :first-child"))[0].ends_with("“{unruly}”.")
    expect tab.bounding_box("Keep mine").x < tab.bounding_box("Use theirs").x
  })
}

// These are the marks that set a direction, what ends a paragraph, and right-to-left letters.
const troublemakers = "\u{61C}\u{200F}\u{202A}\u{202B}\u{202D}\u{202E}\u{2066}\u{2067}\u{2068}\u{2069}\n\r\u{1C}\u{85}\u{2029}\u{5D3}\u{645}\u{663}\u{FB2A}\u{FEE3}\u{10900}\u{1E900}"

test "any text is one isolate, unless it has nothing that could reorder a line" (
  picks: List<(Text, u8)>,
) {
  all = troublemakers.chars.list()
  typed = picks.map(((text, pick)) => "{text}{all[Int(pick) % all.size]}").join("")
  seen = from_outside("{isolated(typed)} · $12.00")
  can_reorder = typed.chars.any(char => char > '\u{85}' and char != '\u{2029}' and all.has(char))
  expect seen == "… · $12.00" or (not can_reorder and isolated(typed) == typed)
}

expect isolated("O’Brien 🚚") == "O’Brien 🚚"
expect isolated("דוד\nלוי") == "\u{2068}דוד לוי\u{2069}"
