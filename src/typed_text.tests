// What people type can run right to left, or hold marks that turn the rest of a line around.
import test_tabs { BrowserTab, css }
import server/scenarios { TestClient, anonymous, as_user, checkpoint }
import ../share/timing { between }
import ./account { mailed_code }
import ./main { play }
import ./menu { cook_with_menu }
import ./orders { order_dish }
import ./state { UserName }

fn driver_named(name: UserName, login: Str) -> TestClient {
  (email, since) = (Text("{login}@example.com"), checkpoint())
  _ = anonymous().post_call(Server.account.join(name, email, "a-password", none))
  joining = Server.account.join(name, email, "a-password", mailed_code(login, since))
  as_user(login).with_login(anonymous().post_call(joining))
}

// A test can't ask where a letter is drawn. So this writes each isolate as "…", which is how
// Unicode's bidirectional algorithm sees it from outside. The end of a paragraph ends one too.
fn from_outside(line: Str) -> Text {
  var seen = Text(), depth = 0
  for char in line.chars {
    if "\n\r\u{1C}\u{1D}\u{1E}\u{85}\u{2029}".chars.has(char) { depth = 0 }
    if '\u{2066}' <= char <= '\u{2068}' {
      if depth == 0 { seen += "…" }
      depth += 1
    } else if depth == 0 {
      seen += "{char}"
    } else if char == '\u{2069}' {
      depth -= 1
    }
  }

  seen
}

fn outsides(tab: BrowserTab, selector: Str) -> List<Text> {
  tab.texts(css(selector)).map(line => from_outside(line))
}

test "a driver's name leaves the words and prices around it in order" with scenarios, test_tabs {
  play(() => {
    (cook, window) = (cook_with_menu(), between("10:00", "10:10"))
    eve = driver_named("Eve\u{202E}", "eve")
    for driver in [copy eve, driver_named("محمد", "mo"), driver_named("דוד", "david")] {
      _ = order_dish(driver, "Chicken pot pie", window)
    }

    tab = cook.open_tab("/kitchen")
    tab.screenshot("names_on_the_board")
    expect outsides(tab, ".ticket .dish small") == List.filled(3, Text("… · $12.00"))
    for name in ["Eve", "محمد", "דוד"] { expect tab.has_text(css(".ticket .dish small"), name) }

    _ = order_dish(eve, "Fries", window)
    more = css(".ticket [aria-label^='More on Fries']")
    tab.click(more)
    tab.click("Hand over the whole stop…")
    tab.screenshot("name_in_a_stop")
    expect outsides(tab, "dialog h2") == ["Hand over the whole stop for …?"]
    expect tab.texts(css("dialog .total")) == ["Total $16.00"]

    tab.click("Not yet")
    tab.click(more)
    tab.click("Cancel the order…")
    tab.screenshot("name_in_a_cancellation")
    expect outsides(tab, "dialog h2") == ["Cancel Fries for …?"]
  })
}
