import test_tabs { css, open_tab }
import server/scenarios { TestClient, anonymous }
import ./main { play }
import ./scenes/actions { cook_with_menu, item_named }
import ./scenes/users { invited, join_by_form, joined }

test "the menu is only for those who are signed in" with scenarios, test_tabs {
  play(() => {
    expect anonymous().send(Server.menu.list()) fails e and e.kind is :signed_out

    tab = open_tab("/menu")
    join_by_form(tab, "ann")
    expect tab.is_visible("There's nothing on the menu yet.")
    open_tab("/account").click("Sign out")
    expect tab.is_visible("Sign in") and not tab.is_visible("There's nothing on the menu yet.")
  })
}

test "a driver can't change the menu" with scenarios {
  play(() => {
    (_, ann) = (cook_with_menu(), joined("ann"))
    fries = item_named(ann, "Fries")
    free = Dish { ..fries.dish, name: "Free fries", price: 0.00 }
    expect ann.send(Server.menu.add(free)) fails e and e.kind is :forbidden
    expect ann.send(Server.menu.add_samples()) fails e and e.kind is :forbidden
    expect ann.send(Server.menu.update(fries.id, Edit.of(fries.dish, free))) fails e
      and e.kind is :forbidden
    expect ann.send(Server.menu.set_sold_out(fries.id, true)) fails e and e.kind is :forbidden
    expect ann.send(Server.menu.remove(Seen.of(fries))) fails e and e.kind is :forbidden
  })
}

test "no two dishes share a name" with scenarios {
  play(() => {
    cook = cook_with_menu()
    stew = item_named(cook, "Beef stew")
    (renamed, taken) = (Dish { ..stew.dish, name: " FRIES" }, "Another dish already has that name.")
    expect cook.send(Server.menu.add(renamed)) fails e and e.message == taken
    expect cook.send(Server.menu.update(stew.id, Edit.of(stew.dish, renamed))) fails e
      and e.message == taken
    expect cook.send(Server.menu.add_samples()) fails e
      and e.message == "The menu already has dishes on it."
  })
}

test "a cook whose screen is behind can't overwrite or remove another's change" with scenarios {
  play(() => {
    cook = cook_with_menu()
    stew = item_named(cook, "Beef stew")
    _ = cook.send(Server.menu.update(stew.id, Edit.of(stew.dish, Dish {
      ..stew.dish,
      price: 13.00,
    })))

    stale = Edit.of(stew.dish, Dish { ..stew.dish, keep_minutes: 90 })
    expect cook.send(Server.menu.update(stew.id, stale)) fails e and e.code == "changed_elsewhere"
    expect cook.send(Server.menu.remove(Seen.of(stew))) fails e and e.code == "changed_elsewhere"
  })
}

// ## Through the page

test "a cook adds, edits, sells out and removes a dish" with scenarios, test_tabs {
  play(() => {
    (cook, _) = invited("cook", :cook)
    tab = cook.open_tab("/menu")
    tab.click("Add a dish")
    tab.type("Name", "Goulash")
    tab.type("Minutes to cook", "0")
    tab.type("Minutes it keeps", "150")
    tab.type("Price in dollars", "9.5")
    tab.click("Add to the menu")
    expect tab.is_visible("Enter from 1 to 720 minutes.")
    tab.type("Minutes to cook", "45")
    tab.click("Add to the menu")
    expect tab.texts(css("tbody tr", showing: "Goulash")) == ["🍽️ Goulash 45 min 2 h 30 min $9.50"]

    tab.click("Change Goulash")
    tab.click("Edit")
    tab.type("Minutes it keeps", "120")
    tab.click("Save")
    expect tab.texts(css("tbody tr", showing: "Goulash")) == ["🍽️ Goulash 45 min 2 h $9.50"]

    tab.click("Goulash is sold out")
    expect item_named(cook, "Goulash").is_sold_out
    tab.click("Change Goulash")
    tab.click("Take off the menu")
    tab.click("Remove")
    tab.click("Start with a sample menu")
    expect tab.count(css(".dish-name")) == 7
  })
}

test "a driver reads the menu with no buttons to change it" with scenarios, test_tabs {
  play(() => {
    (_, tab) = (cook_with_menu(), joined("ann").open_tab("/menu"))
    expect tab.is_disabled("Fries is sold out")
    expect not tab.is_visible("Add a dish") and not tab.is_visible("Change Fries")
  })
}

test "a new dish's form names each limit that's passed, and takes a dish at the limits"
    with scenarios, test_tabs {
  play(() => {
    tab = cook_with_menu().open_tab("/menu")
    tab.click("Add a dish")
    tab.type("Name", "Ox")
    tab.type("Minutes to cook", "720")
    tab.type("Minutes it keeps", "721")
    tab.type("Price in dollars", "1000")
    tab.click("Add to the menu")
    expect tab.is_visible("Enter from 1 to 720 minutes.")
    expect tab.is_visible("Enter a price from 0 to 999.99.")

    tab.type("Minutes it keeps", "720")
    tab.type("Price in dollars", "999.99")
    tab.click("Add to the menu")
    expect tab.texts(css("tbody tr"))[0] == "🍽️ Ox 12 h 12 h $999.99"
  })
}
