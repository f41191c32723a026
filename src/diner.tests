import test_tabs { css, open_tab }
import server/scenarios { TestClient, anonymous }
import ./main { play }
import ./scenes/actions { limit_stove }
import ./scenes/users { joined, signed_in }

test "a cook names the diner and sets its time zone" with scenarios, test_tabs {
  play(() => {
    tab = signed_in("admin").open_tab("/diner")
    tab.type("Name", "Rosie's")
    tab.type("Time zone", "new york")
    tab.click("America/New York")
    tab.click("Save")
    expect tab.texts(css(".brand")) == ["Rosie's"]
    expect open_tab("/").texts(css("h1")) == ["Rosie's"]
    expect joined("ann").send(Server.diner.clock()).zone == "America/New_York"
  })
}

test "a driver can't change the diner, and nobody can make up a zone" with scenarios {
  play(() => {
    (ann, admin) = (joined("ann"), signed_in("admin"))
    was = ann.send(Server.diner.details())
    moving = Server.diner.update(Edit.of(was, Details { ..was, zone: "Mars/Olympus" }))
    expect ann.send(moving) fails e and e.kind is :forbidden
    expect ann.send(Server.diner.set_taking_orders(false)) fails e and e.kind is :forbidden
    expect admin.send(moving) fails e and e.message == "Choose a time zone from the list."
  })
}

test "the stove's limit begins blank, takes a whole number from 1 to 50, and can be cleared"
    with scenarios, test_tabs {
  play(() => {
    (admin, field) = (signed_in("admin"), "Dishes on the stove at once")
    tab = admin.open_tab("/diner")
    expect tab.value(field) == "" and admin.send(Server.diner.details()).stove_limit is none
    for limit in [1, 50] {
      tab.type(field, "{limit}")
      tab.click("Save")
      expect admin.send(Server.diner.details()).stove_limit == limit
    }

    for typed in ["0", "51", "2.5"] {
      tab.type(field, typed)
      tab.click("Save")
      expect tab.has_text(css("form"), "Enter a whole number")
      expect admin.send(Server.diner.details()).stove_limit == 50
    }

    tab.type(field, "")
    tab.click("Save")
    expect admin.send(Server.diner.details()).stove_limit is none
  })
}

test "a driver can't limit the stove, and a visitor isn't told its limit" with scenarios {
  play(() => {
    (ann, admin) = (joined("ann"), signed_in("admin"))
    limit_stove(admin, 2)
    expect limit_stove(ann, each(some(3), none)) fails e and e.kind is :forbidden
    expect admin.send(Server.diner.details()).stove_limit == 2
    expect anonymous().send(Server.diner.details()).stove_limit is none
  })
}

test "the server refuses a limit that the form wouldn't send" with scenarios {
  (limit, status) = each(("0", 400), ("51", 400), ("2.5", 400), ("2", 200))
  play(() => {
    admin = signed_in("admin")
    was = admin.send(Server.diner.details())
    call = Server.diner.update(Edit.of(was, Details { ..was, stove_limit: 17 }))
    expect admin.post(call.path, call.body.replace("17", limit)).status() == status
    expect (admin.send(Server.diner.details()) == was) == (status == 400)
  })
}
