import test_tabs { css, open_tab }
import server/scenarios
import ./account { joined, signed_in }
import ./main { play }

test "a cook names the diner and sets its time zone" with scenarios, test_tabs {
  play(() => {
    tab = signed_in("admin").open_tab("/diner")
    tab.type("Name", "Rosie's")
    tab.type("Time zone", "new york")
    tab.click("America/New York")
    tab.click("Save")
    expect tab.texts(css(".brand")) == ["Rosie's"]
    expect open_tab("/").texts(css("h1")) == ["Rosie's"]
    expect joined("ann").send(Server.diner.clock()).zone == "America/New_York"
  })
}

test "a driver can't change the diner, and nobody can make up a zone" with scenarios {
  play(() => {
    (ann, admin) = (joined("ann"), signed_in("admin"))
    was = ann.send(Server.diner.details())
    moving = Server.diner.update(Edit.of(was, Details { ..was, zone: "Mars/Olympus" }))
    expect ann.send(moving) fails e and e.kind is :forbidden
    expect ann.send(Server.diner.set_taking_orders(false)) fails e and e.kind is :forbidden
    expect admin.send(moving) fails e and e.message == "Choose a time zone from the list."
  })
}
