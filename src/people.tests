import test_tabs { css }
import server/scenarios { TestClient, anonymous, checkpoint }
import ./account
import ./main { play }
import ./people
import ./reset
import ./scenes/users { id_of, invited, joined, mailed_code, signed_in }

test "an admin invites someone as a cook, demotes them, and disables them"
    with scenarios, test_tabs {
  play(() => {
    (office, since) = (signed_in("admin").open_tab("/diner"), checkpoint())
    office.click("People")
    office.click("Invite someone")
    office.type("Their name", "ann")
    office.type("Their email", "ann@example.com")
    office.type("Their role", "cook")
    office.click("Invite")
    anonymous().send(Server.reset.set_password(mailed_code("ann", since), "a-password"))

    ann = signed_in("ann")
    expect ann.send(Server.people.list()).size == 2
    office.click("Change ann@example.com")
    office.click("Make driver")
    expect ann.send(Server.people.list()) fails e and e.kind is :forbidden
    office.click("Change ann@example.com")
    office.click("Disable")
    expect ann.send(Server.people.list()) fails e and e.kind is :signed_out
  })
}

test "a cook withdraws an invitation, which ends its link and frees the address"
    with scenarios, test_tabs {
  play(() => {
    (cook, _) = invited("cook", :cook)
    since = checkpoint()
    cook.send(Server.people.invite("ann", "ann@example.com", :driver))
    code = mailed_code("ann", since)

    office = cook.open_tab("/people")
    office.click("Change ann@example.com")
    office.click("Withdraw the invitation")
    expect not office.is_visible("ann@example.com")
    expect scenarios.stored_rows("names").size == 2  // the admin's and the cook's
    expect anonymous().send(Server.reset.set_password(code, "a-password")) fails e
      and e.message == "This link has been used or has expired."
    expect joined("ann").send(Server.account.my_name()) == "ann"
  })
}

test "a cook can't withdraw or replace an invitation to a cook or an admin" with scenarios {
  play(() => {
    ((cook, _), admin) = (invited("cook", :cook), signed_in("admin"))
    admin.send(Server.people.invite("ann", "ann@example.com", each(:cook, :admin)))
    expect cook.send(Server.people.withdraw(id_of(cook, "ann"))) fails e and e.kind is :forbidden
    expect cook.send(Server.people.invite("amy", "ann@example.com", :driver)) fails e
      and e.kind is :forbidden
  })
}

test "a cook disables a driver and enables them again, but has no roles to give"
    with scenarios, test_tabs {
  play(() => {
    ((cook, _), _) = (invited("cook", :cook), joined("ann"))
    signing_in = Server.account.sign_in("ann@example.com", "a-password")
    office = cook.open_tab("/people")
    office.click("Change ann@example.com")
    expect office.texts(css("[role=menuitem]")) == ["Disable"]
    office.click("Disable")
    expect anonymous().send(signing_in) fails e and e.kind is :forbidden
    office.click("Change ann@example.com")
    office.click("Enable")
    expect anonymous().post_call(signing_in).status() == 200
  })
}

test "cooks can't give a role, or change their equals or an admin" with scenarios {
  play(() => {
    ((ann, _), _) = (invited("ann", :cook), invited("bo", :cook))
    inviting = Server.people.invite("cy", "cy@example.com", :cook)
    expect ann.send(inviting) fails e and e.kind is :forbidden
    for person in ann.send(Server.people.list()) {
      expect ann.send(Server.people.set_disabled(person.id, true)) fails e and e.kind is :forbidden
    }
  })
}

test "an admin can disable another, even the first, but not themselves" with scenarios {
  play(() => {
    ((ann, ann_id), first) = (invited("ann", :admin), signed_in("admin"))
    ann.send(Server.people.set_disabled(id_of(ann, "admin"), true))
    expect first.send(Server.people.list()) fails e and e.kind is :signed_out
    expect ann.send(Server.people.set_disabled(ann_id, true)) fails e and e.kind is :forbidden
  })
}
