import test_tabs { open_tab }
import server/scenarios { anonymous }
import ./account { join_by_form }
import ./main { play }

test "the menu is only for those who are signed in" with scenarios, test_tabs {
  play(() => {
    expect anonymous().send(Server.menu.list()) fails e and e.kind is :signed_out

    tab = open_tab("/menu")
    join_by_form(tab, "ann")
    expect tab.is_visible("There's nothing on the menu yet.")
    open_tab("/account").click("Sign out")
    expect tab.is_visible("Sign in") and not tab.is_visible("There's nothing on the menu yet.")
  })
}
