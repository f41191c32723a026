// The example in README.md, press by press.
import test_tabs { css, open_tab }
import server/scenarios { wait }
import ./main { play }
import ./scenes/users { join_by_form, sign_in_by_form }

test "README's example takes an empty diner to a stew that's handed over, at any hour"
    with scenarios, test_tabs {
  set_time_limit(5m)
  since_nine = each(0m, 1m, 13h + 30m, 15h - 1m, 18h + 14m)
  play(() => {
    wait(since_nine)
    cook = open_tab("/")
    sign_in_by_form(cook, "admin", "a-password")
    for target in ["Menu", "Start with a sample menu"] { cook.click(target) }

    driver = open_tab("/", browser: "private")
    join_by_form(driver, "Ann")
    for target in ["Beef stew", "Place order"] { driver.click(target) }
    expect driver.is_visible("Suits your window.")

    for target in [
      "Kitchen",
      css("button", text: "Start early"),
      css("button", text: "Hand over"),
      "Hand it over",
      "History",
    ] {
      cook.click(target)
    }

    expect cook.texts(css(".stats dd")) == ["1", "$11.50", "0"]
  })
}
