// A press that comes just as someone else's change reaches the screen.
import test_tabs { BrowserTab, css }
import server/scenarios { TestClient, wait }
import ../share/samples { between }
import ./arrivals
import ./diner
import ./main { play }
import ./menu
import ./people
import ./scenes/actions { cook_with_menu, first_ticket, item_named, order_dish }
import ./scenes/users { id_of, joined }

const dropped =
  "That changed just as you pressed it, so nothing was done. Please check it and press again."

// `becomes_true` only looks every 0.4 seconds, which is too coarse to time a press by.
fn wait_for(condition: fn() -> Bool) {
  deadline = Clock.now() + 5s
  while not condition() {
    expect Clock.now() < deadline
    wait(20ms)
  }
}

test "a cook who checks a driver in just as she does leaves her checked in, and can then undo it"
    with scenarios, test_tabs {
  play(() => {
    (cook, ann) = (cook_with_menu(), joined("ann"))
    stew = order_dish(ann, "Beef stew", between("10:00", "10:10"))
    tab = cook.open_tab("/kitchen")
    tab.click("More on Beef stew for ann")
    tab.hover("The driver is here")
    wait(2s)
    ann.send(Server.arrivals.set_arrived(stew.id, true))
    arrival = first_ticket(cook).meal.arrived_at
    wait_for(() => tab.is_visible("The driver isn't here"))
    wait(200ms)
    tab.pointer_down()
    tab.pointer_up()
    wait(1s)
    expect arrival is not none and first_ticket(cook).meal.arrived_at == arrival
    expect tab.is_visible(dropped)

    wait(4s)
    tab.click("More on Beef stew for ann")
    tab.click("The driver isn't here")
    expect not first_ticket(cook).meal.has_arrived()
  })
}

test "a cook who undoes a check-in just as its driver does leaves it undone"
    with scenarios, test_tabs {
  play(() => {
    (cook, ann) = (cook_with_menu(), joined("ann"))
    stew = order_dish(ann, "Beef stew", between("10:00", "10:10"))
    ann.send(Server.arrivals.set_arrived(stew.id, true))
    tab = cook.open_tab("/kitchen")
    tab.click("More on Beef stew for ann")
    tab.hover("The driver isn't here")
    wait(2s)
    ann.send(Server.arrivals.set_arrived(stew.id, false))
    wait_for(() => tab.is_visible("The driver is here"))
    wait(200ms)
    tab.pointer_down()
    tab.pointer_up()
    wait(1s)
    expect not first_ticket(cook).meal.has_arrived() and tab.is_visible(dropped)
  })
}

// Every control that turns into its opposite, with its label before and after it's been set.
table Control | address: Str | to_set: Str          | to_clear: Str {
  cooks_item  | "/kitchen"   | "The driver is here" | "The driver isn't here"
  drivers_own | "/orders"    | "I'm here"           | "I'm not here yet"
  pause       | "/kitchen"   | "Taking orders"      | "Taking orders"
  sold_out    | "/menu"      | "Fries is sold out"  | "Fries is sold out"
  disable     | "/people"    | "Disable"            | "Enable"
}

fn Control.label(self, is_set: Bool) -> Str {
  if is_set { @to_clear } else { @to_set }
}

fn Control.open_menu(self, tab: BrowserTab) {
  if self is :cooks_item { tab.click("More on Fries for ann") }
  if self is :disable { tab.click("Change bo@example.com") }
}

fn Control.set(self, cook: TestClient, is_set: Bool) {
  cook.send(match self {
    :cooks_item | :drivers_own => Server.arrivals.set_arrived(first_ticket(cook).id, is_set)
    :pause => Server.diner.set_taking_orders(not is_set)
    :sold_out => Server.menu.set_sold_out(item_named(cook, "Fries").id, is_set)
    :disable => Server.people.set_disabled(id_of(cook, "bo"), is_set)
  })
}

fn Control.is_set(self, cook: TestClient) -> Bool {
  match self {
    :cooks_item | :drivers_own => first_ticket(cook).meal.has_arrived()
    :pause => not cook.send(Server.diner.is_taking_orders())
    :sold_out => item_named(cook, "Fries").is_sold_out
    :disable => cook.send(Server.people.list()).any(person => person.is_disabled)
  }
}

// Returns the cook, and a tab that shows the control.
fn Control.show(self, is_set: Bool) -> (TestClient, BrowserTab) {
  (cook, ann, _) = (cook_with_menu(), joined("ann"), joined("bo"))
  _ = order_dish(ann, "Fries", between("09:10", "09:15"))
  @set(cook, is_set)
  tab = (if self is :drivers_own { copy ann } else { copy cook }).open_tab(@address)
  @open_menu(tab)
  (cook, tab)
}

// Someone else changes it, and this returns as soon as the tab shows that.
fn Control.flip(self, cook: TestClient, tab: BrowserTab, is_set: Bool) {
  shown = tab.screen()
  @set(cook, is_set)
  wait_for(() => tab.screen() != shown)
}

test "no click or tap undoes what someone else has just done, though a later one does"
    with scenarios, test_tabs {
  set_time_limit(120s)
  control = Control.all[each(0..Control.all.size)]
  (was_set, is_tap) = (each(false, true), each(false, true))
  play(() => {
    (cook, tab) = control.show(was_set)
    if not is_tap { tab.hover(control.label(was_set)) }
    control.flip(cook, tab, not was_set)

    // On a switch, the steps below take 0.35 seconds by themselves.
    wait(if control is :pause | :sold_out { 150ms } else { 450ms })
    if is_tap {
      tab.tap(control.label(not was_set))
    } else {
      tab.pointer_down()
      tab.pointer_up()
    }

    wait(1s)
    expect control.is_set(cook) != was_set and tab.is_visible(dropped)

    tab.press("escape")
    control.open_menu(tab)
    tab.click(control.label(not was_set))
    wait(1s)
    expect control.is_set(cook) == was_set
  })
}

test "nor does a key, even if the control has flipped and flipped back" with scenarios, test_tabs {
  (control, flips) = (each(Control.cooks_item, :pause, :sold_out), each(1, 2))
  play(() => {
    (cook, tab) = control.show(is_set: false)
    tab.focus(control.to_set)
    for flip in 0..flips { control.flip(cook, tab, flip == 0) }
    tab.press("space")
    wait(1s)
    expect control.is_set(cook) == (flips == 1) and tab.is_visible(dropped)
    if control is not :cooks_item {
      expect tab.is_checked(control.to_set) == ((flips == 1) == (control is :sold_out))
    }
  })
}

test "someone can take back their own press at once" with scenarios, test_tabs {
  control = each(Control.drivers_own, :pause, :sold_out, :disable)
  play(() => {
    (cook, tab) = control.show(is_set: false)
    for was_set in [false, true, false] {
      tab.click(control.label(was_set))
      expect control.is_set(cook) != was_set
      control.open_menu(tab)
    }
  })
}
