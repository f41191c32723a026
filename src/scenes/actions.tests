// What the people in a scene do and look up by calling the server, with no page.
import calls { Edit, Seen }
import server/scenarios { TestClient }
import ../../share/order { Note }
import ../../share/stove { StoveLimit }
import ../../share/timing { ArrivalWindow }
import ../arrivals
import ../diner { Details }
import ../kitchen
import ../menu { MenuItem }
import ../orders
import ../stop_lists { StopList }
import ../tickets { Ticket }
import ./users { invited }

// ## Setting up the diner

// Returns a cook, who has put the sample dishes on the menu.
pub fn cook_with_menu() -> TestClient {
  (cook, _) = invited("cook", :cook)
  cook.send(Server.menu.add_samples())
  cook
}

// Returns a cook, whose diner has the sample menu and this limit.
pub fn cook_with_limit(limit: StoveLimit) -> TestClient {
  cook = cook_with_menu()
  limit_stove(cook, limit)
  cook
}

pub fn edit_diner(cook: TestClient, make_edit: fn(edit Details)) {
  was = cook.send(Server.diner.details())
  var edited = copy was
  make_edit(edit edited)
  _ = cook.send(Server.diner.update(Edit.of(was, edited)))
}

pub fn limit_stove(cook: TestClient, limit: StoveLimit?) {
  edit_diner(cook, details => { details.stove_limit = limit })
}

pub fn move_diner(cook: TestClient, zone: Str) {
  edit_diner(cook, details => { details.zone = zone })
}

// ## Ordering

pub fn item_named(reader: TestClient, name: Str) -> MenuItem {
  items = reader.send(Server.menu.list())
  copy (items.first_where(item => item.dish.name == name) else panic("that isn't on the menu"))
}

// Orders one dish from the menu, and returns its ticket.
pub fn order_dish(driver: TestClient, name: Str, window: ArrivalWindow, note: Note = "") -> Ticket {
  driver.send(Server.orders.place(window, [item_named(driver, name)], note))
  copy (oldest_first(driver.send(Server.orders.open())).last() else panic("it was placed"))
}

// Orders fries for an hour from now, and cancels them, this many times.
pub fn order_and_cancel(driver: TestClient, times: Int) {
  for _ in 0..times {
    driver.send(Server.orders.cancel(Seen.of(order_dish(driver, "Fries", in_an_hour()))))
  }
}

pub fn in_an_hour() -> ArrivalWindow {
  ArrivalWindow { earliest: Clock.now() + 1h, latest: Clock.now() + 1h }
}

// ## Calls for a test to send

// The call that a dialog which is up to date makes, to give a stop a new window.
pub fn moving(
  driver: TestClient,
  was: ArrivalWindow,
  window: ArrivalWindow,
) -> calls.ExportCall<()> {
  stop = driver.send(Server.orders.open()).filter(ticket => ticket.meal.window == was)
  Server.arrivals.revise(was, window, stop.map(ticket => ticket.id))
}

pub fn starting(ticket: Ticket) -> calls.ExportCall<()> {
  Server.kitchen.start(ticket.id, Seen.of(ticket.meal.dish))
}

pub fn handing_over(stop: StopList) -> calls.ExportCall<()> {
  Server.kitchen.hand_over_stop(Seen.of(stop))
}

// ## Looking orders up

// Ids sort by when their orders were placed.
pub fn oldest_first(tickets: [Ticket]) -> List<Ticket> { tickets.sorted_by(it => it.id[..]) }

pub fn first_ticket(cook: TestClient) -> Ticket { copy cook.send(Server.kitchen.board())[0] }

pub fn first_stop(cook: TestClient) -> StopList { copy cook.send(Server.kitchen.whole_stops())[0] }

// The start of every open order, in the order that they were placed.
pub fn starts(cook: TestClient) -> List<Moment> {
  oldest_first(cook.send(Server.kitchen.board())).map(it => it.meal.start_time())
}

// The minute in which each of a driver's open orders was checked in, in the order that they were
// placed.
pub fn check_ins(driver: TestClient) -> List<Moment?> {
  oldest_first(driver.send(Server.orders.open())).map(it => it.meal.arrived_at?.round_down(1m))
}
