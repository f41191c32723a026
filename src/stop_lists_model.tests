// Two drivers and a cook take generated steps while a list is open. What should come of each press
// is worked out from the board alone.
import calls { Seen }
import server/scenarios { TestClient }
import ../share/samples { between }
import ../share/timing { ArrivalWindow }
import ./arrivals
import ./kitchen
import ./main { play }
import ./orders
import ./scenes/actions {
  cook_with_menu, first_stop, handing_over, item_named, moving, oldest_first, order_dish, starting,
}
import ./scenes/suppers { has_changed }
import ./scenes/users { joined }
import ./stop_lists { StopList }
import ./tickets { Ticket }

// Either dish can be started at once, for either window.
table Food | title: Str {
  stew     | "Beef stew"
  chili    | "Three-bean chili"
}

table Slot | earliest: Str {
  sooner   | "10:00"
  later    | "10:30"
}

type Driver = ann | bob

fn Slot.window(self) -> ArrivalWindow { between(@earliest, "11:00") }

// A u8 picks one of the open orders, or one of the stops.
type Step =
  | order(Driver, Food, Slot)
  | swap(u8, Food)
  | revise(u8, Slot)
  | check_in(u8)
  | cancel(u8)
  | start_all
  | list(u8)
  | press

type Counter { cook: TestClient, drivers: List<TestClient>, listed: StopList }

fn Counter.board(self) -> List<Ticket> { oldest_first(@cook.send(Server.kitchen.board())) }

fn at_stop_of(board: [Ticket], ticket: Ticket) -> List<Ticket> {
  board.filter(it => it.driver == ticket.driver and it.meal.window == ticket.meal.window)
}

fn describes(listed: StopList, stop: [Ticket]) -> Bool {
  listed.orders.map(it => (it.id, it.dish)) == stop.map(it => (it.id, it.meal.dish))
    and listed.driver == stop[0].driver
    and listed.total == stop.sum(it => it.meal.dish.price)
}

fn Counter.press(self) {
  before = @board()
  stop = before.map(it => at_stop_of(before, it)).first_where(it => describes(@listed, it)) else []
  reply = @cook.post_call(handing_over(@listed))
  expect reply.contains(has_changed) == stop.is_empty()

  is_taken = not stop.is_empty() and stop.all(ticket => ticket.meal.is_started())
  expect (reply.status() == 200) == is_taken
  expect @board() == before.filter(ticket => not (is_taken and stop.has(ticket)))
}

fn Counter.change(self, ticket: Ticket, step: Step) {
  driver = @drivers[Int(Driver.from_name(ticket.driver) else panic("there are only two"))]
  match step {
    :swap(_, food) if not ticket.meal.is_started() and not ticket.meal.has_arrived() =>
      driver.send(Server.orders.swap(ticket.id, item_named(driver, food.title)))
    :revise(_, slot) => driver.send(moving(driver, ticket.meal.window, slot.window()))
    :check_in(_) => driver.send(Server.arrivals.set_arrived(ticket.id, true))
    :cancel(_) => @cook.send(Server.kitchen.cancel(Seen.of(ticket), "No more"))
    else => {}
  }
}

fn Counter.take_step(edit self, step: Step) {
  (board, whole) = (@board(), @cook.send(Server.kitchen.whole_stops()))
  for ticket in board {
    stop = at_stop_of(board, ticket)
    shown = whole.filter(listed => listed.orders.any(it => it.id == ticket.id))
    expect shown.size == min(stop.size - 1, 1) and shown.all(listed => describes(listed, stop))
  }

  match step {
    :order(driver, food, slot) => if board.count(it => it.driver == driver.name) < 8 {
      _ = order_dish(@drivers[Int(driver)], food.title, slot.window())
    }
    :start_all => for ticket in board {
      if not ticket.meal.is_started() { @cook.send(starting(ticket)) }
    }
    :list(pick) => if not whole.is_empty() { @listed = whole[Int(pick) % whole.size] }
    :press => @press()
    :swap(pick, _) | :revise(pick, _) | :check_in(pick) | :cancel(pick) => if not board.is_empty() {
      @change(board[Int(pick) % board.size], step)
    }
  }
}

test "a press is taken exactly when its list is still a whole stop, with every dish started" (
  steps: List<Step>,
) with scenarios {
  set_time_limit(5m)
  play(() => {
    (cook, drivers) = (cook_with_menu(), Driver.all.map(driver => joined(driver.name)))
    for driver in drivers {
      for slot in [Slot.sooner, :sooner, :later] {
        _ = order_dish(driver, "Beef stew", slot.window())
      }
    }

    var counter = Counter { listed: first_stop(cook), cook, drivers }
    for step in steps + [:start_all, :press, :list(0), :press] { counter.take_step(step) }
  })
}
