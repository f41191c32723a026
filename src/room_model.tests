// Three drivers and a cook take generated steps, on the real server and on the plain model.
import calls { Seen }
import server/scenarios { TestClient, wait }
import ../share/stove_model { Kitchen, Pot, after_nine }
import ./account { joined }
import ./arrivals { moving }
import ./diner { limit_stove }
import ./kitchen { starting }
import ./main { play }
import ./menu { item_named }
import ./orders
import ./room { cook_with_limit }
import ./tickets { Ticket }

table Food | title: Str {
  fries    | "Fries"
  eggs     | "Eggs and toast"
  burger   | "Cheeseburger"
  chili    | "Three-bean chili"
}

type Driver = ann | bob | cy
type Few = Int where 1 <= it <= 3
type Ahead = Int where 1 <= it <= 60
type Width = Int where 0 <= it <= 12

// A u8 picks one of the open orders.
type Step =
  | order(Driver, Food, Food?, Ahead, Width)
  | swap(u8, Food)
  | revise(u8, Ahead, Width)
  | check_in(u8)
  | undo(u8)
  | start(u8)
  | cancel(u8)
  | pass(Width)
  | limit(Few?)

// `board` has the server's open orders, in the same order as the model's pots.
type Diner { cook: TestClient, drivers: List<TestClient>, model: Kitchen, board: List<Ticket> = [] }

fn Diner.driver_of(self, i: Int) -> TestClient {
  copy @drivers[Int(Driver.from_name(@board[i].driver) else panic("there are only three"))]
}

fn Diner.stop_of(self, i: Int) -> List<Int> {
  List.filled_by(@board.size, j => j).filter(j => {
    @board[j].driver == @board[i].driver and @board[j].meal.window == @board[i].meal.window
  })
}

// Books these new or swapped dishes if the model has a start for them all, and says whether it did.
fn Diner.choose(edit self, take model: Kitchen, chosen: [Int]) -> Bool {
  var booked = model
  booked.book(chosen)
  is_taken = chosen.all(i => {
    pot = booked.pots[i]
    ready = pot.start + pot.dish.cook_minutes
    booked.now <= pot.start
      and booked.now + pot.dish.cook_minutes < pot.earliest  // The minute has begun.
      and ready <= pot.earliest
      and pot.latest <= ready + pot.dish.keep_minutes
  })

  if is_taken { @model = booked }
  is_taken
}

fn Diner.order(edit self, driver: Driver, foods: [Food], ahead: Int, width: Int) {
  if @board.count(ticket => ticket.driver == driver.name) + foods.size > 8 { return }
  (items, earliest) = (foods.map(food => item_named(@cook, food.title)), @model.now + ahead)
  pots = items.map(item => Pot { dish: item.dish, earliest, latest: earliest + width })
  reply = @drivers[Int(driver)].post_call(Server.orders.place(pots[0].window(), items, ""))
  added = List.filled_by(pots.size, i => @model.pots.size + i)
  expect reply.status()
    == if @choose(Kitchen { ..@model, pots: @model.pots + pots }, added) { 200 } else { 400 }
}

fn Diner.change(edit self, i: Int, step: Step) {
  (ticket, driver, stop) = (copy @board[i], @driver_of(i), @stop_of(i))
  match step {
    :swap(_, food) if not ticket.meal.is_started() and not ticket.meal.has_arrived() => {
      item = item_named(driver, food.title)
      var swapped = copy @model
      swapped.pots[i].dish = item.dish
      reply = driver.post_call(Server.orders.swap(ticket.id, item))
      expect reply.status() == if @choose(swapped, [i]) { 200 } else { 400 }
    }
    :revise(_, ahead, width) => {
      for j in stop {
        @model.pots[j].earliest = @model.now + ahead
        @model.pots[j].latest = @model.now + ahead + width
      }

      driver.send(moving(driver, ticket.meal.window, @model.pots[i].window()))
      @model.book(stop)
    }
    :check_in(_) => {
      driver.send(Server.arrivals.set_arrived(ticket.id, true))
      @model.check_in(stop)
    }
    :undo(_) => {
      @cook.send(Server.arrivals.set_arrived(ticket.id, false))
      if stop.any(j => @board[j].meal.has_arrived()) { @model.book(stop) }
    }
    :start(_) if not ticket.meal.is_started() and ticket.meal.first_safe_start() <= Clock.now() => {
      is_asked = @model.now < @model.pots[i].start and not @model.has_room(i, @model.now)
      reply = @cook.post_call(Server.kitchen.start(ticket.id, Seen.of(ticket.meal.dish), false))
      expect reply.status() == if is_asked { 400 } else { 200 }
      if is_asked { @cook.send(starting(ticket)) }
      @model.pots[i] = Pot { ..@model.pots[i], start: @model.now, is_started: true }
    }
    :cancel(_) => {
      @cook.send(Server.kitchen.cancel(Seen.of(ticket), "No more"))
      _ = @model.pots.remove(i)
    }
    else => {}
  }
}

fn Diner.take_step(edit self, step: Step) {
  match step {
    :order(driver, food, side, ahead, width) =>
      @order(driver, [some(food), side].filter_map(it => it), ahead, width)
    :pass(minutes) => {
      @model.now += minutes
      wait(after_nine(@model.now) + 5s - Clock.now())
    }
    :limit(limit) => {
      limit_stove(@cook, limit)
      @model.limit = limit
    }
    :swap(pick, _)
      | :revise(pick, _, _)
      | :check_in(pick)
      | :undo(pick)
      | :start(pick)
      | :cancel(pick) => if not @board.is_empty() { @change(Int(pick) % @board.size, step) }
  }
}

test "after any steps, every order has the model's start" (steps: List<Step>) with scenarios {
  set_time_limit(5m)
  play(() => {
    var diner = Diner {
      cook: cook_with_limit(1),
      drivers: Driver.all.map(driver => joined(driver.name)),
      model: Kitchen { limit: 1, now: 0, pots: [] },
    }

    // It begins with a stove that's busy enough for the steps to get in each other's way.
    opening =
      Driver.all.map(driver => Step.order(driver, :fries, :burger, 20 + 19 * Int(driver), 5))
    for step in opening + steps {
      diner.take_step(step)
      diner.board = diner.cook.send(Server.kitchen.board()).sorted_by(ticket => ticket.id[..])
      now = after_nine(diner.model.now)
      expect diner.board.map(it => it.meal.finish_time(now).round_down(1m)) == diner.model.pots.map(
        it => after_nine(it.first_minute(diner.model.now) + it.dish.cook_minutes)
      )
    }
  })
}
