// Three drivers and a cook take generated steps, on the real server and on the plain model.
import calls { Seen }
import server/scenarios { TestClient, wait }
import ../share/stove_model { Kitchen, Pot, after_nine }
import ./arrivals
import ./kitchen
import ./main { play }
import ./orders
import ./scenes/actions { cook_with_limit, item_named, limit_stove, moving, oldest_first, starting }
import ./scenes/users { joined }
import ./tickets { Ticket }

table Food | title: Str {
  fries    | "Fries"
  eggs     | "Eggs and toast"
  burger   | "Cheeseburger"
  chili    | "Three-bean chili"
}

type Driver = ann | bob | cy
type Few = Int where 1 <= it <= 3
type Ahead = Int where 1 <= it <= 60
type Width = Int where 0 <= it <= 12

// A u8 picks one of the open orders.
type Step =
  | order(Driver, Food, Food?, Ahead, Width)
  | order_more(u8, Food)
  | swap(u8, Food)
  | revise(u8, Ahead, Width)
  | move_to_own(u8, u8)
  | check_in(u8)
  | undo(u8)
  | start(u8)
  | cancel(u8)
  | pass(Width)
  | limit(Few?)

// `board` has the server's open orders, in the same order as the model's pots.
type Diner { cook: TestClient, drivers: List<TestClient>, model: Kitchen, board: List<Ticket> = [] }

fn Diner.driver_of(self, i: Int) -> Driver {
  Driver.from_name(@board[i].driver) else panic("there are only three")
}

fn Diner.stop_of(self, i: Int) -> List<Int> {
  List.filled_by(@board.size, j => j).filter(j => {
    @board[j].driver == @board[i].driver and @board[j].meal.window == @board[i].meal.window
  })
}

// Books these new or swapped dishes if the model has a start for them all, and says whether it did.
fn Diner.choose(edit self, take model: Kitchen, chosen: [Int]) -> Bool {
  var booked = model
  booked.book(chosen)
  is_taken = chosen.all(i => {
    pot = booked.pots[i]
    ready = pot.start + pot.dish.cook_minutes
    booked.now <= pot.start
      and booked.now + pot.dish.cook_minutes < pot.earliest  // The minute has begun.
      and ready <= pot.earliest
      and pot.latest <= ready + pot.dish.keep_minutes
  })

  if is_taken { @model = booked }
  is_taken
}

// These pots have just been booked for one window. If their driver is checked in there, so are
// they.
fn Diner.join(edit self, driver: Driver, joining: [Int]) {
  window = @model.pots[joining[0]].window()
  stop = List.filled_by(@model.pots.size, j => j).filter(j => {
    joining.has(j) or (@driver_of(j) == driver and @model.pots[j].window() == window)
  })

  if stop.any(j => @model.pots[j].here_since is not none) { @model.check_in(stop) }
}

fn Diner.revise(edit self, i: Int, earliest: Int, latest: Int) {
  (stop, driver) = (@stop_of(i), copy @drivers[Int(@driver_of(i))])
  for j in stop { @model.pots[j] = Pot { ..@model.pots[j], earliest, latest } }
  driver.send(moving(driver, @board[i].meal.window, @model.pots[i].window()))
  @model.book(stop)
  @join(@driver_of(i), stop)
}

fn Diner.order(edit self, driver: Driver, foods: [Food], earliest: Int, latest: Int) {
  if @board.count(ticket => ticket.driver == driver.name) + foods.size > 8 { return }
  items = foods.map(food => item_named(@cook, food.title))
  pots = items.map(item => Pot { dish: item.dish, earliest, latest })
  reply = @drivers[Int(driver)].post_call(Server.orders.place(pots[0].window(), items, ""))
  added = List.filled_by(pots.size, i => @model.pots.size + i)
  is_taken = @choose(Kitchen { ..@model, pots: @model.pots + pots }, added)
  expect reply.status() == if is_taken { 200 } else { 400 }
  if is_taken { @join(driver, added) }
}

fn Diner.change(edit self, i: Int, step: Step) {
  (ticket, driver, stop) = (copy @board[i], copy @drivers[Int(@driver_of(i))], @stop_of(i))
  match step {
    :order_more(_, food) =>
      @order(@driver_of(i), [food], @model.pots[i].earliest, @model.pots[i].latest)
    :swap(_, food) if not ticket.meal.is_started() and not ticket.meal.has_arrived() => {
      item = item_named(driver, food.title)
      var swapped = copy @model
      swapped.pots[i].dish = item.dish
      reply = driver.post_call(Server.orders.swap(ticket.id, item))
      expect reply.status() == if @choose(swapped, [i]) { 200 } else { 400 }
    }
    :revise(_, ahead, width) => @revise(i, @model.now + ahead, @model.now + ahead + width)
    :move_to_own(_, pick) => {
      own = List.filled_by(@board.size, j => j).filter(j => @driver_of(j) == @driver_of(i))
      other = copy @model.pots[own[Int(pick) % own.size]]
      if other.latest > @model.now { @revise(i, other.earliest, other.latest) }
    }
    :check_in(_) => {
      driver.send(Server.arrivals.set_arrived(ticket.id, true))
      @model.check_in(stop)
    }
    :undo(_) => {
      @cook.send(Server.arrivals.set_arrived(ticket.id, false))
      if stop.any(j => @board[j].meal.has_arrived()) { @model.book(stop) }
    }
    :start(_) if not ticket.meal.is_started() and ticket.meal.first_safe_start() <= Clock.now() => {
      is_asked = @model.now < @model.pots[i].start and not @model.has_room(i, @model.now)
      reply = @cook.post_call(Server.kitchen.start(ticket.id, Seen.of(ticket.meal.dish), false))
      expect reply.status() == if is_asked { 400 } else { 200 }
      if is_asked { @cook.send(starting(ticket)) }
      @model.pots[i] = Pot { ..@model.pots[i], start: @model.now, is_started: true }
    }
    :cancel(_) => {
      @cook.send(Server.kitchen.cancel(Seen.of(ticket), "No more"))
      _ = @model.pots.remove(i)
    }
    else => {}
  }
}

fn Diner.take_step(edit self, step: Step) {
  match step {
    :order(driver, food, side, ahead, width) => {
      earliest = @model.now + ahead
      @order(driver, [some(food), side].filter_map(it => it), earliest, earliest + width)
    }
    :pass(minutes) => {
      @model.now += minutes
      wait(after_nine(@model.now) + 5s - Clock.now())
    }
    :limit(limit) => {
      limit_stove(@cook, limit)
      @model.limit = limit
    }
    :order_more(pick, _)
      | :swap(pick, _)
      | :revise(pick, _, _)
      | :move_to_own(pick, _)
      | :check_in(pick)
      | :undo(pick)
      | :start(pick)
      | :cancel(pick) => if not @board.is_empty() { @change(Int(pick) % @board.size, step) }
  }
}

fn follow(steps: [Step]) {
  play(() => {
    var diner = Diner {
      cook: cook_with_limit(1),
      drivers: Driver.all.map(driver => joined(driver.name)),
      model: Kitchen { limit: 1, now: 0, pots: [] },
    }

    // It begins with a stove that's busy enough for the steps to get in each other's way.
    opening =
      Driver.all.map(driver => Step.order(driver, :fries, :burger, 20 + 19 * Int(driver), 5))

    for step in opening + steps {
      diner.take_step(step)
      diner.board = oldest_first(diner.cook.send(Server.kitchen.board()))
      now = after_nine(diner.model.now)
      expect diner.board.map(it => it.meal.finish_time(now).round_down(1m)) == diner.model.pots.map(
        it => after_nine(it.first_minute(diner.model.now) + it.dish.cook_minutes)
      )
      expect diner.board.map(it => it.meal.arrived_at?.round_down(1m))
        == diner.model.pots.map(it => it.here_since.map(after_nine))
    }
  })
}

test "after any steps, every order has the model's start and check-in" (steps: List<Step>)
    with scenarios {
  set_time_limit(5m)
  follow(steps)
}

test "so it has after joining a checked-in stop in each way, which few generated steps do"
    with scenarios {
  follow([
    :limit(each(2, 3)),
    :revise(0, 60, 5),
    :check_in(0),
    :pass(2),
    :order_more(0, :eggs),
    :order(:ann, :chili, :burger, 50, 0),
    :check_in(7),
    :pass(2),
    :move_to_own(7, 0),
  ])
}
