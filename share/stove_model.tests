// A slow, plain model of the stove, written from the rules in NOTES.md. It counts in minutes after
// 9:00, and tries every start. It shares nothing with stove.stet, and has to stay that way.
import ./dish { Dish }
import ./meal { Meal }
import ./samples { at }
import ./stove { Stove, levels_of, minute_of, place_of }
import ./timing { ArrivalWindow }

pub data Pot {
  dish: Dish,
  earliest: Int,
  latest: Int,
  start: Int = 0,
  is_started: Bool = false,
  here_since: Int? = none,
}

pub fn Pot.first_minute(self, now: Int) -> Int {
  if @is_started { @start } else { max(@start, now) }
}

pub fn Pot.usual(self) -> Int {
  max(@earliest, @latest - @dish.keep_minutes) - @dish.cook_minutes
}

// `pots` has every open order, and the methods are given positions in it.
pub data Kitchen { limit: Int?, now: Int, pots: List<Pot> }

// Whether pot `i` could cook from `start`, given every other but those that have no place yet.
pub fn Kitchen.has_room(self, i: Int, start: Int, placeless: [Int] = []) -> Bool {
  limit = @limit else return true
  from = max(start, @now)
  for minute in from..from + @pots[i].dish.cook_minutes {
    var dishes = 0
    for j, pot in @pots {
      is_on = 0 <= minute - pot.first_minute(@now) < pot.dish.cook_minutes
      if is_on and j != i and not placeless.has(j) { dishes += 1 }
    }

    if dishes >= limit { return false }
  }

  true
}

fn Kitchen.in_turn(self, stop: [Int]) -> List<Int> {
  waiting = stop.filter(i => not @pots[i].is_started)
  by_name = waiting.sorted_by(i => @pots[i].dish.name.lower_ascii())
  by_name.sorted_by(i => @pots[i].dish.keep_minutes)
}

fn Kitchen.start_for(self, i: Int, placeless: [Int]) -> Int {
  pot = @pots[i]
  if @has_room(i, pot.usual(), placeless) { return pot.usual() }
  for start in reverse @now..pot.usual() {
    keeps = start + pot.dish.cook_minutes + pot.dish.keep_minutes >= pot.latest
    if keeps and @has_room(i, start, placeless) { return start }
  }

  var later = pot.usual()
  while not @has_room(i, later, placeless) { later += 1 }
  later
}

pub fn Kitchen.book(edit self, stop: [Int]) {
  for i in stop { @pots[i].here_since = none }

  turns = @in_turn(stop)
  for turn, i in turns { @pots[i].start = @start_for(i, turns[turn..]) }
}

pub fn Kitchen.check_in(edit self, stop: [Int]) {
  since = stop.filter_map(i => @pots[i].here_since).min() else @now
  for i in stop { @pots[i].here_since = since }

  for i in @in_turn(stop) {
    var start = @now
    while start < @pots[i].start and not @has_room(i, start) { start += 1 }
    @pots[i].start = start
  }
}

pub fn after_nine(minutes: Int) -> Moment { at("09:00") + 1m * minutes }

pub fn Pot.window(self) -> ArrivalWindow {
  ArrivalWindow { earliest: after_nine(@earliest), latest: after_nine(@latest) }
}

type Few = Int where 1 <= it <= 4
type Length = Int where 1 <= it <= 12
type Soon = Int where -10 <= it <= 40

table Name | written: Str {
  apple    | "Apple"
  bean     | "bean"
  corn     | "Corn"
}

data Drawn { name: Name, cooks: Length, keeps: Length, start: Soon, is_started: Bool, is_own: Bool }

fn Drawn.pot(self) -> Pot {
  dish = Dish { name: @name.written, price: 1.00, cook_minutes: @cooks, keep_minutes: @keeps }
  start = if @is_started { min(@start, 0) } else { @start }
  Pot { dish, earliest: start + @cooks, latest: start + @cooks, start, is_started: @is_started }
}

fn Pot.meal(self) -> Meal {
  ready_at: Moment? = if @is_started { after_nine(@start + @dish.cook_minutes) + 30s } else { none }
  Meal { dish: @dish, window: @window(), ready_at }
}

test "a new window and a check-in give each dish the model's start" (
  drawn: List<Drawn>,
  limit: Few?,
  earliest: Soon,
  width: Length,
  is_check_in: Bool,
) {
  var kitchen = Kitchen { limit, now: 0, pots: drawn.map(it => it.pot()) }
  own = List.filled_by(drawn.size, i => i).filter(i => drawn[i].is_own)
  stop = own.map(i => kitchen.pots[i].meal())
  this_minute = minute_of(at("09:00"))
  others = drawn.filter(it => not it.is_own).map(it => place_of(it.pot().meal(), this_minute))
  stove = Stove {
    limit,
    this_minute,
    others: levels_of(others, this_minute, limit else 0),
    own: stop.map(meal => place_of(meal, this_minute)),
  }

  booked = if is_check_in {
    kitchen.check_in(own)
    stove.checked_in(stop, at("09:00:30"))
  } else {
    for i in own {
      kitchen.pots[i] = Pot { ..kitchen.pots[i], earliest, latest: earliest + width }
    }

    kitchen.book(own)
    stove.revised(stop, ArrivalWindow {
      earliest: after_nine(earliest),
      latest: after_nine(earliest + width),
    })
  }

  expect booked.map(meal => place_of(meal, this_minute).from - this_minute)
    == own.map(i => kitchen.pots[i].first_minute(0))
}

test "a delayed dish would finish just as the first later window with room begins" (
  drawn: List<Drawn>,
  wanted: Drawn,
  width: Length,
  limit: Few,
) {
  dish = wanted.pot().dish
  earliest = dish.cook_minutes + max(wanted.start, 0)
  pot = Pot { dish, earliest, latest: earliest + min(width, dish.keep_minutes) }
  this_minute = minute_of(at("09:00"))
  places = drawn.map(it => place_of(it.pot().meal(), this_minute))
  booked =
    Stove { limit, this_minute, others: levels_of(places, this_minute, limit) }.book(pot.meal())

  var later = pot
  loop {
    var kitchen = Kitchen { limit, now: 0, pots: [later] + drawn.map(it => it.pot()) }
    kitchen.book([0])
    if kitchen.pots[0].start <= later.usual() { break }
    later = Pot { ..later, earliest: later.earliest + 1, latest: later.latest + 1 }
  }

  expect booked.is_delayed() == (later != pot)
  if booked.is_delayed() {
    expect booked.finish_time(at("09:00")) == after_nine(later.earliest)
  }
}
