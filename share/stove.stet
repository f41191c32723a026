// How much room the stove has, and which start each dish is booked for. The page and the server
// both ask this file. It reckons in whole minutes, which are numbered from the start of 1970.
import ./check_ins
import ./dish { Dish }
import ./meal { Meal }
import ./timing { ArrivalWindow, is_ordinary }

pub type StoveLimit = Int where 1 <= it <= 50, "Enter a whole number from 1 to 50."

// The range is wider than a Moment's.
pub type Minute = Int where -(1 << 40) <= it <= 1 << 40

pub fn minute_of(time: Moment) -> Minute { time.micros().floor_div(60_000_000) }
pub fn start_of(minute: Int) -> Moment { Moment.from_seconds(minute * 60) }

// The minutes for which a dish is on the stove. Another may start in minute `to`.
pub data Place { from: Int, to: Int } where from <= to

pub fn Place.has(self, minute: Int) -> Bool { @from <= minute < @to }

// A waiting dish whose start has passed counts as starting in this minute.
pub fn place_of(meal: Meal, this_minute: Minute) -> Place {
  from = match meal.ready_at {
    some(finish) => minute_of(finish) - meal.dish.cook_minutes
    none => max(minute_of(meal.start_time()), this_minute)
  }

  Place { from, to: from + meal.dish.cook_minutes }
}

// This many places are taken from that minute until the next Level's.
pub data Level { from: Int, dishes: Size }

fn level_at(levels: [Level], minute: Int) -> Int {
  begun = levels.partition_point(level => level.from <= minute)
  if begun == 0 { 0 } else { levels[begun - 1].dishes }
}

// Whether the level whose stretch has this minute says that many dishes.
spec fn says(levels: [Level], minute: Int, dishes: Int) -> Bool {
  every begun in 0..=levels.size {
    if (begun == 0 or levels[begun - 1].from <= minute)
        and (begun == levels.size or minute < levels[begun].from) {
      dishes == if begun == 0 { 0 } else { levels[begun - 1].dishes }
    }
  }
}

// Adds up the places from this minute on, counting no higher than `most`. There's a Level just
// where that count changes, so nothing else about the dishes shows.
pub fn levels_of(places: [Place], this_minute: Int, most: Size) -> List<Level> {
  claim every minute: Int {
    if this_minute <= minute {
      level_at(result, minute) == min(places.count(it => it.has(minute)), most)
    }
  }

  starts = places.map(place => place.from).sorted()
  ends = places.map(place => place.to).sorted()
  var levels = List<Level>()
  changes = (starts + ends).sorted()
  for done, change in changes {
    invariant every level in levels {
      done > 0 and level.from <= max(changes[done - 1], this_minute)
    }

    invariant every minute: Int {
      if this_minute <= minute and (done == changes.size or minute < changes[done]) {
        says(levels, minute, min(places.count(it => it.has(minute)), most))
      }
    }

    from = max(change, this_minute)
    dishes = min(count_through(starts, from) - count_through(ends, from), most)
    proof begun_less_ended(places, from)
    prove starts.count(it => it <= from) == places.count(it => it.from <= from)
    prove ends.count(it => it <= from) == places.count(it => it.to <= from)
    prove dishes == min(places.count(it => it.has(from)), most)
    prove every place in places { changes.has(place.from) and changes.has(place.to) }
    prove every minute: Int {
      if from <= minute and (done + 1 == changes.size or minute < changes[done + 1]) {
        places.count(it => it.has(minute)) == places.count(it => it.has(from))
      }
    } by {
      if from <= minute and (done + 1 == changes.size or minute < changes[done + 1]) {
        prove every other in changes { other <= from or minute < other }
        count_same(places, it => it.has(minute), it => it.has(from))
      }
    }

    if dishes != (levels.last()?.dishes else 0) { levels.push(Level { from, dishes }) }
  }

  levels
}

proof fn begun_less_ended(places: [Place], minute: Int) {
  claim places.count(it => it.from <= minute) - places.count(it => it.to <= minute)
    == places.count(it => it.has(minute))

  if places.size > 0 { begun_less_ended(places[1..], minute) }
}

fn count_through(sorted: [Int], minute: Int) -> Int {
  proved require sorted.is_sorted()
  claim result == sorted.count(it => it <= minute)

  sorted.partition_point(it => it <= minute)
}

// The stove as one driver may know it: just a count of other people's dishes, and their own places.
pub data Stove {
  limit: StoveLimit?,
  this_minute: Minute,
  others: List<Level> = [],
  own: List<Place> = [],
}

fn Stove.dishes(self, minute: Int) -> Int {
  level_at(@others, minute) + @own.count(it => it.has(minute))
}

fn Stove.is_full(self, minute: Int) -> Bool { @limit is some(limit) and @dishes(minute) >= limit }

pub spec fn Stove.has_room(self, from: Int, length: Int) -> Bool {
  every minute: Int {
    if from <= minute < from + length { not @is_full(minute) }
  }
}

fn Stove.first_full(self, from: Int, length: Int) -> Int? {
  claim if result is some(full) {
    from <= full < from + length and @is_full(full)
  } else {
    @has_room(from, length)
  }

  for minute in from..from + length {
    if @is_full(minute) { return minute }
  }

  none
}

fn Stove.last_full(self, from: Int, length: Int) -> Int? {
  claim if result is some(full) {
    from <= full < from + length and @is_full(full)
  } else {
    @has_room(from, length)
  }

  for minute in reverse from..from + length {
    if @is_full(minute) { return minute }
  }

  none
}

// The latest start from `lowest` to `highest` that has room for this many minutes of cooking.
fn Stove.latest_start(self, lowest: Int, highest: Int, length: Int) -> Int? {
  claim if result is some(found) { lowest <= found <= highest and @has_room(found, length) }
  claim every other in lowest..=highest {
    if @has_room(other, length) { result is some(found) and other <= found }
  }

  var start = highest
  while start >= lowest {
    invariant start <= highest
      and every other in start + 1..=highest { not @has_room(other, length) }

    full = @first_full(start, length) else return start
    start = full - length
  }

  none
}

// The first start with room, from `lowest` on. There's always one, since every dish finishes.
fn Stove.first_start(self, lowest: Int, length: Int) -> Int {
  claim lowest <= result and @has_room(result, length)
  claim every other in lowest..result { not @has_room(other, length) }

  var start = lowest
  loop {
    invariant lowest <= start and every other in lowest..start { not @has_room(other, length) }

    full = @last_full(start, length) else return start
    start = full + 1
  }
}

// A meal keeps its usual start if that counts as the same minute.
fn Stove.starting_in(self, meal: Meal, start: Int) -> Meal {
  usual = meal.with_usual_start()
  if place_of(usual, @this_minute).from == start { return usual }
  Meal { ..meal, booked_start: start_of(start) }
}

// Whether cooking that starts in this minute would keep until the latest arrival.
spec fn keeps_from(meal: Meal, start: Int) -> Bool {
  (start + meal.dish.cook_minutes + meal.dish.keep_minutes) * 60_000_000
    >= meal.expected().latest.micros()
}

// The rule for booking, which picks out just one of the starts that have room.
pub spec fn Stove.is_right_booking(self, booked: Meal) -> Bool {
  usual = place_of(booked.with_usual_start(), @this_minute).from
  (start, length) = (place_of(booked, @this_minute).from, booked.dish.cook_minutes)
  (if @has_room(usual, length) { booked.booked_start is none })
    and (if start < usual { keeps_from(booked, start) })
    and (every earlier in @this_minute..usual {
      if keeps_from(booked, earlier) and @has_room(earlier, length) { earlier <= start <= usual }
    })
    and (every later in usual..start { not @has_room(later, length) })
    and booked.is_delayed() == (start > usual)
}

// Gives a waiting meal its usual start if that has room, or else the latest earlier one that hasn't
// passed and still keeps. Failing both, it's delayed to the first later one.
pub fn Stove.book(self, meal: Meal) -> Meal {
  claim result == Meal { ..meal, booked_start: result.booked_start }
  claim if not meal.is_started() {
    @has_room(place_of(result, @this_minute).from, meal.dish.cook_minutes)
  }

  claim if @limit is none { result.booked_start is none }
  claim if not meal.is_started() and is_ordinary(meal.expected().latest) {
    @is_right_booking(result)
  }

  (usual, length) = (place_of(meal.with_usual_start(), @this_minute).from, meal.dish.cook_minutes)
  first_safe = meal.first_safe_start().micros().ceil_div(60_000_000)
  lowest = min(usual, max(first_safe, @this_minute))
  @starting_in(meal, @latest_start(lowest, usual, length) else @first_start(usual, length))
}

// The stove once these meals of the driver's own have given up their places.
pub fn Stove.without(self, meals: [Meal]) -> Stove {
  var stove = copy self
  for meal in meals {
    if stove.own.find(place_of(meal, @this_minute)) is some(index) { _ = stove.own.remove(index) }
  }

  stove
}

// The stove once these meals of the driver's own have taken their places.
fn Stove.holding(self, meals: [Meal]) -> Stove {
  Stove { ..self, own: @own + meals.map(meal => place_of(meal, @this_minute)) }
}

// A waiting meal as it would be with another dish. Its own place doesn't count.
pub fn Stove.swapped(self, meal: Meal, dish: Dish) -> Meal {
  claim result == Meal { ..meal, dish, booked_start: result.booked_start }
  claim if @limit is none { result.booked_start is none }

  @without([meal]).book(Meal { ..meal, dish })
}

// The positions of the meals that are waiting, with the shortest keeping first, and then by name.
fn booking_order(meals: [Meal]) -> List<Int> {
  claim every i: Int {
    result.has(i) == (0 <= i < meals.size and not meals[i].is_started())
  }

  claim every turn, i in result { not result[..turn].has(i) }

  waiting = List.filled_by(meals.size, i => i).filter(i => not meals[i].is_started())
  waiting.sorted_by(i => (meals[i].dish.keep_minutes, meals[i].dish.name.lower_ascii()))
}

// How many of the meals at these positions are on the stove in that minute.
spec fn Stove.placed_in(self, minute: Int, meals: [Meal], positions: [Int]) -> Int {
  range_list(0, meals.size)
    .count(i => positions.has(i) and place_of(meals[i], @this_minute).has(minute))
}

// Books meals that have no places yet, one by one. They come back in the order that they were
// given.
pub fn Stove.book_together(self, meals: [Meal]) -> List<Meal> {
  claim result.size == meals.size
  claim every i in 0..meals.size {
    result[i] == Meal { ..meals[i], booked_start: result[i].booked_start }
  }

  claim if @limit is none {
    every meal in result { meal.booked_start is none }
  }

  // However many there are, they never take a minute over the limit.
  claim every minute: Int {
    added = range_list(0, meals.size)
      .count(i => not meals[i].is_started() and place_of(result[i], @this_minute).has(minute))
    if added > 0 and @limit is some(limit) { @dishes(minute) + added <= limit }
  }

  turns = booking_order(meals)
  var stove = copy self, booked = meals.map(meal => meal.with_usual_start())
  for done, i in turns {
    invariant stove == Stove { ..self, own: stove.own } and booked.size == meals.size
    invariant every minute: Int {
      added = @placed_in(minute, booked, turns[..done])
      stove.dishes(minute) == @dishes(minute) + added
        and (if added > 0 and @limit is some(limit) { stove.dishes(minute) <= limit })
    }

    spec before = booked
    booked[i] = stove.book(meals[i])
    stove.own.push(place_of(booked[i], @this_minute))
    prove every minute: Int {
      @placed_in(minute, booked, turns[..done + 1])
        == @placed_in(minute, before, turns[..done])
          + Int(place_of(booked[i], @this_minute).has(minute))
    } by {
      count_differs_at(
        range_list(0, meals.size),
        i,
        j => turns[..done + 1].has(j) and place_of(booked[j], @this_minute).has(minute),
        j => turns[..done].has(j) and place_of(before[j], @this_minute).has(minute),
      )
    }
  }

  booked
}

// A stop's meals as they'd be with this window and no check-in. Those that are waiting give up
// their places, and are booked again.
pub fn Stove.revised(self, stop: [Meal], window: ArrivalWindow) -> List<Meal> {
  moved = stop.map(meal => Meal { ..meal, window, arrived_at: none })
  @without(stop.filter(meal => not meal.is_started())).book_together(moved)
}

// A stop's meals once it's checked in. Each that's waiting comes forward to the first start with
// room. The rest hold their places meanwhile, or one might have to be delayed.
pub fn Stove.checked_in(self, stop: [Meal], arrival: Moment) -> List<Meal> {
  claim result.size == stop.size

  // No dish is delayed, unless the server's clock has been set back to before its check-in.
  claim every i in 0..stop.size {
    if minute_of(stop[i].arrived_at else arrival) <= @this_minute {
      place_of(result[i], @this_minute).from <= place_of(stop[i], @this_minute).from
    }
  }

  // Even then, none is booked for later than it would have been started.
  claim every i in 0..stop.size {
    if result[i].booked_start is some(start) {
      start.micros() <= max(stop[i].start_time().micros(), @this_minute * 60_000_000)
    }
  }

  turns = booking_order(stop)
  var stove = copy self
  var here =
    stop.map(meal => Meal { ..meal.with_usual_start(), arrived_at: meal.arrived_at else arrival })
  for done, i in turns {
    invariant here.size == stop.size and every j in 0..stop.size {
      here[j] == Meal {
        ..stop[j],
        arrived_at: stop[j].arrived_at else arrival,
        booked_start: here[j].booked_start,
      }
        and (if turns[..done].has(j)
            and minute_of(stop[j].arrived_at else arrival) <= @this_minute {
              place_of(here[j], @this_minute).from <= place_of(stop[j], @this_minute).from
            })
    }

    invariant every j in 0..stop.size {
      if here[j].booked_start is some(start) {
        start.micros() <= max(stop[j].start_time().micros(), @this_minute * 60_000_000)
      }
    }

    stove = stove.without([stop[i]])
    soonest = stove.first_start(@this_minute, stop[i].dish.cook_minutes)
    here[i] = @starting_in(here[i], min(soonest, place_of(stop[i], @this_minute).from))
    stove.own.push(place_of(here[i], @this_minute))
  }

  here
}

// The meals at the stop `was` as they'd be saved with a new window. They're booked again, and then
// checked in if they've joined a stop that is. `open` has all of the driver's, oldest first.
pub fn Stove.moved(self, open: [Meal], was: ArrivalWindow, window: ArrivalWindow) -> List<Meal> {
  var joined = open.filter(meal => meal.window == was or meal.window == window)
  moving = List.filled_by(joined.size, i => i).filter(i => joined[i].window == was)
  stop = moving.map(i => joined[i])
  booked = @revised(stop, window)
  for turn, i in moving { joined[i] = booked[turn] }

  arrival = check_ins.first_time(joined) else return booked
  here = @without(stop).holding(booked).checked_in(joined, arrival)
  moving.map(i => here[i])
}

// Whether starting a waiting meal now would be ahead of its booking, with no room but its own
// place.
pub fn Stove.would_overfill(self, meal: Meal) -> Bool {
  is_early = @this_minute < place_of(meal, @this_minute).from
  is_early and @without([meal]).first_full(@this_minute, meal.dish.cook_minutes) is not none
}

// The code of the refusal that has the page ask the cook about that.
pub const overfill_code = "would_overfill"
