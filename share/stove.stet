// How much room the stove has, and which start each dish is booked for. The page and the server
// both ask this file. It reckons in whole minutes, which are numbered from the start of 1970.
import ./dish { Dish }
import ./meal { Meal }
import ./timing { ArrivalWindow }

pub type StoveLimit = Int where 1 <= it <= 50, "Enter a whole number from 1 to 50."

pub fn minute_of(time: Moment) -> Int { time.micros().floor_div(60_000_000) }
pub fn start_of(minute: Int) -> Moment { Moment.from_seconds(minute * 60) }

// The minutes for which a dish is on the stove. Another may start in minute `to`.
pub data Place { from: Int, to: Int }

pub fn Place.has(self, minute: Int) -> Bool { @from <= minute < @to }

// A waiting dish whose start has passed counts as starting in this minute.
pub fn place_of(meal: Meal, this_minute: Int) -> Place {
  from = match meal.ready_at {
    some(finish) => minute_of(finish) - meal.dish.cook_minutes
    none => max(minute_of(meal.start_time()), this_minute)
  }

  Place { from, to: from + meal.dish.cook_minutes }
}

// This many places are taken from that minute until the next Level's.
pub data Level { from: Int, dishes: Int }

// Adds up the places from this minute on, counting no higher than `most`. There's a Level just
// where that count changes, so nothing else about the dishes shows.
pub fn levels_of(places: [Place], this_minute: Int, most: Int) -> List<Level> {
  starts = places.map(place => place.from).sorted()
  ends = places.map(place => place.to).sorted()
  var levels = List<Level>()
  for change in (starts + ends).sorted() {
    from = max(change, this_minute)
    dishes = min(count_through(starts, from) - count_through(ends, from), most)
    if dishes != (levels.last()?.dishes else 0) { levels.push(Level { from, dishes }) }
  }

  levels
}

fn count_through(sorted: [Int], minute: Int) -> Int { sorted.partition_point(it => it <= minute) }

// The stove as one driver may know it: just a count of other people's dishes, and their own places.
pub data Stove {
  limit: StoveLimit?,
  this_minute: Int,
  others: List<Level> = [],
  own: List<Place> = [],
}

fn Stove.dishes(self, minute: Int) -> Int {
  begun = @others.partition_point(level => level.from <= minute)
  (if begun == 0 { 0 } else { @others[begun - 1].dishes }) + @own.count(it => it.has(minute))
}

fn Stove.is_full(self, minute: Int) -> Bool { @limit is some(limit) and @dishes(minute) >= limit }

fn Stove.first_full(self, from: Int, length: Int) -> Int? {
  for minute in from..from + length {
    if @is_full(minute) { return minute }
  }

  none
}

fn Stove.last_full(self, from: Int, length: Int) -> Int? {
  for minute in reverse from..from + length {
    if @is_full(minute) { return minute }
  }

  none
}

// The latest start from `lowest` to `highest` that has room for this many minutes of cooking.
fn Stove.latest_start(self, lowest: Int, highest: Int, length: Int) -> Int? {
  var start = highest
  while start >= lowest {
    full = @first_full(start, length) else return start
    start = full - length
  }

  none
}

// The first start with room, from `lowest` on. There's always one, since every dish finishes.
fn Stove.first_start(self, lowest: Int, length: Int) -> Int {
  var start = lowest
  loop {
    full = @last_full(start, length) else return start
    start = full + 1
  }
}

// A meal keeps its usual start if that counts as the same minute.
fn Stove.starting_in(self, meal: Meal, start: Int) -> Meal {
  usual = meal.with_usual_start()
  if place_of(usual, @this_minute).from == start { return usual }
  Meal { ..meal, booked_start: start_of(start) }
}

// Gives a waiting meal its usual start if that has room, or else the latest earlier one that hasn't
// passed and still keeps. Failing both, it's delayed to the first later one.
pub fn Stove.book(self, meal: Meal) -> Meal {
  (usual, length) = (place_of(meal.with_usual_start(), @this_minute).from, meal.dish.cook_minutes)
  first_safe = meal.first_safe_start().micros().ceil_div(60_000_000)
  lowest = min(usual, max(first_safe, @this_minute))
  @starting_in(meal, @latest_start(lowest, usual, length) else @first_start(usual, length))
}

// The stove once these meals of the driver's own have given up their places.
pub fn Stove.without(self, meals: [Meal]) -> Stove {
  var stove = copy self
  for meal in meals {
    if stove.own.find(place_of(meal, @this_minute)) is some(index) { _ = stove.own.remove(index) }
  }

  stove
}

// A waiting meal as it would be with another dish. Its own place doesn't count.
pub fn Stove.swapped(self, meal: Meal, dish: Dish) -> Meal {
  @without([meal]).book(Meal { ..meal, dish })
}

// The positions of the meals that are waiting, with the shortest keeping first, and then by name.
fn booking_order(meals: [Meal]) -> List<Int> {
  waiting = List.filled_by(meals.size, i => i).filter(i => not meals[i].is_started())
  waiting.sorted_by(i => (meals[i].dish.keep_minutes, meals[i].dish.name.lower_ascii()))
}

// Books meals that have no places yet, one by one. They come back in the order that they were
// given.
pub fn Stove.book_together(self, meals: [Meal]) -> List<Meal> {
  var stove = copy self, booked = meals.map(meal => meal.with_usual_start())
  for i in booking_order(meals) {
    booked[i] = stove.book(meals[i])
    stove.own.push(place_of(booked[i], @this_minute))
  }

  booked
}

// A stop's meals as they'd be with this window and no check-in. Those that are waiting give up
// their places, and are booked again.
pub fn Stove.revised(self, stop: [Meal], window: ArrivalWindow) -> List<Meal> {
  moved = stop.map(meal => Meal { ..meal, window, arrived_at: none })
  @without(stop.filter(meal => not meal.is_started())).book_together(moved)
}

// A stop's meals once it's checked in. Each that's waiting comes forward to the first start with
// room. The rest hold their places meanwhile, or one might have to be delayed.
pub fn Stove.checked_in(self, stop: [Meal], arrival: Moment) -> List<Meal> {
  var stove = copy self
  var here =
    stop.map(meal => Meal { ..meal.with_usual_start(), arrived_at: meal.arrived_at else arrival })
  for i in booking_order(stop) {
    stove = stove.without([stop[i]])
    soonest = stove.first_start(@this_minute, stop[i].dish.cook_minutes)
    here[i] = @starting_in(here[i], min(soonest, place_of(stop[i], @this_minute).from))
    stove.own.push(place_of(here[i], @this_minute))
  }

  here
}

// Whether starting a waiting meal now would be ahead of its booking, with no room but its own place.
pub fn Stove.would_overfill(self, meal: Meal) -> Bool {
  is_early = @this_minute < place_of(meal, @this_minute).from
  is_early and @without([meal]).first_full(@this_minute, meal.dish.cook_minutes) is not none
}

// The code of the refusal that has the page ask the cook about that.
pub const overfill_code = "would_overfill"
