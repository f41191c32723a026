// How much room the stove has, and which start each dish is booked for. The page and the server
// both ask this file. It reckons in whole minutes, which are numbered from the start of 1970.
import ./meal { Meal }

pub type StoveLimit = Int where 1 <= it <= 50, "Enter a whole number from 1 to 50."

pub fn minute_of(time: Moment) -> Int { time.micros().floor_div(60_000_000) }
pub fn start_of(minute: Int) -> Moment { Moment.from_seconds(minute * 60) }

// The minutes for which a dish is on the stove. Another may start in minute `to`.
pub data Place { from: Int, to: Int }

pub fn Place.has(self, minute: Int) -> Bool { @from <= minute < @to }

// A waiting dish whose start has passed counts as starting in this minute.
pub fn place_of(meal: Meal, this_minute: Int) -> Place {
  from = match meal.ready_at {
    some(finish) => minute_of(finish) - meal.dish.cook_minutes
    none => max(minute_of(meal.start_time()), this_minute)
  }

  Place { from, to: from + meal.dish.cook_minutes }
}

// This many places are taken from that minute until the next Level's.
pub data Level { from: Int, dishes: Int }

// Adds up the places from this minute on, counting no higher than `most`. There's a Level just
// where that count changes, so nothing else about the dishes shows.
pub fn levels_of(places: [Place], this_minute: Int, most: Int) -> List<Level> {
  starts = places.map(place => place.from).sorted()
  ends = places.map(place => place.to).sorted()
  var levels = List<Level>()
  for change in (starts + ends).sorted() {
    from = max(change, this_minute)
    dishes = min(count_through(starts, from) - count_through(ends, from), most)
    if dishes != (levels.last()?.dishes else 0) { levels.push(Level { from, dishes }) }
  }

  levels
}

fn count_through(sorted: [Int], minute: Int) -> Int { sorted.partition_point(it => it <= minute) }

// The stove as one driver may know it: just a count of other people's dishes, and their own places.
pub data Stove {
  limit: StoveLimit?,
  this_minute: Int,
  others: List<Level> = [],
  own: List<Place> = [],
}

fn Stove.dishes(self, minute: Int) -> Int {
  begun = @others.partition_point(level => level.from <= minute)
  (if begun == 0 { 0 } else { @others[begun - 1].dishes }) + @own.count(it => it.has(minute))
}

fn Stove.is_full(self, minute: Int) -> Bool { @limit is some(limit) and @dishes(minute) >= limit }

fn Stove.first_full(self, from: Int, length: Int) -> Int? {
  for minute in from..from + length {
    if @is_full(minute) { return minute }
  }

  none
}

fn Stove.last_full(self, from: Int, length: Int) -> Int? {
  for minute in reverse from..from + length {
    if @is_full(minute) { return minute }
  }

  none
}

// The latest start from `lowest` to `highest` that has room for this many minutes of cooking.
fn Stove.latest_start(self, lowest: Int, highest: Int, length: Int) -> Int? {
  var start = highest
  while start >= lowest {
    full = @first_full(start, length) else return start
    start = full - length
  }

  none
}

// The first start with room, from `lowest` on. There's always one, since every dish finishes.
fn Stove.first_start(self, lowest: Int, length: Int) -> Int {
  var start = lowest
  loop {
    full = @last_full(start, length) else return start
    start = full + 1
  }
}

// A meal keeps its usual start if that counts as the same minute.
fn Stove.starting_in(self, meal: Meal, start: Int) -> Meal {
  usual = meal.with_usual_start()
  if place_of(usual, @this_minute).from == start { return usual }
  Meal { ..meal, booked_start: start_of(start) }
}

// Gives a waiting meal its usual start if that has room, or else the latest earlier one that hasn't
// passed and still keeps. Failing both, it's delayed to the first later one.
pub fn Stove.book(self, meal: Meal) -> Meal {
  (usual, length) = (place_of(meal.with_usual_start(), @this_minute).from, meal.dish.cook_minutes)
  first_safe = meal.first_safe_start().micros().ceil_div(60_000_000)
  lowest = min(usual, max(first_safe, @this_minute))
  @starting_in(meal, @latest_start(lowest, usual, length) else @first_start(usual, length))
}
