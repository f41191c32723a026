import ./dish { Dish }
import ./samples { at, between, eggs, fries, stew }

fn minute_at(time_of_day: Str) -> Int { minute_of(at(time_of_day)) }

// It's 9:00, and other drivers have these places.
fn stove_with(limit: StoveLimit, taken: [(Str, Str)]) -> Stove {
  places = taken.map(((from, to)) => Place { from: minute_at(from), to: minute_at(to) })
  this_minute = minute_at("09:00")
  Stove { limit, this_minute, others: levels_of(places, this_minute, limit) }
}

test "a dish takes a place from the minute of its start, or from this one if that has passed" {
  waiting = Meal { dish: stew, window: between("09:45", "10:30") }
  started = Meal { ..waiting, ready_at: at("09:45:30") }
  from_five_past = Place { from: minute_at("09:05"), to: minute_at("09:45") }
  expect place_of(waiting, minute_at("09:00")) == from_five_past
  expect place_of(started, minute_at("09:30")) == from_five_past
  expect place_of(waiting, minute_at("09:30")).to == minute_at("10:10")
}

test "the levels show neither the past, nor a change of dish, nor a count over the most" {
  places = [(0, 12), (12, 20), (15, 30), (16, 18)].map(((from, to)) => Place { from, to })
  expect levels_of(places, 10, 2).map(it => (it.from, it.dishes))
    == [(10, 1), (15, 2), (20, 1), (30, 0)]
}

test "a dish keeps its usual start, to the second, between two that it just fits" {
  meal = Meal { dish: fries, window: between(each("10:00", "10:00:59"), "10:05") }
  expect stove_with(1, [("09:00", "09:54"), ("10:00", "11:00")]).book(meal) == meal
}

test "an earlier start has to keep until the latest arrival, to the second" {
  stove = stove_with(1, [("09:55", "10:00")])
  keeps = stove.book(Meal { dish: eggs, window: between("10:00", "10:10") })
  expect keeps.start_time() == at("09:47") and not keeps.is_delayed()
  spoils = stove.book(Meal { dish: eggs, window: between("10:00", "10:10:01") })
  expect spoils.start_time() == at("10:00") and spoils.is_delayed()
}

test "an earlier start may be in this minute, but not before" {
  meal = Meal { dish: stew, window: between("10:00", "11:00") }
  expect stove_with(1, [("09:40", "10:00")]).book(meal).start_time() == at("09:00")
  expect stove_with(1, [("09:39", "10:00")]).book(meal).start_time() == at("10:00")
}

fn starts(meals: [Meal]) -> List<Moment> { meals.map(meal => meal.start_time()) }

test "dishes that keep alike are booked by name, ignoring the capitals A to Z" {
  window = between("11:00", "12:00")
  meals = ["Stew", "apple stew"].map(name => Meal { dish: Dish { ..stew, name }, window })
  expect starts(stove_with(1, []).book_together(meals)) == [at("09:40"), at("10:20")]
}

test "a check-in doesn't take a place that another dish at the stop is holding" {
  window = between("09:50", "09:55")
  stop: List<Meal> = [
    Meal { dish: fries, window },
    Meal { dish: stew, window, booked_start: at("09:04") },
  ]
  stove = Stove { ..stove_with(1, []), own: stop.map(meal => place_of(meal, minute_at("09:00"))) }
  here = stove.checked_in(stop, at("09:00:30"))
  expect here.map(meal => place_of(meal, stove.this_minute).from)
    == [minute_at("09:44"), minute_at("09:00")]
}

test "of two like dishes, the older comes forward first when one joins the other's check-in" {
  (there, later) = (between("12:00", "12:10"), between("15:00", "15:10"))
  here = Meal { dish: stew, window: there, arrived_at: at("08:55"), booked_start: at("10:20") }
  joining = Meal { dish: stew, window: later }
  stove = stove_with(1, []).holding([here, joining])
  expect stove.moved([here, joining], later, there) == [Meal { ..here, booked_start: at("09:40") }]
  expect stove.moved([joining, here], later, there) == [here.with_usual_start()]
  expect stove.moved([here, joining], there, there) == [Meal { dish: stew, window: there }]
}
