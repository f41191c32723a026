import ./samples { at, between, eggs, stew }

test "a dish is started so as to be ready at the earliest arrival" {
  meal = Meal { dish: stew, window: between("12:00", "14:00") }
  expect meal.start_time() == at("11:20") and meal.first_safe_start() == at("10:20")
  expect meal.good_until(at("09:00")) == at("15:00")
}

test "a window that's wider than the dish keeps is timed for its end" {
  meal = Meal { dish: eggs, window: between("12:00", "13:00") }
  expect meal.start_time() == at("12:37") and meal.finish_time(at("09:00")) == at("12:45")
  expect meal.fit(at("09:00")) is :late
}

test "a driver who has pulled in can be cooked for at once" {
  meal = Meal { dish: eggs, window: between("12:00", "13:00"), arrived_at: at("11:00") }
  expect meal.first_safe_start() < at("11:00") and meal.finish_time(at("11:00")) == at("11:08")
}

test "a dish is late once its start time is a whole minute past" {
  meal = Meal { dish: eggs, window: between("12:00", "12:10") }
  expect meal.fit(at("11:52:59")) is :suits
  expect meal.fit(at("11:53")) is :late and meal.finish_time(at("11:53")) == at("12:01")
}

fn eggs_ready_at_noon(window: ArrivalWindow) -> Meal {
  Meal { dish: eggs, window, ready_at: at("12:00") }
}

test "a started dish is judged by its recorded finishing time" {
  now = at("11:53")
  expect eggs_ready_at_noon(between("12:00", "12:15")).fit(now) is :suits
  expect eggs_ready_at_noon(between("12:10", "12:16")).fit(now) is :spoils
  expect eggs_ready_at_noon(between("11:55", "12:05")).fit(now) is :late
  expect eggs_ready_at_noon(between("11:55", "12:30")).fit(now) is :late_and_spoils
}

test "a dish stops being late at the moment that it's ready" {
  keeps = eggs_ready_at_noon(between("11:55", "12:15"))
  expect keeps.fit(at("11:59:59")) is :late and keeps.fit(at("12:00")) is :suits
  expect keeps.fit(at("12:15")) is :suits

  spoils = eggs_ready_at_noon(between("11:55", "12:15:01"))
  expect spoils.fit(at("11:59:59")) is :late_and_spoils and spoils.fit(at("12:00")) is :spoils
}

test "a dish that won't keep is past its best once its last good moment has gone" {
  meal = eggs_ready_at_noon(between(each("11:55", "12:20"), "12:30"))
  expect meal.fit(at("12:15")) is :spoils and meal.fit(at("12:15:01")) is :past_its_best
}

test "a started dish cooks, is ready, and then is past its best" {
  meal = eggs_ready_at_noon(between("12:00", "12:10"))
  expect meal.stage(at("11:59:59")) is :cooking
  expect meal.stage(at(each("12:00", "12:15"))) is :ready
  expect meal.stage(at("12:15:01")) is :past_its_best
}
