import ./samples { at, between, eggs, fries, stew }

fn offered_at_nine(window: ArrivalWindow) -> List<Dish> {
  [stew, eggs, fries].filter(it => offer(it, window, at("09:00")) is :offered)
}

test "a wide window offers stew, and a narrow one adds eggs and then fries" {
  expect offered_at_nine(between("12:00", "15:01")).is_empty()
  expect offered_at_nine(between("12:00", "15:00")) == [stew]
  expect offered_at_nine(between("12:00", "12:16")) == [stew]
  expect offered_at_nine(between("12:00", "12:15")) == [stew, eggs]
  expect offered_at_nine(between("12:00", each("12:10", "12:00"))) == [stew, eggs, fries]
}

test "a dish has to be ready by the earliest arrival, to the second" {
  window = between("09:40", "10:30")
  expect offer(stew, window, at("09:00:00")) is :offered
  expect offer(stew, window, at("09:00:01")) is :not_ready_in_time
}

test "nothing is offered for a window that has begun, or has passed" {
  expect offered_at_nine(between("08:55", each("08:59", "09:05"))).is_empty()
}

test "a check-in is early if it's more than 15 minutes before the window, to the second" {
  expect between("09:15", "09:20").is_well_after(at("08:59:59"))
  expect not between("09:15", "09:20").is_well_after(at("09:00:00"))
}
