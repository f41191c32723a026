// The dishes and times that tests are written with.
import time
import ./dish { Dish }
import ./timing { ArrivalWindow }

pub const stew = Dish { name: "Stew", price: 11.50, cook_minutes: 40, keep_minutes: 180 }
pub const eggs = Dish { name: "Eggs", price: 7.25, cook_minutes: 8, keep_minutes: 15 }
pub const fries = Dish { name: "Fries", price: 4.00, cook_minutes: 6, keep_minutes: 10 }

// A time such as "18:30", in UTC, on the day that a scene starts.
pub fn at(time_of_day: Str) -> Moment {
  day = time.Date { year: 2027, month: 3, day: 1 }
  day.at(time.TimeOfDay.parse(time_of_day) else panic("that isn't a time"))
}

pub fn between(earliest: Str, latest: Str) -> ArrivalWindow {
  ArrivalWindow { earliest: at(earliest), latest: at(latest) }
}
