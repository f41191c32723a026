// What a stop's meals say about its check-in. They all agree, unless an older release left the stop
// partly checked in.
import ./meal { Meal }

// When the stop was first checked in, or none if no meal of it has been.
pub fn first_time(stop: [Meal]) -> Moment? {
  claim if result is some(time) {
    any meal in stop { meal.arrived_at == time }
  } else {
    every meal in stop { meal.arrived_at is none }
  }

  stop.filter_map(meal => meal.arrived_at).min()
}
