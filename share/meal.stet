// The timing of one order: when to start it, and whether it still suits the driver's window.
import ./dish { Dish }
import ./timing { ArrivalWindow, covers, is_ordinary, offer }

pub data Meal {
  dish: Dish,
  window: ArrivalWindow,
  arrived_at: Moment? = none,    // when the driver pulled in
  ready_at: Moment? = none,      // the finishing time, which is recorded when the cook starts
  booked_start: Moment? = none,  // The stove had no room at the usual start, so it has this one.
}

pub fn Meal.is_started(self) -> Bool { @ready_at is not none }
pub fn Meal.has_arrived(self) -> Bool { @arrived_at is not none }

// The window that the cook works to. Once the driver has pulled in, nothing is uncertain.
pub fn Meal.expected(self) -> ArrivalWindow {
  claim if @arrived_at is some(time) {
    result.earliest == time and result.latest == time
  } else {
    result == @window
  }

  arrival = @arrived_at else return @window
  ArrivalWindow { earliest: arrival, latest: arrival }
}

// Started any sooner than this, the dish would be past its best before the latest arrival.
pub fn Meal.first_safe_start(self) -> Moment {
  @expected().latest - @dish.keep_time() - @dish.cook_time()
}

// The usual start aims for the earliest arrival, which is as fresh as the dish can be with nobody
// waiting. If the window has grown wider than the dish keeps, it's the driver who waits, and not
// the food.
pub fn Meal.start_time(self) -> Moment {
  max(@booked_start else (@expected().earliest - @dish.cook_time()), @first_safe_start())
}

pub fn Meal.with_usual_start(self) -> Meal { Meal { ..self, booked_start: none } }

// Whether the stove only had room for it after its usual start.
pub fn Meal.is_delayed(self) -> Bool { @start_time() > @with_usual_start().start_time() }

// The recorded finishing time, or else the one that the cook is now heading for.
pub fn Meal.finish_time(self, now: Moment) -> Moment {
  @ready_at else (max(@start_time(), now) + @dish.cook_time())
}

pub fn Meal.good_until(self, now: Moment) -> Moment { @finish_time(now) + @dish.keep_time() }

pub type Fit = suits | late | spoils | late_and_spoils | past_its_best

pub fn Meal.fit(self, now: Moment) -> Fit {
  if @stage(now) is :past_its_best { return :past_its_best }

  // Nobody waits for a dish that's done, however late it was. Times are shown to the minute, and a
  // cook who starts within the right one isn't late.
  is_late = @stage(now) is not :ready and @finish_time(now) - @expected().earliest >= 1m
  spoils = @good_until(now) < @expected().latest
  match (is_late, spoils) {
    (false, false) => :suits
    (true, false) => :late
    (false, true) => :spoils
    (true, true) => :late_and_spoils
  }
}

pub type Stage = waiting | cooking | ready | past_its_best

pub fn Meal.stage(self, now: Moment) -> Stage {
  finish = @ready_at else return :waiting
  if now < finish { return :cooking }
  if now <= @good_until(now) { :ready } else { :past_its_best }
}

// These two say what's true of the food. They read only what's recorded, and call none of the
// above.
pub spec fn Meal.is_done(self, now: Moment) -> Bool { @ready_at is some(ready) and ready <= now }

pub spec fn Meal.keeps_until(self, time: Moment) -> Bool {
  @ready_at is some(ready) and time.micros() - ready.micros() <= @dish.keep_minutes * 60_000_000
}

// An offered dish has a start time that hasn't passed and that covers the window, and the driver is
// told that it suits.
pub proof fn start_time_covers(dish: Dish, window: ArrivalWindow, now: Moment) {
  require is_ordinary(now) and offer(dish, window, now) is :offered

  spec meal = Meal { dish, window }
  claim now <= meal.start_time() and covers(dish, meal.start_time(), window)
  claim meal.finish_time(now) == window.earliest and meal.fit(now) is :suits
}

// However the window has changed, and however late the cook is, the plan never has the food go off
// before the driver's latest arrival.
pub proof fn never_planned_to_spoil(meal: Meal, now: Moment) {
  require meal.ready_at is none

  spec minutes = meal.dish.cook_minutes + meal.dish.keep_minutes
  claim meal.start_time().micros() + minutes * 60_000_000 >= meal.expected().latest.micros()
  claim meal.good_until(now) >= meal.expected().latest
}

// Whatever the window has become, the start time covers it if any start would, unless the stove has
// delayed it.
pub proof fn start_time_is_best(meal: Meal, start: Moment, now: Moment) {
  require meal.ready_at is none
    and meal.arrived_at is none
    and not meal.is_delayed()
    and covers(meal.dish, start, meal.window)
  claim covers(meal.dish, meal.start_time(), meal.window)
  claim if now <= start { meal.fit(now) is :suits }
}

// A waiting dish is called late exactly when it can't keep to its booking, keep until the latest
// arrival, and be ready within the window's first minute. The driver is told when it will be ready.
pub proof fn waiting_is_honest(meal: Meal, now: Moment) {
  require meal.ready_at is none and meal.arrived_at is none and is_ordinary(now)
  require if meal.booked_start is some(start) { is_ordinary(start) }

  spec aim = match meal.booked_start {
    some(start) => start.micros() + meal.dish.cook_minutes * 60_000_000
    none => meal.window.earliest.micros()
  }

  spec cooked = now.micros() + meal.dish.cook_minutes * 60_000_000
  spec keeps = meal.window.latest.micros() - meal.dish.keep_minutes * 60_000_000
  spec wait = max(aim, max(cooked, keeps)) - meal.window.earliest.micros()
  claim if wait >= 60_000_000 { meal.fit(now) is :late } else { meal.fit(now) is :suits }
  claim meal.finish_time(now).micros() == meal.window.earliest.micros() + wait
}

// Wherever its driver is, a dish is shown as ready just while it's done and still good.
pub proof fn stage_is_honest(meal: Meal, now: Moment) {
  claim (meal.stage(now) is :waiting) == (meal.ready_at is none)
  claim (meal.stage(now) is :ready) == (meal.is_done(now) and meal.keeps_until(now))
  claim (meal.stage(now) is :past_its_best) == (meal.is_done(now) and not meal.keeps_until(now))
}

// Once the driver is here, a dish can be started at once, and no other can be swapped in. Its start
// has come, unless it's waiting for room on the stove.
pub proof fn check_in_settles_it(meal: Meal, arrival: Moment, now: Moment, other: Dish) {
  require meal.arrived_at == arrival and arrival <= now and is_ordinary(now)
  claim meal.first_safe_start() <= min(meal.start_time(), now)
  claim if meal.booked_start is none { meal.start_time() <= now }
  claim offer(other, meal.expected(), now) is not :offered
}

// A driver who is told that a started dish suits finds it good whenever in the window they come.
// It's either done already, or they wait for under a minute.
pub proof fn suits_is_honest(meal: Meal, now: Moment, arrival: Moment) {
  require not meal.has_arrived() and meal.window.earliest <= arrival <= meal.window.latest
  claim if meal.fit(now) is :suits and meal.ready_at is some(ready) {
    arrival.micros() - ready.micros() <= meal.dish.keep_minutes * 60_000_000
      and (ready <= now or ready.micros() - arrival.micros() < 60_000_000)
  }
}

// A started dish is warned of as late just while someone could still be kept waiting for it, and so
// never once it's shown as ready or past its best.
pub proof fn late_is_honest(meal: Meal, now: Moment) {
  spec warns_of_wait = meal.fit(now) is :late | :late_and_spoils
  claim if meal.stage(now) is :ready | :past_its_best { not warns_of_wait }
  claim if not meal.has_arrived() and meal.ready_at is some(ready) {
    warns_of_wait == (now < ready and ready.micros() - meal.window.earliest.micros() >= 60_000_000)
  }
}

// A started dish is only spoken of as good while it is. It's then warned of as not keeping exactly
// when it will pass its best before the latest arrival.
pub proof fn keeping_is_honest(meal: Meal, now: Moment, ready: Moment) {
  require not meal.has_arrived() and meal.ready_at == ready

  spec until = ready.micros() + meal.dish.keep_minutes * 60_000_000
  spec warns_of_spoiling = meal.fit(now) is :spoils | :late_and_spoils
  claim (meal.stage(now) is :past_its_best) == (until < now.micros())
  claim (meal.fit(now) is :past_its_best) == (until < now.micros())
  claim warns_of_spoiling == (now.micros() <= until < meal.window.latest.micros())
}
