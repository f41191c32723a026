// Draws a meal along a stretch of time: when it cooks, when it's good, and when the driver may
// come.
import ../../share/meal { Meal }
import ../../src/diner { DinerClock }
import ./crowding { Stretch }
import ./times

pub data Scale { from: Moment, to: Moment } where from < to

// The shortest scale that shows all of a meal.
pub fn Scale.around(meal: Meal, now: Moment) -> Scale {
  Scale {
    from: min(cooking_start(meal, now), meal.expected().earliest),
    to: max(meal.good_until(now), meal.expected().latest),
  }
}

pub fn Scale.overlaps(self, from: Moment, to: Moment) -> Bool { @from < to and from < @to }

pub fn Scale.shows_some_of(self, meal: Meal, now: Moment) -> Bool {
  whole = Scale.around(meal, now)
  @overlaps(whole.from, whole.to)
}

// How far along the scale a moment is. One that's off the scale is put at its end.
pub fn Scale.percent(self, at: Moment) -> F64 {
  (100.0 * (at - @from).float_seconds() / (@to - @from).float_seconds()).clamp(0.0, 100.0)
}

fn cooking_start(meal: Meal, now: Moment) -> Moment {
  meal.finish_time(now) - meal.dish.cook_time()
}

pub view Track(meal: Meal, scale: Scale, now: Moment) {
  <div class="track" aria-hidden="true">
    <Bar
      class="bar-window"
      from={meal.expected().earliest}
      to={meal.expected().latest}
      scale={scale}
    />
    <Bar
      class="bar-cooking"
      from={cooking_start(meal, now)}
      to={meal.finish_time(now)}
      scale={scale}
    />
    <Bar class="bar-good" from={meal.finish_time(now)} to={meal.good_until(now)} scale={scale}/>
    <NowLine scale={scale} now={now}/>
  </div>
}

// Marks the stretches in which the stove is full.
pub view FullTrack(full: [Stretch], scale: Scale, now: Moment) {
  <div class="track" aria-hidden="true">
    for i, stretch in full key i {
      <Bar class="bar-full" from={stretch.from} to={stretch.to} scale={scale}/>
    }
    <NowLine scale={scale} now={now}/>
  </div>
}

view NowLine(scale: Scale, now: Moment) {
  if scale.from <= now <= scale.to {
    <div class="now" style.left="{scale.percent(now).round_to(1)}%"></div>
  }
}

view Bar(from: Moment, to: Moment, scale: Scale, ...div) {
  (left, right) = (scale.percent(from), scale.percent(to))
  if from <= scale.to and scale.from <= to {
    <div style.left="{left.round_to(1)}%" style.width="{(right - left).round_to(1)}%" ...></div>
  }
}

// A track that's just long enough for one meal, with its times written underneath.
pub view MealTimeline(meal: Meal, clock: DinerClock) {
  start = cooking_start(meal, clock.now)
  good = times.span(clock, meal.finish_time(clock.now), meal.good_until(clock.now))

  <div>
    <Track meal={meal} scale={Scale.around(meal, clock.now)} now={clock.now}/>
    <Legend
      cooking="Cooks from {times.moment(clock, start)}"
      good="Good {good}"
      window="You arrive"
    />
  </div>
}

pub view Legend(cooking: Str, good: Str, window: Str) {
  <p class="legend muted">
    <span><i class="bar-cooking"></i>{cooking}</span>
    <span><i class="bar-good"></i>{good}</span>
    <span><i class="bar-window"></i>{window}</span>
    <span><i class="now"></i>"Now"</span>
  </p>
}
