// Writes and reads times by the diner's clock.
import locale
import time
import ../../share/timing { ArrivalWindow }
import ../../src/diner { DinerClock }
import ./words

// As in "6:30 PM", whichever day that's on.
pub fn hour(clock: DinerClock, at: Moment) -> Text { locale.moment_time(at, zone: clock.zone) }

// As in "today", "tomorrow" or "Mar 3".
pub fn day(clock: DinerClock, at: Moment) -> Text {
  match time.days_between(date(clock, clock.now), date(clock, at)) {
    -1 => "yesterday"
    0 => "today"
    1 => "tomorrow"
    else => locale.moment_date(at, :month_and_day, clock.zone)
  }
}

// As in "6:30 PM" or "1:15 AM tomorrow".
pub fn moment(clock: DinerClock, at: Moment) -> Text {
  if is_today(clock, at) { return hour(clock, at) }
  "{hour(clock, at)} {day(clock, at)}"
}

// A day that's named just at the end is the day of both times.
pub fn span(clock: DinerClock, from: Moment, to: Moment) -> Text {
  if from == to { return moment(clock, to) }
  beginning = if is_same_day(clock, from, to) {
    hour(clock, from)
  } else {
    "{hour(clock, from)} {day(clock, from)}"
  }

  "{beginning} – {moment(clock, to)}"
}

pub fn window(clock: DinerClock, shown: ArrivalWindow) -> Text {
  span(clock, shown.earliest, shown.latest)
}

// The same, but it names the day even if that's today.
pub fn window_with_day(clock: DinerClock, shown: ArrivalWindow) -> Text {
  if is_today(clock, shown.latest) { "{window(clock, shown)} today" } else { window(clock, shown) }
}

// As in "in 5 min", "now" or "2 h ago".
pub fn from_now(clock: DinerClock, at: Moment) -> Text {
  ahead = at.round_down(1m) - clock.now
  if ahead == 0s { return "now" }
  if ahead > 0s { "in {words.length(ahead)}" } else { "{words.length(-ahead)} ago" }
}

pub fn time_of_day(clock: DinerClock, at: Moment) -> time.TimeOfDay {
  time.time_of_day(as_if_utc(clock, at))
}

// The first moment, from `from` on, at which the diner's clock shows this time. If the clock is
// about to skip it, that's when it would have come.
pub fn next(clock: DinerClock, typed: time.TimeOfDay, from: Moment) -> Moment? {
  first_day = date(clock, from)
  for pass in passes(clock, typed, first_day) {
    was_skipped = time_of_day(clock, pass) != typed and typed < time_of_day(clock, from)
    if pass >= from and not was_skipped { return pass }
  }

  locale.moment_at(try first_day.plus_days(1), typed, clock.zone)
}

// When the clock shows this time on that day. If it goes back, it shows some times twice.
fn passes(clock: DinerClock, typed: time.TimeOfDay, that_day: time.Date) -> List<Moment> {
  first = locale.moment_at(that_day, typed, clock.zone) else return []
  again = first + offset(clock, first) - offset(clock, first + 24h)
  if again > first and time_of_day(clock, again) == typed { [first, again] } else { [first] }
}

// A time that passed within the last hour more likely means then than when it next comes, unless
// that's nearer, as it can be when the clock goes back.
pub fn around_now(clock: DinerClock, typed: time.TimeOfDay) -> Moment? {
  recent = try next(clock, typed, clock.now - 1h)
  coming = try next(clock, typed, clock.now)
  if clock.now - recent < coming - clock.now { recent } else { coming }
}

// The nearest such time to a saved earliest arrival. If a window of this width would then have
// passed before the minute is out, it's the first that avoids that.
pub fn around_saved(
  clock: DinerClock,
  typed: time.TimeOfDay,
  saved: Moment,
  width: Duration,
) -> Moment? {
  days = [-1, 0, 1].filter_map(count => date(clock, saved).plus_days(count))
  meant = try nearest(days.flat_map(it => passes(clock, typed, it)), saved)
  soonest = clock.now + 1m - width
  if meant >= soonest { meant } else { next(clock, typed, soonest) }
}

// This time on that day. If the clock shows it twice, it's the pass that's nearer to `near`.
pub fn on_day(
  clock: DinerClock,
  typed: time.TimeOfDay,
  chosen: time.Date,
  near: Moment,
) -> Moment? {
  nearest(passes(clock, typed, chosen), near)
}

// A tie goes to the later.
fn nearest(moments: [Moment], target: Moment) -> Moment? {
  moments.min_by(it => (max(it - target, target - it), target - it))
}

pub fn is_today(clock: DinerClock, at: Moment) -> Bool { is_same_day(clock, at, clock.now) }

fn is_same_day(clock: DinerClock, a: Moment, b: Moment) -> Bool { date(clock, a) == date(clock, b) }

pub fn date(clock: DinerClock, at: Moment) -> time.Date { time.date(as_if_utc(clock, at)) }

fn as_if_utc(clock: DinerClock, at: Moment) -> Moment { at + offset(clock, at) }

// A browser that doesn't know the zone writes its times in UTC, so this falls back to that too.
fn offset(clock: DinerClock, at: Moment) -> Duration { locale.utc_offset(at, clock.zone) else 0s }
