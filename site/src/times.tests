import messages { Intl, Zone }
import ../../share/samples { at }

// A zone that's on UTC until its clocks are moved by `shift`.
data MovedClocks { change: Moment, shift: Duration }

fn MovedClocks.offset(self, moment: Moment) -> Duration {
  if moment < @change { 0s } else { @shift }
}

MovedClocks is Intl {
  fn utc_offset_seconds(self, moment: Moment, _zone: Zone) -> Int? { @offset(moment) / 1s }

  forward format, format_parts, translate, format_number, format_moment, format_relative_time
  forward format_list, zone_name, first_weekday, decimal_mark, date_order, ranks
  forward language_tag, language_prefix
}

// Watches the clock from `from` on. A time that it skips is when it would otherwise have come.
fn MovedClocks.watch_for(self, typed: time.TimeOfDay, from: Moment) -> Moment {
  var moment = from
  loop {
    is_skipped = from < @change <= moment < @change + @shift and time.time_of_day(moment) == typed
    if is_skipped or time.time_of_day(moment + @offset(moment)) == typed { return moment }
    moment += 15m
  }
}

test "a typed time is the next that the clock shows, however and whenever the clocks are moved" {
  clocks = MovedClocks {
    change: at(each("00:00", "02:00", "23:00")),
    shift: each(-1h, -30m, 0s, 30m, 1h),
  }

  with Intl = messages.English {} {
    with Intl = clocks {
      for quarters in -100..=12 {
        from = clocks.change + 15m * quarters
        for quarter in 0..96 {
          typed = time.time_of_day(at("00:00") + 15m * quarter)
          expect next(DinerClock { now: from, zone: "Moved" }, typed, from)
            == clocks.watch_for(typed, from)
        }
      }
    }
  }
}

test "no two windows read the same" {
  clock = DinerClock { now: at(each("00:00", "09:00", "23:59")), zone: "UTC" }
  var meanings = Map<Text, ArrivalWindow>()
  with Intl = messages.English {} {
    for first in -12..=12 {
      for last in first..=12 {
        shown = ArrivalWindow {
          earliest: at("00:00") + 6h * first,
          latest: at("00:00") + 6h * last,
        }

        expect meanings.get_or_insert(window(clock, shown), shown) == shown
      }
    }
  }
}

test "a revised earliest is the nearest that the clock shows, however the clocks are moved" {
  clocks = MovedClocks {
    change: at(each("00:00", "02:00", "23:00")),
    shift: each(-1h, -30m, 0s, 30m, 1h),
  }

  with Intl = messages.English {} {
    with Intl = clocks {
      clock = DinerClock { now: clocks.change - 48h, zone: "Moved" }
      for half_hours in -30..=30 {
        saved = clocks.change + 30m * half_hours
        for half_hour in 0..48 {
          typed = time.time_of_day(at("00:00") + 30m * half_hour)
          meant = around_saved(clock, typed, saved, 1h) else panic("the zone is known")
          expect meant == clocks.search_around(typed, saved)
          expect saved - 12h - 30m <= meant <= saved + 12h + 30m
        }
      }
    }
  }
}

// Looks further and further from `saved`, and ahead before behind.
fn MovedClocks.search_around(self, typed: time.TimeOfDay, saved: Moment) -> Moment {
  var distance = 0s
  loop {
    for moment in [saved + distance, saved - distance] {
      is_skipped = @change <= moment < @change + @shift and time.time_of_day(moment) == typed
      if is_skipped or time.time_of_day(moment + @offset(moment)) == typed { return moment }
    }

    distance += 30m
  }
}
