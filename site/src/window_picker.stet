// The controls for choosing an arrival window: two times, a day, a slider, and a few shortcuts.
import icons { Icon }
import time
import widgets/range_slider { Range }
import ../../share/timing { ArrivalWindow }
import ../../src/diner { DinerClock }
import ./times
import ./words

// A window, as minutes along the slider. The slider's ends are kept with it, so that they stay put
// during a drag.
pub type WindowChoice { origin: Moment, span: Duration, minutes: Range }

pub fn WindowChoice.new(window: ArrivalWindow) -> WindowChoice {
  origin = (window.earliest - 1h).round_down(30m)
  minutes = Range { low: (window.earliest - origin) / 1m, high: (window.latest - origin) / 1m }
  WindowChoice { origin, span: max(4h, (window.latest + 30m - origin).round_up(2h)), minutes }
}

pub fn WindowChoice.lasting(earliest: Moment, width: Duration) -> WindowChoice {
  WindowChoice(ArrivalWindow { earliest, latest: earliest + width })
}

pub fn WindowChoice.window(self) -> ArrivalWindow {
  ArrivalWindow { earliest: @origin + 1m * @minutes.low, latest: @origin + 1m * @minutes.high }
}

// A browser rounds both thumbs to the step, so moving one would move a typed time at the other.
fn WindowChoice.step(self) -> Int {
  if @minutes.low % 5 == 0 and @minutes.high % 5 == 0 { 5 } else { 1 }
}

const day_names: List<Text> = ["Today", "Tomorrow", "Day after"]
const usual_widths = [10m, 30m, 1h, 2h, 3h]

// `saved` is the window that's being revised, if there is one.
pub view WindowPicker(edit choice: WindowChoice, clock: DinerClock, saved: ArrivalWindow? = none) {
  live window = @choice.window()
  var chosen_day: time.Date? = none  // This is a date, so that it stays put at midnight.

  fn move_to(earliest: Moment) { @choice = WindowChoice.lasting(earliest, @window.width()) }

  fn read_earliest(typed: time.TimeOfDay) -> Moment? {
    likeliest = match saved {
      some(was) => try times.around_saved(clock, typed, was.earliest, @window.width())
      none => try times.around_now(clock, typed)
    }

    day = @chosen_day else return likeliest
    times.on_day(clock, typed, day, near: likeliest)
  }

  fn set_earliest(typed: time.TimeOfDay) {
    if read_earliest(typed) is some(earliest) { move_to(earliest) }
  }

  fn choose_day(day: time.Date) {
    @chosen_day = day
    of_day = times.time_of_day(clock, @window.earliest)
    if times.on_day(clock, of_day, day, near: @window.earliest) is some(earliest) {
      move_to(earliest)
    }
  }

  fn set_latest(typed: time.TimeOfDay) {
    latest = times.next(clock, typed, @window.earliest) else return
    @choice = WindowChoice(ArrivalWindow { earliest: @window.earliest, latest })
  }

  <div class="stack">
    <div class="pairs">
      <TimeField
        label="Earliest"
        at={@window.earliest}
        clock={clock}
        on.enter={set_earliest(value)}
      />
      <TimeField label="Latest" at={@window.latest} clock={clock} on.enter={set_latest(value)}/>
    </div>
    <div class="segmented" role="group" aria-label="Day of your earliest arrival">
      for ahead, name in day_names key ahead {
        day = times.date(clock, clock.now).plus_days(ahead) else continue
        <button
          type="button"
          aria-pressed={times.date(clock, @window.earliest) == day}
          on.click={choose_day(day)}
        >
          {name}
        </button>
      }
    </div>
    <div>
      <range_slider.Slider
        aria-label="Your window, in minutes after {times.hour(clock, @choice.origin)}"
        low_label="Start of window"
        high_label="End of window"
        max={@choice.span / 1m}
        step={@choice.step()}
        value={edit @choice.minutes}
      />
      <div class="marks muted" aria-hidden="true">
        for quarter in 0..=4 {
          <span>{times.hour(clock, @choice.origin + @choice.span / 4 * quarter)}</span>
        }
      </div>
    </div>
    <div class="segmented" role="group" aria-label="Width of your window">
      for i, width in usual_widths key i {
        <button
          type="button"
          aria-pressed={@window.width() == width}
          on.click={@choice = WindowChoice.lasting(@window.earliest, width)}
        >
          {words.length(width)}
        </button>
      }
    </div>
    <div class="pairs">
      <button type="button" on.click={move_to(@window.earliest - 15m)}>
        <Icon name={icons.chevron_left}/>"15 min earlier"
      </button>
      <button type="button" on.click={move_to(@window.earliest + 15m)}>
        "15 min later"<Icon name={icons.chevron_right}/>
      </button>
    </div>
    <small class="muted">
      whose = if clock.zone.is_empty() { "your own" } else { "the diner's" }
      "Times are by {whose} clock, which says {times.hour(clock, clock.now)}."
    </small>
  </div>
}

view TimeField(label: Str, at: Moment, clock: DinerClock, on.enter: time.TimeOfDay) {
  <label class="time-field">
    <span>"{label} " <span class="muted">{times.day(clock, at)}</span></span>
    <input
      type="time"
      aria-label={label}
      required
      value={times.time_of_day(clock, at)}
      on.change={on.enter(value)}
    />
  </label>
}
