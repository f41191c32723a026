// Notices when the server has been lost. Its clock moves every minute, so a page on which that has
// stood still for longer is out of date, whatever the cause.
import ../../src/diner { DinerClock }
import ./times

const patience = 90s

var last_minute: Moment? = none
pub var is_lost = false

pub fn hear(clock: DinerClock) { @last_minute = clock.now }

task time_out {
  run while @last_minute is not none
  restart on @last_minute

  @is_lost = false

  // Sleeps don't count the time that a phone is locked, and its clock may be set back, so this
  // goes by whichever runs out first.
  deadline = Clock.now() + patience
  for _ in 0..patience / 1s {
    await sleep(1s)
    if Clock.now() >= deadline { break }
  }

  @is_lost = true
}

pub fn notice(clock: DinerClock) -> Text {
  "No connection. Last updated at {times.hour(clock, clock.now)}."
}
