// When the orders on the board fill the stove, or overfill it.
import ../../share/stove { StoveLimit }
import ../../src/diner { DinerClock }
import ../../src/tickets { Ticket }

pub data Stretch { from: Moment, to: Moment } where from < to

// The stretches, from this minute on, in which the stove has at least this many dishes.
pub fn at_least(dishes: Int, board: [Ticket], clock: DinerClock) -> List<Stretch> {
  this_minute = stove.minute_of(clock.now)
  places = board.map(ticket => stove.place_of(ticket.meal, this_minute))
  levels = stove.levels_of(places, this_minute, most: dishes)
  var stretches = List<Stretch>()
  for i, level in levels {
    if level.dishes < dishes { continue }

    // The last level is always 0, so this one has an end.
    stretches.push(Stretch {
      from: stove.start_of(level.from),
      to: stove.start_of(levels[i + 1].from),
    })
  }

  stretches
}

pub fn first_overflow(limit: StoveLimit?, board: [Ticket], clock: DinerClock) -> Moment? {
  at_least((try limit) + 1, board, clock).first()?.from
}
