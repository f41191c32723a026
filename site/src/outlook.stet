// Every order that falls in the next four hours on one time axis, so that the cook can see a rush
// coming.
import ../../share/direction { isolated }
import ../../share/stove { StoveLimit }
import ../../src/diner { DinerClock }
import ../../src/tickets { Ticket }
import ./crowding { Stretch }
import ./timeline { FullTrack, Legend, Scale, Track }
import ./times

const hours = 4

pub view Outlook(board: [Ticket], limit: StoveLimit?, clock: DinerClock) {
  live from = clock.now.round_down(30m)
  live scale = Scale { from: @from, to: @from + 1h * hours }
  live shown = board.filter(ticket => @scale.shows_some_of(ticket.meal, clock.now))
  live all_full = limit.map(it => crowding.at_least(it, board, clock)) else []
  live full = @all_full.filter(it => @scale.overlaps(it.from, it.to))

  if not @shown.is_empty() {
    <section class="outlook">
      <h2>"The next few hours"</h2>
      if not @full.is_empty() { <p class="full-times">{in_words(@full, clock)}</p> }
      <div class="chart">
        <div class="hours muted" aria-hidden="true">
          for hour in 0..hours { <span>{times.hour(clock, @from + 1h * hour)}</span> }
        </div>
        if not @full.is_empty() {
          <p class="who"><strong>"Stove full"</strong></p>
          <FullTrack full={@full} scale={@scale} now={clock.now}/>
        }
        for ticket in @shown {
          <p class="who">
            <strong>{isolated(ticket.meal.dish.name)}</strong> " for {isolated(ticket.driver)}"
          </p>
          <Track meal={ticket.meal} scale={@scale} now={clock.now}/>
        }
      </div>
      <Legend cooking="Cooking" good="Good to serve" window="The driver's window"/>
    </section>
  }
}

fn in_words(full: [Stretch], clock: DinerClock) -> Text {
  spans = full.map(it => times.span(clock, it.from, it.to))
  "The stove is full {spans.join(", ")}."
}
