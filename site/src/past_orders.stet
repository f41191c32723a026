// A driver's orders that have ended.
import ../../share/direction { isolated }
import ../../src/diner { DinerClock }
import ../../src/tickets { Ticket }
import ./dish_parts { DishTitle }
import ./times
import ./words

// A driver mustn't pull in for a supper that isn't coming, so this stays until their window ends,
// and for at least an hour in case they're running late.
pub view Cancellations(past: [Ticket], clock: DinerClock) {
  for ticket in past {
    ending = ticket.ending else continue
    is_news = clock.now <= max(ticket.meal.window.latest, ending.at + 1h)
    if is_news and ending.outcome is :canceled_by_cook(reason) {
      <p class="alert danger wraps" role="alert">
        "The kitchen canceled your {isolated(ticket.meal.dish.name)}: “{isolated(reason)}”"
      </p>
    }
  }
}

pub view PastOrders(past: [Ticket], clock: DinerClock) {
  <section>
    <h2>"Recent orders"</h2>
    <ul class="list past">
      for ticket in past {
        ending = ticket.ending else continue
        <li>
          <DishTitle dish={ticket.meal.dish} detail={words.outcome(ending.outcome, driver: "you")}/>
          <small class="muted">{times.moment(clock, ending.at)}</small>
        </li>
      }
    </ul>
  </section>
}
