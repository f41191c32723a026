// The list in which a cook hands over a whole stop.
import calls { Seen }
import widgets/dialog
import ../../share/direction { isolated }
import ../../share/meal { Meal }
import ../../src/diner { DinerClock }
import ../../src/kitchen
import ../../src/stop_lists { StopList, ListedOrder }
import ../../src/tickets { Ticket }
import ./dish_parts { DishTitle }
import ./kitchen_ticket
import ./words

// `stop` is as it was when the list was opened, and the server refuses it if that's out of date.
// Only the warnings follow the board.
pub view StopDialog(stop: StopList, board: [Ticket], clock: DinerClock, on.close) {
  live is_waiting = stop.orders.any(listed => meal_of(listed, board)?.is_started() == false)

  <dialog.Dialog aria-label="Hand over a whole stop" on.close={on.close()}>
    <form
      on.submit={
        // allow(unchecked-edit): No refresh changes `stop`, which is a copy from when it was opened.
        await Server.kitchen.hand_over_stop(Seen.of(stop))
        on.close()
      }
    >
      // With the focus on a button, a long list would open scrolled past its first dishes.
      <h2 class="wraps" tabindex="-1" autofocus>
        "Hand over the whole stop for {isolated(stop.driver)}?"
      </h2>
      <ul class="list">
        for listed in stop.orders {
          <li>
            <DishTitle dish={listed.dish} detail={warning(listed, board, clock) else ""}/>
            <span class="number">{words.price(listed.dish.price)}</span>
          </li>
        }
        <li class="total">
          <div>"Total"</div><span class="number">{words.price(stop.total)}</span>
        </li>
      </ul>
      if @is_waiting {
        <p class="alert warning" role="status">"Every dish has to be started first."</p>
      }
      <footer>
        <button type="button" on.click={on.close()}>"Not yet"</button>
        <button class="primary" disabled={@is_waiting}>"Hand them over"</button>
      </footer>
    </form>
  </dialog.Dialog>
}

// Returns none if the order has ended or been swapped since it was listed.
fn meal_of(listed: ListedOrder, board: [Ticket]) -> Meal? {
  board.first_where(ticket => ticket.id == listed.id and ticket.meal.dish == listed.dish)?.meal
}

fn warning(listed: ListedOrder, board: [Ticket], clock: DinerClock) -> Text? {
  current = try meal_of(listed, board)
  if not current.is_started() { return "It hasn't been started yet." }
  kitchen_ticket.doubt(current, clock)
}
