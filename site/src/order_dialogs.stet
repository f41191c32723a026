// The dialogs in which a driver revises their window, or swaps a dish.
import widgets/dialog
import ../../share/direction { isolated }
import ../../share/meal { Meal }
import ../../share/stove { Stove }
import ../../share/timing { ArrivalWindow }
import ../../src/arrivals
import ../../src/diner { DinerClock }
import ../../src/menu { MenuItem }
import ../../src/orders
import ../../src/tickets { Ticket }
import ./dish_parts { DishTitle }
import ./offers
import ./timeline { MealTimeline }
import ./times
import ./verdict { StageBadge, Verdict }
import ./window_picker { WindowChoice, WindowPicker }
import ./words

// Shows how each dish would fare in the new window, before that's saved. `open` has all of the
// driver's open orders.
pub view ReviseDialog(
  window: ArrivalWindow,
  stop: [Ticket],
  open: [Ticket],
  clock: DinerClock,
  stove: Stove,
  on.close,
) {
  var was = window  // This stays put, so that a revision from another device isn't overwritten.
  var choice = WindowChoice(window)
  live refusal = offers.window_obstacle(@choice.window(), clock)
  live oldest_first = open.sorted_by(ticket => ticket.id[..]).map(ticket => ticket.meal)
  live revised = stove.moved(@oldest_first, window, @choice.window())

  fn tell_the_cook() {
    (saved, chosen, listed) = (@was, @choice.window(), stop.map(ticket => ticket.id))

    // A typed time can land on a day that the driver didn't mean.
    if chosen.latest - saved.latest > 12h {
      if not await dialog.confirm(
        "Move it that far?",
        times.window_with_day(clock, chosen),
        accept: "Yes, move it",
        decline: "Go back",
      ) {
        return
      }
    }

    await Server.arrivals.revise(saved, chosen, listed)
    on.close()
  }

  <dialog.Dialog class="roomy" aria-label="Change your window" on.close={on.close()}>
    <form on.submit={await tell_the_cook()}>
      <h2>"Change your window"</h2>
      <div class="columns">
        <WindowPicker choice={edit @choice} clock={clock} saved={@was}/>
        <div class="stack">
          for i, meal in @revised key i { <Preview meal={meal} clock={clock}/> }
        </div>
      </div>
      if @refusal is some(reason) { <p class="alert warning" role="alert">{reason}</p> }
      <footer>
        <button type="button" on.click={on.close()}>"Leave it"</button>
        <button class="primary" disabled={@refusal is not none}>"Tell the cook"</button>
      </footer>
    </form>
  </dialog.Dialog>
}

view Preview(meal: Meal, clock: DinerClock) {
  <div class="preview stack">
    <div class="row">
      <DishTitle
        dish={meal.dish}
        detail={if meal.is_started() { "Its timing is fixed." } else { "" }}
      />
      <StageBadge meal={meal} clock={clock}/>
    </div>
    <Verdict meal={meal} clock={clock}/>
    <MealTimeline meal={meal} clock={clock}/>
  </div>
}

pub view SwapDialog(ticket: Ticket, clock: DinerClock, stove: Stove, on.close) {
  live items = Server.menu.list()
  live window = ticket.meal.expected()
  live freed = stove.without([ticket.meal])

  fn suits(item: MenuItem) -> Bool {
    item.dish != ticket.meal.dish and offers.dish_obstacle(item, @window, clock) is none
  }

  fn obstacle(item: MenuItem) -> Text? { offers.obstacle(item, @window, clock, @freed) }

  <dialog.Dialog aria-label="Swap your dish" on.close={on.close()}>
    <hgroup>
      <h2>"Swap {isolated(ticket.meal.dish.name)}"</h2>
      <p>"For {times.window(clock, @window)}"</p>
    </hgroup>
    if @items is some(items) {
      if not items.any(item => suits(item)) {
        <p class="empty">"No other dish can be ready in time and keep for that window."</p>
      }
      <ul class="list">
        for item in items if suits(item) and obstacle(item) is none {
          <li>
            <DishTitle dish={item.dish} detail={words.price(item.dish.price)}/>
            <button
              aria-label="Swap to {item.dish.name}"
              on.click={
                await Server.orders.swap(ticket.id, item)
                on.close()
              }
            >
              "Choose"
            </button>
          </li>
        }
      </ul>
      for item in items if suits(item) {
        reason = obstacle(item) else continue
        <p class="no-room muted">
          <strong>"{isolated(item.dish.name)}:"</strong> " " <span>{reason}</span>
        </p>
      }
    }
    <footer><button on.click={on.close()}>"Keep my dish"</button></footer>
  </dialog.Dialog>
}
