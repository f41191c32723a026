// Where a driver gives their window, sees what it's offered, and orders.
import router
import ../../share/order { Note, Usage }
import ../../share/stove { Stove }
import ../../share/timing { ArrivalWindow }
import ../../src/diner { DinerClock }
import ../../src/menu { MenuItem }
import ../../src/orders
import ../../src/room
import ./dish_parts { DishTitle }
import ./layout { Field, Shell }
import ./offers
import ./past_orders { Cancellations }
import ./times
import ./window_picker { WindowChoice, WindowPicker }
import ./words

view OrderScreen() at "/order" in Shell {
  live items = await Server.menu.list()
  live past = await Server.orders.past()
  live usage = await Server.orders.usage()
  live stove = await Server.room.on_stove()
  live clock = await Server.diner.clock()
  live is_taking_orders = await Server.diner.is_taking_orders()
  var choice = WindowChoice.lasting((@clock.now + 1h).round_up(15m), 1h)
  live window = @choice.window()

  // These are the items as they were when they were ticked, so that a later change is noticed.
  var picks: List<MenuItem> = []

  <title>"Order ahead"</title>
  <main class="flow">
    <hgroup>
      <h1>"When will you pull in?"</h1>
      <p>"Order while you're parked. We'll offer what stays good for your whole window."</p>
    </hgroup>
    if not @is_taking_orders {
      <p class="alert warning">"The kitchen has paused new orders."</p>
    }
    if @usage.refusal(1) is some(reason) { <p class="alert warning">{reason}</p> }
    <Cancellations past={@past} clock={@clock}/>
    <div class="ordering">
      <div class="card stack when">
        <WindowPicker choice={edit @choice} clock={@clock}/>

        // The basket says this too, but on a phone that comes after all the dishes.
        if offers.window_obstacle(@window, @clock) is some(reason) {
          <p class="alert warning narrow-only">{reason}</p>
        }
      </div>
      <Dishes items={@items} window={@window} clock={@clock} stove={@stove} picks={edit @picks}/>
      <Basket
        picks={edit @picks}
        items={@items}
        window={@window}
        clock={@clock}
        stove={@stove}
        usage={@usage}
        is_open={@is_taking_orders}
      />
    </div>
  </main>
}

view Dishes(
  items: [MenuItem],
  window: ArrivalWindow,
  clock: DinerClock,
  stove: Stove,
  edit picks: List<MenuItem>,
) {
  live offered = items.count(item => offers.obstacle(item, window, clock, stove) is none)

  <div class="dishes stack">
    <h2 aria-live="polite">
      "{@offered.with_noun("dish", "dishes")} for a window of {words.length(window.width())}"
    </h2>
    if items.is_empty() { <p class="empty">"There's nothing on the menu yet."</p> }
    for item in items {
      obstacle = offers.obstacle(item, window, clock, stove)
      is_picked = @picks.any(pick => pick.id == item.id)
      <label class="tile" class.offered={obstacle is none}>
        <DishTitle dish={item.dish} detail={obstacle else item.dish.description}/>
        <span class="facts">
          <strong>{words.price(item.dish.price)}</strong>
          <small>"Keeps {words.length(item.dish.keep_time())}"</small>
        </span>
        <input
          type="checkbox"
          aria-label={item.dish.name}
          checked={is_picked}
          disabled={obstacle is not none and not is_picked}
          on.change={
            @picks.retain(pick => pick.id != item.id)
            if checked { @picks.push(item) }
          }
        />
      </label>
    }
    if not @picks.is_empty() {
      <a class="button primary narrow-only to-basket" href="#basket">"Review your order"</a>
    }
  </div>
}

view Basket(
  edit picks: List<MenuItem>,
  items: [MenuItem],
  window: ArrivalWindow,
  clock: DinerClock,
  stove: Stove,
  usage: Usage,
  is_open: Bool,
) {
  live is_ready = not @picks.is_empty() and @picks.all(pick => problem(pick) is none)
  live refusal = objection()

  fn objection() -> Text? {
    if usage.refusal(@picks.size) is some(reason) { return reason }
    if offers.window_obstacle(window, clock) is some(reason) { return reason }
    if not @is_ready or offers.fit_together(@picks, window, stove) { return none }
    "These dishes don't fit together on the stove. Untick one, or change your window."
  }

  fn problem(pick: MenuItem) -> Text? {
    item = items.first_where(it => it.id == pick.id) else return "No longer on the menu"
    if item.dish != pick.dish { return "The cook has changed this, so choose it again" }
    offers.obstacle(item, window, clock, stove)
  }

  fn place(note: Note) {
    await Server.orders.place(window, @picks, note)
    @picks = []  // They're open orders now, and would count twice until the next screen comes.
    router.push("/orders")
  }

  <form id="basket" class="card basket" on.submit={await place(form)}>
    <hgroup>
      <h2>"Your order"</h2>
      <p>"Arriving {times.window(clock, window)}"</p>
    </hgroup>
    if @picks.is_empty() { <p class="muted">"Tick a dish to add it."</p> }
    for pick in @picks {
      <div class="pick">
        <span>{pick.dish.name}</span>
        <span>{words.price(pick.dish.price)}</span>
        if problem(pick) is some(reason) {
          <small class="danger" role="alert">{reason}</small>
          <button
            type="button"
            class="link"
            aria-label="Remove {pick.dish.name}"
            on.click={@picks.retain(other => other.id != pick.id)}
          >
            "Remove"
          </button>
        }
      </div>
    }
    <Field label="Note for the cook" name="note" placeholder="Blue Kenworth, no onions"/>
    if @refusal is some(reason) { <p class="alert warning" role="alert">{reason}</p> }
    <button class="primary large" disabled={not @is_ready or not is_open or @refusal is not none}>
      "Place order"
    </button>
    if not @picks.is_empty() {
      <p class="total">"Pay {words.price(@picks.sum(pick => pick.dish.price))} at the counter."</p>
    }
  </form>
}
