// A driver's open orders, grouped into stops by their windows.
import calls
import icons { Icon }
import widgets/dialog
import ../../share/direction { isolated }
import ../../share/stove { Stove }
import ../../share/timing { ArrivalWindow }
import ../../src/arrivals
import ../../src/diner { DinerClock }
import ../../src/orders
import ../../src/room
import ../../src/tickets { Ticket }
import ./dish_parts { DishTitle }
import ./flips
import ./layout { Shell }
import ./order_dialogs { ReviseDialog, SwapDialog }
import ./past_orders { Cancellations, PastOrders }
import ./timeline { MealTimeline }
import ./times
import ./verdict { StageBadge, Verdict }
import ./words

view MyOrdersScreen() at "/orders" in Shell {
  live open = await Server.orders.open()
  live past = await Server.orders.past()
  live stove = await Server.room.on_stove()
  live clock = await Server.diner.clock()

  // Each stop goes by its first order, so that it stays the same stop when its window changes.
  live firsts = @open.filter(ticket => at_stop(@open, ticket.meal.window).first()?.id == ticket.id)

  // The orders whose window is being changed. That dialog stays until they've all ended.
  var revised_ids: List<Text> = []

  <title>"My orders"</title>
  <main class="flow narrow">
    <h1>"My orders"</h1>
    <Cancellations past={@past} clock={@clock}/>
    if @open.is_empty() {
      <div class="empty">
        <p>"You have nothing on order."</p>
        <a class="button primary" href="/order">"Order ahead"</a>
      </div>
    }
    for first in @firsts {
      stop = at_stop(@open, first.meal.window)
      <StopCard
        first={first}
        stop={stop}
        clock={@clock}
        stove={@stove}
        on.revise={@revised_ids = stop.map(it => it.id)}
      />
    }
    if @open.first_where(ticket => @revised_ids.has(ticket.id)) is some(revised) {
      window = revised.meal.window
      <ReviseDialog
        window={window}
        stop={at_stop(@open, window)}
        open={@open}
        clock={@clock}
        stove={@stove}
        on.close={@revised_ids = []}
      />
    }
    if not @past.is_empty() { <PastOrders past={@past} clock={@clock}/> }
  </main>
}

fn at_stop(open: [Ticket], window: ArrivalWindow) -> List<Ticket> {
  open.filter(ticket => ticket.meal.window == window)
}

view StopCard(first: Ticket, stop: [Ticket], clock: DinerClock, stove: Stove, on.revise) {
  live window = first.meal.window
  live has_arrived = stop.all(ticket => ticket.meal.has_arrived())
  live flip = flips.guard(@has_arrived)

  fn set_arrived(is_here: Bool) {
    @flip.check()

    // A slip of the thumb could otherwise have supper cooked hours early.
    if is_here and @window.is_well_after(clock.now) {
      detail = "You're early, and the cook will start your order as soon as they can."
      if not await dialog.confirm("Are you at the diner?", detail, accept: "Yes, I'm here") {
        return
      }
    }

    await Server.arrivals.set_arrived(first.id, is_here)
    @flip.allow(is_here)
  }

  <article class="stop">
    <header class="road-sign">
      <hgroup>
        <p>
          if @has_arrived { "You've pulled in" } else { "Arriving" }
        </p>
        <h2>
          {times.window(clock, if @has_arrived { first.meal.expected() } else { @window })}
        </h2>
      </hgroup>
      <p>"{words.price(stop.sum(ticket => ticket.meal.dish.price))} to pay"</p>
    </header>
    <div class="pairs">
      <button class="large primary" on.click={on.revise()}>"Change window"</button>
      if @has_arrived {
        <button class="large" on.click={await set_arrived(false)}>"I'm not here yet"</button>
      } else {
        <button class="large" on.click={await set_arrived(true)}>
          <Icon name={icons.map_pin}/>"I'm here"
        </button>
      }
    </div>
    for ticket in stop {
      <OpenOrder ticket={ticket} clock={clock} stove={stove}/>
    }
  </article>
}

view OpenOrder(ticket: Ticket, clock: DinerClock, stove: Stove) {
  live dish = ticket.meal.dish
  live decision = calls.deciding_on(ticket)
  var is_swapping = false

  fn cancel() {
    if await dialog.confirm(
      "Cancel {isolated(@dish.name)}?",
      accept: "Cancel it",
      decline: "Keep it",
      is_destructive: true,
    ) {
      await Server.orders.cancel(@decision.seen)
    }
  }

  <div class="order stack">
    <div class="row">
      <DishTitle dish={@dish} detail={ticket.note}/>
      <StageBadge meal={ticket.meal} clock={clock}/>
    </div>
    <Verdict meal={ticket.meal} clock={clock}/>
    <MealTimeline meal={ticket.meal} clock={clock}/>
    if ticket.meal.is_started() {
      <small class="muted">
        "The cook has started this, so the dish and its timing are fixed."
      </small>
    } else {
      <div class="row">
        if not ticket.meal.has_arrived() {
          <button aria-label="Swap {@dish.name}" on.click={@is_swapping = true}>"Swap dish"</button>
        }
        <button class="ghost" aria-label="Cancel {@dish.name}" on.click={await cancel()}>
          "Cancel"
        </button>
      </div>
    }
  </div>
  if @is_swapping {
    <SwapDialog ticket={ticket} clock={clock} stove={stove} on.close={@is_swapping = false}/>
  }
}
