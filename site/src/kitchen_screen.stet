// The cook's board, with a ticket for every open order.
import tab
import ../../share/meal { Stage }
import ../../src/diner { DinerClock }
import ../../src/kitchen
import ../../src/menu
import ../../src/stop_lists { StopList }
import ../../src/tickets { Ticket }
import ./cancel_dialog { CancelDialog }
import ./connection
import ./crowding
import ./flips
import ./kitchen_ticket { KitchenTicket }
import ./layout { Shell }
import ./outlook { Outlook }
import ./stop_dialog { StopDialog }
import ./times

view KitchenScreen() at "/kitchen" in Shell {
  live board = await Server.kitchen.board()
  live whole_stops = await Server.kitchen.whole_stops()
  live disabled_ids = await Server.kitchen.ids_of_disabled()
  live items = await Server.menu.list()
  live clock = await Server.diner.clock()
  live is_taking_orders = await Server.diner.is_taking_orders()
  live details = await Server.diner.details()
  live overflow = crowding.first_overflow(@details.stove_limit, @board, @clock)
  live due = @board.count(ticket => kitchen_ticket.is_due(ticket.meal, @clock))
  live stop_of = by_order_id(@whole_stops)
  var canceling_id: Text? = none
  var listed_stop: StopList? = none

  // The layout stops following changes in a hidden tab, which is when the title's count is needed.
  task refresh_while_hidden {
    run while not tab.visible

    loop {
      await sleep(15s)
      Server.refresh()
    }
  }

  <title>
    {if @due > 0 { "({@due}) Kitchen" } else { "Kitchen" }}
  </title>
  <main class="flow">
    <header>
      <hgroup>
        <h1>"Kitchen"</h1>
        <p>
          "It's {times.hour(@clock, @clock.now)}, with {@due.with_noun("dish", "dishes")} due to start."
        </p>
      </hgroup>
      <TakingOrdersSwitch is_on={@is_taking_orders}/>
    </header>
    if connection.is_lost {
      <p class="alert danger" role="alert">{connection.notice(@clock)}</p>
    }
    if @overflow is some(minute) {
      <p class="alert warning" role="status">
        "Over the limit from {times.moment(@clock, minute)}"
      </p>
    }
    if @items.all(item => item.is_sold_out) {
      <p class="alert warning">
        <span>"Drivers have nothing to order. " <a href="/menu">"Go to the menu"</a></span>
      </p>
    }
    <Lanes board={@board} limit={@details.stove_limit} clock={@clock}>
      view card(ticket) {
        <KitchenTicket
          ticket={ticket}
          stop={@stop_of.get(ticket.id)}
          is_disabled={@disabled_ids.has(ticket.id)}
          clock={@clock}
          on.ask_to_cancel={@canceling_id = ticket.id}
          on.list_stop={@listed_stop = value}
        />
      }
    </Lanes>
    <Outlook board={@board} limit={@details.stove_limit} clock={@clock}/>

    // These are outside the lanes, since a ticket starts over when it moves to the next.
    for ticket in @board {
      <CancelDialog
        ticket={ticket}
        is_open={ticket.id == @canceling_id}
        on.close={@canceling_id = none}
      />
    }
    if @listed_stop is some(stop) {
      <StopDialog stop={stop} board={@board} clock={@clock} on.close={@listed_stop = none}/>
    }
  </main>
}

fn by_order_id(whole_stops: [StopList]) -> Map<Text, StopList> {
  var stop_of = Map<Text, StopList>()
  for stop in whole_stops {
    for listed in stop.orders { stop_of[listed.id] = stop }
  }

  stop_of
}

view TakingOrdersSwitch(is_on: Bool) {
  live shown = Server.diner.set_taking_orders.pending.last()?.args.is_on else is_on
  live flip = flips.guard(@shown)

  <label>
    <input
      type="checkbox"
      role="switch"
      checked={@shown}
      on.change={
        @flip.check()
        Server.diner.set_taking_orders(checked)
        @flip.allow(checked)
      }
    />
    "Taking orders"
  </label>
}

// Sorts the board into its three lanes, each with the most urgent ticket on top. `card` draws one.
view Lanes(board: [Ticket], limit: Int?, clock: DinerClock, card: view(Ticket)) {
  fn at_stages(stages: [Stage]) -> List<Ticket> {
    board.filter(ticket => stages.has(ticket.meal.stage(clock.now)))
  }

  live waiting = at_stages([:waiting])
  live cooking = at_stages([:cooking]).sorted_by(it => it.meal.finish_time(clock.now))
  live ready = at_stages([:ready, :past_its_best]).sorted_by(it => it.meal.good_until(clock.now))

  <div class="lanes">
    <Lane title="To start" empty="No orders are waiting." tickets={@waiting} card={card}/>
    <Lane
      title="On the stove"
      empty="Nothing is cooking."
      tickets={@cooking}
      card={card}
      limit={limit}
    />
    <Lane title="Ready" empty="Nothing is waiting for a driver." tickets={@ready} card={card}/>
  </div>
}

view Lane(title: Str, empty: Str, tickets: [Ticket], card: view(Ticket), limit: Int? = none) {
  count = if limit is some(most) { "{tickets.size} of {most}" } else { "{tickets.size}" }

  <div class="lane stack" role="region" aria-label={title}>
    <h2>"{title} " <span class="badge">{count}</span></h2>
    if tickets.is_empty() { <p class="empty">{empty}</p> }
    for ticket in tickets { card(ticket) }
  </div>
}
