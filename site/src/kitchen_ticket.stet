// One order on the cook's board.
import calls
import icons { Icon }
import widgets/dialog
import widgets/menus
import ../../share/direction { isolated }
import ../../share/meal { Meal }
import ../../share/stove { overfill_code }
import ../../src/arrivals
import ../../src/diner { DinerClock }
import ../../src/kitchen
import ../../src/stop_lists { StopList }
import ../../src/tickets { Ticket }
import ./dish_parts { DishTitle }
import ./flips
import ./times
import ./words

pub fn is_due(meal: Meal, clock: DinerClock) -> Bool {
  not meal.is_started() and meal.start_time() <= clock.now
}

pub fn name_of(ticket: Ticket) -> Text {
  "{isolated(ticket.meal.dish.name)} for {isolated(ticket.driver)}"
}

// `stop` is none if this is the only order at its stop.
pub view KitchenTicket(
  ticket: Ticket,
  stop: read StopList?,
  is_disabled: Bool,
  clock: DinerClock,
  on.ask_to_cancel,
  on.list_stop: StopList,
) {
  live meal = ticket.meal
  live name = name_of(ticket)
  live flip = flips.guard(@meal.has_arrived())

  // Unlike the other guarded controls, this never calls `allow`. No press within half a second of
  // this item changing may do the opposite of what it said before, even if it was this cook who
  // changed it.
  fn toggle_check_in() {
    @flip.check()
    await Server.arrivals.set_arrived(ticket.id, not @meal.has_arrived())
  }

  <article class="ticket stage-{@meal.stage(clock.now).name}" class.due={is_due(@meal, clock)}>
    (when, countdown) = headline(@meal, clock)
    <div class="headline"><strong>{when}</strong> <span>{countdown}</span></div>
    <div class="row">
      <DishTitle
        dish={@meal.dish}
        detail="{isolated(ticket.driver)} · {words.price(@meal.dish.price)}"
      />
      <menus.Menu class="ghost icon" aria-label="More on {@name}">
        view label() { <Icon name={icons.ellipsis}/> }
        <menus.MenuItem on.click={await toggle_check_in()}>
          if @meal.has_arrived() { "The driver isn't here" } else { "The driver is here" }
        </menus.MenuItem>
        if stop is some(whole) {
          <menus.MenuItem on.click={on.list_stop(whole)}>
            "Hand over the whole stop…"
          </menus.MenuItem>
        }
        <menus.MenuItem on.click={on.ask_to_cancel()}>"Cancel the order…"</menus.MenuItem>
      </menus.Menu>
    </div>
    if stop is some(whole) {
      <p class="stop-total">"{whole.orders.size} dishes, {words.price(whole.total)} in all"</p>
    }
    if is_disabled { <p><span class="badge danger">"Account disabled"</span></p> }
    <Whereabouts ticket={ticket} clock={clock}/>
    if not ticket.note.is_blank() { <p class="note">"“{isolated(ticket.note)}”"</p> }
    if warning(@meal, clock) is some(text) { <p class="trouble danger">{text}</p> }
    <NextStep id={ticket.id} meal={@meal} name={@name} clock={clock}/>
  </article>
}

// The time that matters next, and how far off it is.
fn headline(meal: Meal, clock: DinerClock) -> (Text, Text) {
  now = clock.now
  (start, finish, until) = (meal.start_time(), meal.finish_time(now), meal.good_until(now))
  match meal.stage(now) {
    :waiting if meal.has_arrived() and start <= now => ("Start now", "")
    :waiting => ("Start at {times.moment(clock, start)}", times.from_now(clock, start))
    :cooking => ("Ready at {times.moment(clock, finish)}", times.from_now(clock, finish))
    :ready => ("Good until {times.moment(clock, until)}", "{words.length(until - now)} left")
    :past_its_best => ("Past its best", times.from_now(clock, until))
  }
}

fn warning(meal: Meal, clock: DinerClock) -> Str? {
  spec is_on_the_road = meal.arrived_at is none
  spec is_expected = is_on_the_road and clock.now <= meal.window.latest
  spec will_spoil = meal.keeps_until(clock.now) and not meal.keeps_until(meal.window.latest)

  claim (result == "The driver is overdue.") == (is_on_the_road and not is_expected)
  claim (result == "It won't keep until the latest arrival.") == (is_expected and will_spoil)
  claim (result == "The driver may arrive before it's ready.")
    == (is_expected and not meal.is_done(clock.now) and meal.fit(clock.now) is :late)

  if meal.has_arrived() { return none }
  if meal.window.latest < clock.now { return "The driver is overdue." }
  match meal.fit(clock.now) {
    :suits => none
    :late => "The driver may arrive before it's ready."
    :spoils | :late_and_spoils => "It won't keep until the latest arrival."
    :past_its_best => none  // The headline says so.
  }
}

// What a cook is told before they hand over a started dish.
pub fn doubt(meal: Meal, clock: DinerClock) -> Text? {
  match meal.stage(clock.now) {
    :cooking => "It isn't due to be ready yet."
    :past_its_best => "It has waited longer than it keeps."
    else => none
  }
}

view Whereabouts(ticket: Ticket, clock: DinerClock) {
  <p class="whereabouts">
    if ticket.meal.arrived_at is some(arrival) {
      <Icon name={icons.map_pin} class="success"/>
      <span>
        <strong class="success">"Here since {times.moment(clock, arrival)}"</strong>
        if ticket.meal.window.is_well_after(arrival) {
          <small class="early">"Was expected {times.window(clock, ticket.meal.window)}"</small>
        }
      </span>
    } else {
      <Icon name={icons.truck}/>
      <span>
        {times.window(clock, ticket.meal.window)}
        if ticket.former_window is some(former) {
          <small class="muted">"Changed from {times.window(clock, former)}"</small>
        }
      </span>
    }
  </p>
}

view NextStep(id: Text, meal: Meal, name: Str, clock: DinerClock) {
  live decision = calls.deciding_on(meal.dish)

  fn start() {
    await Server.kitchen.start(id, @decision.seen, may_overfill: false) catch e {
      if e.code != overfill_code { fail e }
      if await dialog.confirm("Start {name} early?", e.message, accept: "Start it anyway") {
        await Server.kitchen.start(id, @decision.seen, may_overfill: true)
      }
    }
  }

  fn hand_over() {
    if doubt(meal, clock) is some(detail) {
      if not await dialog.confirm("Hand over {name}?", detail, accept: "Hand it over") { return }
    }

    await Server.kitchen.hand_over(id)
  }

  if meal.is_started() {
    <button
      class.primary={meal.has_arrived() and meal.stage(clock.now) is :ready}
      aria-label="Hand over {name}"
      on.click={await hand_over()}
    >
      "Hand over"
    </button>
  } else if clock.now < meal.first_safe_start() {
    <small class="muted">
      "It won't keep if it's started before {times.moment(clock, meal.first_safe_start())}."
    </small>
  } else {
    <button class.primary={is_due(meal, clock)} aria-label="Start {name}" on.click={await start()}>
      <Icon name={icons.flame}/>
      if is_due(meal, clock) { "Start cooking" } else { "Start early" }
    </button>
  }
}
