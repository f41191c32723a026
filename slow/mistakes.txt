Mistakes for plant_mistakes.py. Each has a file that the page uses and what would go wrong, then a
piece of that file, and then what replaces it.

site/src/offers.stet: a sold-out dish is offered
- if item.is_sold_out { return
+ if item.is_sold_out and item.id.is_empty() { return

site/src/offers.stet: a dish is offered by the start of the minute
- now = clock.now + 1m
+ now = clock.now

site/src/order_screen.stet: a dish that has left the menu can still be ordered
- else return "No longer on the menu"
+ else return none

site/src/order_screen.stet: a ticked dish that sells out can still be ordered
-     offers.obstacle(item, window, clock, stove)
+     offers.obstacle(pick, window, clock, stove)

site/src/order_screen.stet: one good dish lets the whole basket through
- @picks.all(pick => problem
+ @picks.any(pick => problem

site/src/order_screen.stet: a dish can't be unticked
- if checked { @picks.push(item) }
+ @picks.push(item)

site/src/order_screen.stet: a ticked dish can't be unticked once it doesn't suit
- obstacle is not none and not is_picked
+ obstacle is not none

site/src/order_screen.stet: an order can be sent during a pause
- is_open={@is_taking_orders}
+ is_open={true}

site/src/order_screen.stet: only one of the ticked dishes counts toward the limit
- usage.refusal(@picks.size)
+ usage.refusal(1)

site/src/order_screen.stet: a driver with no room left isn't told until they tick a dish
- @usage.refusal(1)
+ @usage.refusal(0)

site/src/order_dialogs.stet: the saved window is judged in place of the new one
- window_obstacle(@choice.window(),
+ window_obstacle(@was,

site/src/order_dialogs.stet: a revision overwrites one from another device
- revise(saved,
+ revise(if saved == window { saved } else { window },

site/src/order_dialogs.stet: the preview keeps a check-in that saving would end
- <Preview meal={meal}
+ <Preview meal={Meal { ..meal, arrived_at: stop[i].meal.arrived_at }}

site/src/order_dialogs.stet: a swap is judged by the former window
- live window = ticket.meal.expected()
+ live window = ticket.former_window else ticket.meal.expected()

site/src/order_dialogs.stet: a swap is offered after a check-in
- live window = ticket.meal.expected()
+ live window = ticket.meal.window

site/src/order_dialogs.stet: a dish can be swapped for itself
- item.dish != ticket.meal.dish and offers
+ offers

site/src/my_orders_screen.stet: windows that only begin together are one stop
- ticket.meal.window == window)
+ ticket.meal.window.earliest == window.earliest)

site/src/my_orders_screen.stet: a driver who is on time is asked if they're really here
- @window.is_well_after(clock.now)
+ @window.is_well_after(clock.now - @window.width())

site/src/my_orders_screen.stet: a partly checked-in stop goes by its first order
- stop.all(ticket => ticket.meal.has_arrived())
+ first.meal.has_arrived()

site/src/my_orders_screen.stet: a checked-in driver has a button to swap
- if not ticket.meal.has_arrived() {
+ if not ticket.meal.is_started() {

site/src/verdict.stet: a window has passed in its last minute
- meal.window.latest < clock.now {
+ meal.window.latest <= clock.now {

site/src/verdict.stet: a dish that keeps just long enough is blamed for not keeping
- meal.window.width() > keeps
+ meal.window.width() >= keeps

site/src/verdict.stet: a late dish is shown as good news
- (false, "Won't be ready until {ready}, so
+ (true, "Won't be ready until {ready}, so

site/src/verdict.stet: old food is shown as good news at the diner
- (false, "It has waited longer
+ (true, "It has waited longer

site/src/verdict.stet: a badge stays when the server is lost
- if connection.is_lost { return }
+ if connection.is_lost and meal.has_arrived() { return }

site/src/connection.stet: a lost server is noticed after over two minutes
- patience = 90s
+ patience = 130s

site/src/connection.stet: a quiet minute is taken for a lost server
- patience = 90s
+ patience = 55s

site/src/kitchen_screen.stet: the stove isn't in order of finishing
- sorted_by(it => it.meal.finish_time(clock.now))
+ sorted_by(it => it.meal.start_time())

site/src/kitchen_screen.stet: ready food is in order of starting
- sorted_by(it => it.meal.good_until(clock.now))
+ sorted_by(it => it.meal.start_time())

site/src/kitchen_screen.stet: ready food is in order of finishing
- sorted_by(it => it.meal.good_until(clock.now))
+ sorted_by(it => it.meal.finish_time(clock.now))

site/src/kitchen_screen.stet: the cook isn't told that everything is sold out
- @items.all(item => item.is_sold_out)
+ @items.is_empty()

site/src/kitchen_screen.stet: the title's count stops in a hidden tab
- run while not tab.visible
+ run while tab.visible

site/src/kitchen_screen.stet: a pause can't be ended
- set_taking_orders(checked)
+ set_taking_orders(false)

site/src/kitchen_ticket.stet: a ticket shows the former window
-   {times.window(clock, ticket.meal.window)}
+   {times.window(clock, ticket.former_window else ticket.meal.window)}

site/src/kitchen_ticket.stet: an early check-in stops showing as the window nears
- is_well_after(arrival)
+ is_well_after(max(arrival, clock.now))

site/src/kitchen_ticket.stet: a started dish is still due
- not meal.is_started() and meal.start_time() <= clock.now
+ meal.start_time() <= clock.now

site/src/kitchen_ticket.stet: a dish is due as soon as it may be started
- meal.start_time() <= clock.now
+ meal.first_safe_start() <= clock.now

site/src/kitchen_ticket.stet: a dish can't be started in its first safe minute
- clock.now < meal.first_safe_start()
+ clock.now <= meal.first_safe_start()

site/src/kitchen_ticket.stet: the cook can't undo a check-in
- set_arrived(ticket.id, not @meal.has_arrived())
+ set_arrived(ticket.id, true)

site/src/kitchen_ticket.stet: a driver at the counter is called overdue
- if meal.has_arrived() { return none }
+ if meal.has_arrived() and clock.now <= meal.window.latest { return none }

site/src/kitchen_ticket.stet: a dish that's still cooking is handed over with no question
- :cooking => "It isn't due to be ready yet."
+ :cooking => none

site/src/kitchen_ticket.stet: a dish is handed over though the cook says no
- accept: "Hand it over") { return }
+ accept: "Hand it over") { await sleep(1ms) }

site/src/past_orders.stet: a cancellation's alert goes before the window ends
- max(ticket.meal.window.latest, ending.at + 1h)
+ max(ticket.meal.window.earliest, ending.at + 1h)

site/src/past_orders.stet: a cancellation's alert lasts under an hour
- ending.at + 1h
+ ending.at + 30m

site/src/history_screen.stet: canceled orders count as sales
- @served.sum(
+ @today.sum(

site/src/times.stet: a time that has just passed means tomorrow
- typed, clock.now - 1h)
+ typed, clock.now)

site/src/window_picker.stet: a typed latest arrival is counted from the old one
- typed, @window.earliest)
+ typed, @window.latest)

site/src/window_picker.stet: sliding one end of a window rounds the other
- step={@choice.step()}
+ step={max(5, @choice.step())}

site/src/times.stet: a time can't be typed in the second pass of a repeated hour
- again > first and
+ again > first + 24h and

site/src/order_dialogs.stet: a revised earliest is read as if it were for a new order
-  saved={@was}/>
+ />

site/src/window_picker.stet: a revised earliest is read from the last one typed
- was.earliest, @window.width())
+ max(was.earliest, @window.earliest), @window.width())

site/src/window_picker.stet: a chosen day is forgotten
- @chosen_day = day
+ if day.year < 2000 { @chosen_day = day }

site/src/window_picker.stet: a chosen day has just the first pass of a repeated hour
- near: likeliest
+ near: likeliest - 24h

site/src/times.stet: a tie goes to the earlier time
- target - it), target - it))
+ target - it), it - target))

site/src/times.stet: a revised window may end in the minute that has begun
- clock.now + 1m - width
+ clock.now - width

site/src/window_picker.stet: a latest arrival that equals the earliest means tomorrow
- typed, @window.earliest)
+ typed, @window.earliest + 1m)

site/src/times.stet: days go by UTC
- time.date(as_if_utc(clock, at))
+ time.date(min(at, as_if_utc(clock, at + 24h)))

site/src/times.stet: the time fields go by UTC
- time.time_of_day(as_if_utc(clock, at))
+ time.time_of_day(min(at, as_if_utc(clock, at + 24h)))

site/src/timeline.stet: a timeline cuts off a window that outlasts the dish
- to: max(meal.good_until(now), meal.expected().latest)
+ to: meal.good_until(now)

site/src/menu_screen.stet: a sold-out dish can't be put back on sale
- set_sold_out(item.id, checked)
+ set_sold_out(item.id, true)

site/src/people_screen.stet: a disabled driver can't be enabled
- set_disabled(person.id, false)
+ set_disabled(person.id, true)

site/src/people_screen.stet: a driver's only order is canceled with no question
- count == 0
+ count <= 1

site/src/people_screen.stet: more orders are canceled than the cook was asked about
- true, count)
+ true)

site/src/kitchen_screen.stet: one disabled driver gets every ticket marked
- @disabled_ids.has(ticket.id)
+ not @disabled_ids.is_empty()

site/src/people_screen.stet: withdrawing an invitation only disables it
- Server.people.withdraw(person.id)
+ Server.people.set_disabled(person.id, true)

site/src/people_screen.stet: a cook is offered roles to give
- is_admin and it != person.role
+ (is_admin or it is :cook) and it != person.role

site/src/offers.stet: a later window is named though it's too far away
- window_obstacle(later, clock)
+ window_obstacle(ArrivalWindow { ..window, latest: min(window.latest, later.latest) }, clock)

site/src/offers.stet: the later window begins when its dish would start
- booked.finish_time(clock.now)
+ booked.start_time()

site/src/offers.stet: dishes fit together if one of them does
- not booked.any(
+ not booked.all(

site/src/order_dialogs.stet: a dish's own place stands in the way of a swap
- stove.without([ticket.meal])
+ stove.without([])

site/src/order_dialogs.stet: a swap with no room is offered
- suits(item) and obstacle(item) is none
+ suits(item)

site/src/order_dialogs.stet: the preview takes no notice of the stove
- stove.moved(
+ Stove { ..stove, limit: none }.moved(

site/src/verdict.stet: a checked-in driver is promised a time once their start has come
- clock.now < meal.start_time()
+ clock.now <= meal.start_time()

site/src/kitchen_ticket.stet: a checked-in dish says to start before there's room
- meal.has_arrived() and start <= now
+ meal.has_arrived()

site/src/kitchen_ticket.stet: the cook isn't asked about a full stove
- may_overfill: false
+ may_overfill: true

site/src/crowding.stet: a stove that's just full is called over its limit
- (try limit) + 1
+ (try limit) + 0

site/src/crowding.stet: the last overflow is named in place of the first
- .first()?.from
+ .last()?.from

site/src/outlook.stet: a full stove is listed though it's beyond the chart
- @scale.overlaps(it.from, it.to))
+ it.to > @scale.from)

site/src/kitchen_screen.stet: only a stop's first ticket has its total
- for listed in stop.orders {
+ for listed in stop.orders[..1] {

site/src/kitchen_screen.stet: an open list of a stop follows the stop's changes
- <StopDialog stop={stop}
+ <StopDialog stop={@stop_of.get(stop.orders[1].id) else stop}

site/src/kitchen_ticket.stet: a ticket gives its own price as its stop's total
- words.price(whole.total)
+ words.price(@meal.dish.price)

site/src/stop_dialog.stet: each dish is listed at the stop's total
- words.price(listed.dish.price)
+ words.price(stop.total)

site/src/stop_dialog.stet: a stop's dishes all get the same warning
- ticket.id == listed.id and ticket.meal.dish == listed.dish
+ not ticket.id.is_empty() and not listed.id.is_empty()

site/src/stop_dialog.stet: a dish that was swapped out of a stop is still waited for
- ticket.id == listed.id and ticket.meal.dish == listed.dish
+ ticket.id == listed.id

site/src/stop_dialog.stet: a stop with a waiting dish can be confirmed
- stop.orders.any(
+ stop.orders.all(

site/src/stop_dialog.stet: a stop that has lost an order can't be confirmed, so the cook isn't told
- ?.is_started() == false
+ ?.is_started() != true

site/src/order_dialogs.stet: a window that ends exactly twelve hours later is asked about
- saved.latest > 12h
+ saved.latest >= 12h

site/src/order_dialogs.stet: a far window goes by its earliest, so a long one isn't asked about
- chosen.latest - saved.latest
+ chosen.earliest - saved.earliest

site/src/order_dialogs.stet: a new window may move any of the driver's orders, listed or not
- revise(saved, chosen, listed)
+ revise(saved, chosen, listed + open.map(it => it.id))

site/src/order_dialogs.stet: the preview ignores the check-in that a new window joins
- open.sorted_by(
+ open.filter(ticket => stop.has(ticket)).sorted_by(

share/stove.stet: the preview of a join forgets the places that its dishes were just booked for
- @without(stop).holding(booked)
+ @without(stop[..0]).holding(booked[..0])

site/src/flips.stet: a control that has flipped never works again
- await sleep(reaction_time)
+ await sleep(reaction_time + 1h)

site/src/flips.stet: a press 0.2 seconds after a flip gets through
- reaction_time = 700ms
+ reaction_time = 100ms

site/src/kitchen_ticket.stet: a note isn't isolated from its quotation marks
- {isolated(ticket.note)}
+ {ticket.note}

site/src/outlook.stet: a dish's name isn't isolated in the outlook
- {isolated(ticket.meal.dish.name)}
+ {ticket.meal.dish.name}

site/src/order_dialogs.stet: a dish's name isn't isolated from why it has no room
- {isolated(item.dish.name)}
+ {item.dish.name}
