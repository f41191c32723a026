# Supper for Uncertain Arrivals

A web app for a roadside diner. A truck driver gives their earliest and latest arrival, and is offered the dishes that will be good for that whole window. They can revise it later, and see how each dish would fare before they do. The cook gets a live board with a start time for every order, can hand over all of a driver's stop with one press, and can limit how many dishes are booked on the stove at once. NOTES.md has the rules.

    ADMIN_EMAIL=you@example.com ADMIN_PASSWORD=a-long-password stet run --watch

Open http://127.0.0.1:8081 and sign in. Add dishes or the sample menu under Menu, set the time zone and the stove's limit under Diner, and invite other cooks under People. Admins can demote or disable each other. Drivers join by themselves with a mailed code, which `stet run` prints. You need Node 22.15 or later, and the tests need Chromium.

To read the code, start with share/timing.stet and share/meal.stet, which work out the times, and share/stove.stet, which books them. src/state.stet and src/order_rules.stet have the saved data and its rules, and site/ is the page.

## Which day a typed time is on
- **When ordering,** a typed earliest means the next time that the clock shows it, unless that was within the last hour.
- **When revising,** it means the nearest such time to the saved earliest, and the later on a tie. If the whole window would then have passed, it means the first such time that avoids that. A window that ends in the current minute has passed.
- **On both screens,** a driver can choose the earliest's day: today, tomorrow or the day after. The window keeps its starting time of day and its width. After that, a typed earliest is always on the date that they chose, even if midnight has come since, or the slider has taken the window off it. The marked day is the one that the window begins on.
- A typed earliest takes the latest along. A typed latest is the next such time after the earliest.
- **If a new window ends over twelve hours later than the saved one,** however it was entered, "Tell the cook" first asks "Move it that far?", and gives the new window with its day. "Yes, move it" saves it. "Go back" saves nothing, and keeps what was entered.
- When the clocks go back, both passes of the repeated hour are written alike. In a new order, an earliest that has just passed and is about to come again means the nearer of the two. A time that the clocks skip means when it would have come.

## What's proved
`stet prove` shows what follows. A dish *passes the timing test* if it can be ready by the earliest arrival and keep until the latest. Its *usual start* is the one that it gets if the stove has room. It's *waiting* until the cook starts it. A *stop* is one driver's open orders for one window.

### Every change that the server saves
- A dish is only ordered, or swapped to, if it passes the timing test. Its booked start has it ready by the earliest arrival and good until the latest. It has the menu's price and times, and isn't sold out.
- A new order for a checked-in stop has to pass that test by its window too. Its booked start has it ready by the window's earliest, or by the check-in if that's later, and good at the check-in.
- Once a dish is started, neither it nor its finishing time changes. That time is the start plus the cooking time.
- No dish is started too soon to keep until the latest arrival, as that stands at the time. A check-in counts as the arrival.
- A check-in has the server's time when it was made, or that of an earlier check-in at the same stop. It can be undone but never moved. An order with a new or different window has no check-in, or else one that the stop which it joins already had. Nothing can show that the driver is really there.
- When an order joins a stop, or is checked in or out, that stop ends up checked in whole or not at all. So no change leaves a wholly checked-in stop only partly so.
- Only a driver sets their dish, window and note. No driver can touch another's order, or move its booked start.
- Only a cook starts a dish, hands it over, cancels a started one, or changes the menu or the diner.
- An order that ends is given the server's time, and never changes again. No order is deleted.
- No order is taken during a pause, or from a driver who has canceled 50 in 24 hours. Counting those is only tested.

These say nothing of what an older release saved. They go by each caller's role, and that the right people get those roles is only tested.

### Disabling someone
- Each of their waiting orders is canceled by the kitchen at that moment, for "Account disabled". No other order changes.
- Enabling someone changes no order.

That they can't order once they're disabled is only tested, as are the cook's question and the mark on their tickets.

### Handing over a whole stop
Whenever the server takes the list that a cook confirmed:
- Each listed order was open and started, and is handed over at that one moment. No other order changes.
- Each is listed once, with the dish that it has, and the list's total is the sum of those dishes' prices.
- The list is all of one stop, and nothing else.

That a list which is still right is taken is only tested, as is that the page shows the list that it sends.

### Working out the times
These hold for dates within 9,000 years of 1970.
- Every dish that could still be cooked to suit a window passes the timing test. Narrowing the window never fails one that passed.
- If a dish passes, its usual start is still to come, or is now. That start has it ready at the earliest arrival and good until the latest.
- A waiting dish is never planned to spoil before the latest arrival, whatever the window becomes.
- A dish counts as ready exactly while it's done and still good. Once it's done, it's never called late.
- Once its driver has checked in, it's never too soon to start a waiting dish, its usual start has come, and no dish can be swapped in. That assumes that the server's clock isn't set back.

Until its driver checks in:
- A waiting dish's start has it ready and good for the whole window if any start would, unless it was booked later for want of room.
- A waiting dish is called late exactly when it will be ready a minute or more after the earliest arrival. Otherwise it's said to suit.
- A started dish that's said to suit is good to the end of the window. It's done already, or will be less than a minute after the window begins.
- A started dish is called past its best exactly when it has waited longer than it keeps. Before that, it's said not to keep exactly when it will pass its best before the latest arrival.

### Booking the stove
These are about the steps of a booking, and not the whole of it. Each step is told which minutes are already taken. Working that out from the open orders is only tested, including which minutes a dish takes up, and that it gives them up when it's swapped or its window changes.
- The count of dishes in each minute, from this one on, is right, up to the limit.
- The step that books one dish gives it room for all of its cooking. It gets its usual start if that has room, or else the latest earlier one with room that hasn't passed and still keeps, or else the first later one.
- The dishes of one order never take a minute over the limit between them. With no limit, they get their usual starts, and so does a swap.
- A check-in never delays a dish, unless the server's clock is set back.

On a stove with a limit, it's only tested that an order, a swap, a new window or a check-in ends up with the right start. That none of them books a full minute is checked at run time, as the next section says.

### What a driver is offered
The page goes by the server's clock, which is proved to be sent at most a minute behind, and never ahead.
- The page offers a dish exactly when it isn't sold out, passes the timing test all through that minute, and can be booked by its usual start on the stove as the page last saw it.
- If the stove has no limit, the server takes an order for such dishes that arrives within that minute, so long as the menu still lists them so. The exceptions, which it always refuses, are a pause, more than 8 open orders, 50 cancellations in 24 hours, and a window that ends over 48 hours away.
- It takes a swap to such a dish on the same terms, with no exceptions, if the order is the driver's own and is waiting. The order then has that dish.
- If the stove has a limit, the same holds whenever the server finds room. That it finds the room that the page showed is only tested.
- The page allows a window exactly when the server would all through that minute. It allows more dishes exactly when the driver would have at most 8 open orders, and has canceled fewer than 50.

### What the screens say
These go by the same clock. So a sentence can be a minute out of date, plus the time that an update takes: a few seconds, but longer in a hidden tab or with no connection. That a driver is shown "No connection" in its place after 90 seconds is only tested.
- A checked-in driver is told to come to the counter exactly while their dish is done and still good. They get a warning exactly when it's past its best.
- Until their window has passed, a driver on the road gets good news exactly when the dish suits, and is warned of a wait exactly when it's late, as those are worked out above.
- Neither the driver nor the cook is ever warned of a wait for a dish that's done.
- The cook is told that a driver is overdue exactly when the window has passed with no check-in.
- While a driver is still expected, the cook is told that a started dish won't keep exactly when it isn't past its best yet, but will be before the latest arrival.

### Changing a window
- No screen sends a window that ends over twelve hours later than the one that it replaces, unless the driver has said yes to "Move it that far?". That the question gives the right window, and isn't asked otherwise, is only tested.
- The server only moves orders that are in the list that came with the new window. That the page sends the list that it showed at the press is only tested.

### Who can read an order
- A query can only read an order on behalf of its driver or a cook.
- The one exception is its minutes on the stove, which only the code that adds those up may read. That a driver is sent just the count is only tested.

The proof doesn't cover who has orders, or when those ended. That no driver is sent that about anyone else is only tested.

## What's checked at run time
Two rules aren't proved of every route, but are checked at every change, as the proved rules about saved data also are. A change that breaks one saves nothing.
- No order, swap, new window, check-in or undone check-in books a dish into a minute in which the stove is already full. This counts the saved orders afresh.
- Only a cook sets someone else's name.

## What's only tested
Run `stet test --scripts`.
- **On the server:** that the other good requests are accepted, that they and an order save what was asked for, that a new window reaches the whole stop, that an order which joins a checked-in stop doesn't end that check-in, that each list has the right rows, the stops and totals that the board is sent, that a revision applies the test of its window, that each route saves the starts that were booked, when the cook is asked about a full stove, the counts of open and canceled orders that the page is sent, the wording of refusals, races, lost replies, restarts, accounts, and that no reply gives away an email address.
- **On the page:** that each screen gives the proved functions the right order, window and clock, and draws and sends what they answer. So is the rest of the page, including the other sentences, the times inside them, badges, the reading of typed times, time zones, totals, the timelines, whether ticked dishes fit together, the later window that a full stove suggests, what the board says of the stove, the warnings in a stop's list, dropping a press on a control that has just flipped, keeping typed text from reordering a line, and noticing a lost connection. No test locks a phone, for which the page also times the silence by the device's clock. Nor can a test ask where a letter is drawn, so src/typed_text.tests looks for the Unicode isolates around typed text, and saves pictures.

share/stove_model.tests is a slow, plain model of the stove. The booking functions are compared with it on generated stoves, and src/room_model.tests compares the server with it over generated steps. src/stops_model.tests changes orders while a stop's list is open, and works out from the board what should come of each press.

Two request searches in src/access.tests call every route, and between them get every one that writes to save, apart from setting a password. That needs a mailed code, so src/accounts_model.tests generates it.

`slow/plant_mistakes.py` plants each mistake in slow/mistakes.txt in a copy of the page, and fails if the tests miss one. It takes over ten minutes, so the gate doesn't run it. Many of the tests were written to catch those mistakes, so a pass doesn't say how many others would get through.

## Stet's parts
The page uses the look, icons, avatar, data_table, dialog, menus, toasts, combobox and range_slider. It leaves sortable, since time and not dragging decides where a ticket goes; tabs, since a cook needs all three lanes in sight; and tooltips, since it's mostly used by touch. Dishes have emoji in place of icons, since color makes them easier to tell apart. site/catalogs/en.json rewords one of Stet's own sentences, so that no word follows the typed text that it quotes.

## Putting it online
Stet's pages are experimental, and `stet doc KNOWN.pages` lists their known bugs.

For a hosting service, run `stet release --verify --target x86_64-linux-gnu` and then `stet deploy docker`, which adds a Dockerfile and out/backup. Ship everything in out/, and give it these settings. `stet doc DEPLOY BACKUPS` has the rest.
- HOST=0.0.0.0 serves other machines, and PORT is 8080 by default. HOSTS lists the names that people call it by, separated by commas, such as notes.example.com or a router's nas.lan or nas.fritz.box. The server refuses any other, apart from an address or a local name such as localhost.
- STET_BEHIND_PROXY=https says that a proxy in front of it handles TLS. With no proxy, as on a local network, set it to `none`. Passwords and cookies then travel unencrypted.
- DATA is the folder that it saves in, which has to be on a disk that lasts. After the first start, set DATA_THERE=1, so that it won't start empty if that disk is missing. Back it up with `out/backup --from FOLDER --to NEW_FOLDER`, and never with cp.
- ADMIN_EMAIL and ADMIN_PASSWORD add an admin. Use an address that's yours, since its mail can reset the password. If no admin can sign in, a new address adds another.
- SMTP is the mail relay's HOST:PORT, and SMTP_LOGIN is user:password@HOST if it needs a login. MAIL_FROM is the sender's address, and SITE_URL is where a mail's links lead.

A release from before the stove's limit refuses data that has a limit or a booked start, so take a backup before you upgrade.
