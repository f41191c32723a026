# Supper for Uncertain Arrivals

A web app for a roadside diner. A truck driver gives their earliest and latest arrival, and is offered the dishes that will be good for that whole window. They can revise it later, and see how each dish would fare before they do. The cook gets a live board with a start time for every order, can hand over all of a driver's stop with one press, and can limit how many dishes are booked on the stove at once. NOTES.md has the rules.

    ADMIN_EMAIL=you@example.com ADMIN_PASSWORD=a-long-password stet run --watch

Open http://127.0.0.1:8081 and sign in. Add dishes or the sample menu under Menu, set the time zone and the stove's limit under Diner, and invite other cooks under People. Admins can demote or disable each other. Drivers join by themselves with a mailed code, which `stet run` prints. You need Node 22.15 or later, and the tests need Chromium.

To read the code, start with share/timing.stet and share/meal.stet, which work out the times, and share/stove.stet, which books them. src/state.stet and src/order_rules.stet have the saved data and its rules, and site/ is the page.

## Which day a typed time is on
- **When ordering,** a typed earliest means the next time that the clock shows it, unless that was within the last hour.
- **When revising,** it means the nearest such time to the saved earliest, and the later on a tie. If the whole window would then have passed, it means the first such time that avoids that. A window that ends in the current minute has passed.
- **On both screens,** a driver can choose the earliest's day: today, tomorrow or the day after. The window keeps its starting time of day and its width. After that, a typed earliest is always on the date that they chose, even if midnight has come since, or the slider has taken the window off it. The marked day is the one that the window begins on.
- A typed earliest takes the latest along. A typed latest is the next such time after the earliest.
- When the clocks go back, both passes of the repeated hour are written alike. In a new order, an earliest that has just passed and is about to come again means the nearer of the two. A time that the clocks skip means when it would have come.

## What's proved
`stet prove` shows these of every change that the server can save:
- A dish is only ordered, or swapped to, if it can be ready by the earliest arrival and keep until the latest. Its booked start does both. It has the menu's price and times, and isn't sold out.
- Once a dish is started, neither it nor its finishing time changes. That time is the start plus the cooking time.
- No dish is started too soon to keep until the latest arrival, as that stands at the time. A check-in counts as the arrival.
- A check-in has the server's time when it was made, or that of an earlier check-in at the same stop. It can be undone but never moved, and a different window ends it. Nothing can show that the driver is really there.
- Only a driver sets their dish, window and note. Only a cook starts a dish, hands it over, cancels a started one, or changes the menu or the diner. No driver can touch another's order, which includes its booked start.
- An order's ending has the server's time when it ended, however it ended.
- An order that has ended never changes, none is deleted, and none is taken during a pause, or from a driver who has canceled 50 in 24 hours. Counting those is only tested.

Those are about changes, so they say nothing of what an older release saved. They go by each caller's role, and that the right people get those roles is only tested.

Of disabling someone, it shows that nothing of theirs is left waiting to be started. Each order that was waiting is canceled by the kitchen at that moment, for "Account disabled", and no other order changes. Enabling someone changes no order. That they can't order once they're disabled is only tested, as are the cook's question and the mark on their tickets.

Of handing over a whole stop, it shows these whenever the server takes the list that a cook confirmed:
- Each listed order was open and started, and is handed over at that one moment. No other order changes.
- Each is listed once, with the dish that it has, and the list's total is the sum of those dishes' prices.
- The list has all of one driver's open orders for one window, and no others.

That a list which is still right is taken is only tested, as is that the page shows the list that it sends.

It shows these of the functions that work out the times, for dates within 9,000 years of 1970:
- Every dish that could still cover a window passes the timing test, and narrowing the window never fails one that passed.
- An offered dish's usual start hasn't passed, and has it ready at the earliest arrival and good until the latest. A waiting dish is never planned to spoil before the latest arrival, whatever the window becomes.
- Until its driver checks in, a waiting dish's start time covers their window if any start would, unless it was booked later for want of room. It's judged late exactly when it can't follow its booking, keep, and be ready within the window's first minute, and otherwise to suit.
- Once its driver has checked in, a waiting dish may be started, its usual start has come, and no other dish passes the timing test. That assumes that the server's clock isn't set back.
- A dish counts as ready exactly while it's done and still good, wherever its driver is.
- Until its driver checks in, a started dish that's judged to suit their window is good to the end of it. It's either done already, or will be less than a minute after the window begins.
- A dish that's ready or past its best is never judged to keep anyone waiting.
- Until its driver checks in, a started dish is judged past its best exactly when it has waited longer than it keeps. Before that, it's judged not to keep exactly when it would pass its best before the latest arrival.

It shows these of the functions that book the stove. They go by the places that they're given, and gathering those from the open orders is only tested.
- The count of other drivers' dishes in each minute, from this one on, is the number of their places that include it, up to the limit.
- A dish that's booked for an order, a swap or a new window has room for all of its cooking, and dishes that are booked together never take a minute over the limit.
- A dish gets its usual start if that has room, or else the latest earlier one with room that hasn't passed and still keeps, or else the first later one. With no limit, it gets its usual start. Which dish goes first, and giving up a dish's own place, are only tested.
- A check-in never delays a dish, unless the server's clock is set back. That it finds the first start with room is only tested.

It shows these of the page. They go by its clock, which the server is proved to send at most a minute behind and never ahead. So a sentence can be a minute out of date, plus the time that an update takes: a few seconds, but longer in a hidden tab or with no connection. Once that clock has stood still for 90 seconds, a driver is shown "No connection" in place of these sentences, which is only tested.
- The page's test for offering a dish passes exactly when it isn't sold out, passes the timing test all through that minute, and would be booked no later than its usual start on the stove that the page was sent.
- The server takes an order for such dishes if it arrives within that minute and the menu still lists them so, provided that the stove has no limit or they can then all be booked in time. The exceptions are a pause, more than 8 open orders, 50 cancellations in 24 hours, and a window that ends over 48 hours away, which it always refuses.
- It takes a swap to such a dish on the same terms, with no exceptions, if the order is the driver's own, open and not started. The order then has that dish.
- The page's test of a window passes exactly when the server's would all through that minute. Its test of the limits on a driver passes exactly when they'd have at most 8 open orders, and have canceled fewer than 50.
- A checked-in driver is told to come to the counter exactly while their dish is done and still good, and gets a warning exactly when it's past its best.
- Until their window has passed, a driver on the road gets good news exactly when the dish is judged to suit, and is warned of a wait exactly when it's judged late. Neither they nor the cook are ever warned of a wait for a dish that's done.
- The cook is told that a driver is overdue exactly when the window has passed with no check-in. While that driver is still expected, they're told that a dish won't keep exactly when it's started, isn't past its best yet, and will be before the latest arrival.

Queries can only read an order through two functions. One is proved to give it just to its driver or a cook. The other gives just its minutes on the stove, and only the function that adds those up may call it. That a driver is sent no more than that count is only tested. The proof covers what an order says, and not who has orders or when those were ended or canceled. No query sends a driver that about anyone else.

## What's checked at run time
Two rules aren't proved of every route, but are checked at every change, as the proved rules about saved data also are. A change that breaks one saves nothing.
- No order, swap, new window, check-in or undone check-in books a dish into a minute in which the stove is already full. This counts the saved orders afresh.
- Only a cook sets someone else's name.

## What's only tested
Run `stet test --scripts`.
- **On the server:** that the other good requests are accepted, that they and an order save what was asked for, that a check-in or a new window reaches the whole stop, that each list has the right rows, the stops and totals that the board is sent, that a revision applies the test of its window, that each route saves the starts that were booked, when the cook is asked about a full stove, the counts of open and canceled orders that the page is sent, the wording of refusals, races, lost replies, restarts, accounts, and that no reply gives away an email address.
- **On the page:** that each screen gives the proved functions the right order, window and clock, and draws and sends what they answer. So is the rest of the page, including the other sentences, the times inside them, badges, the reading of typed times, time zones, totals, the timelines, whether ticked dishes fit together, the later window that a full stove suggests, what the board says of the stove, the warnings in a stop's list, and noticing a lost connection. No test locks a phone, for which the page also times the silence by the device's clock.

share/stove_model.tests is a slow, plain model of the stove. The booking functions are compared with it on generated stoves, and src/room_model.tests compares the server with it over generated steps. src/stops_model.tests changes orders while a stop's list is open, and works out from the board what should come of each press.

Two request searches in src/access.tests call every route, and between them get every one that writes to save, apart from setting a password. That needs a mailed code, so src/accounts_model.tests generates it.

`slow/plant_mistakes.py` plants each mistake in slow/mistakes.txt in a copy of the page, and fails if the tests miss one. It takes over ten minutes, so the gate doesn't run it. Many of the tests were written to catch those mistakes, so a pass doesn't say how many others would get through.

## Stet's parts
The page uses the look, icons, avatar, data_table, dialog, menus, toasts, combobox and range_slider. It leaves sortable, since time and not dragging decides where a ticket goes; tabs, since a cook needs all three lanes in sight; and tooltips, since it's mostly used by touch. Dishes have emoji in place of icons, since color makes them easier to tell apart.

## Putting it online
Stet's pages are experimental, and `stet doc KNOWN.pages` lists their known bugs.

For a hosting service, run `stet release --verify --target x86_64-linux-gnu` and then `stet deploy docker`, which adds a Dockerfile and out/backup. Ship everything in out/, and give it these settings. `stet doc DEPLOY BACKUPS` has the rest.
- HOST=0.0.0.0 serves other machines, and PORT is 8080 by default. HOSTS lists the names that people call it by, separated by commas, such as notes.example.com or a router's nas.lan or nas.fritz.box. The server refuses any other, apart from an address or a local name such as localhost.
- STET_BEHIND_PROXY=https says that a proxy in front of it handles TLS. With no proxy, as on a local network, set it to `none`. Passwords and cookies then travel unencrypted.
- DATA is the folder that it saves in, which has to be on a disk that lasts. After the first start, set DATA_THERE=1, so that it won't start empty if that disk is missing. Back it up with `out/backup --from FOLDER --to NEW_FOLDER`, and never with cp.
- ADMIN_EMAIL and ADMIN_PASSWORD add an admin. Use an address that's yours, since its mail can reset the password. If no admin can sign in, a new address adds another.
- SMTP is the mail relay's HOST:PORT, and SMTP_LOGIN is user:password@HOST if it needs a login. MAIL_FROM is the sender's address, and SITE_URL is where a mail's links lead.

A release from before the stove's limit refuses data that has a limit or a booked start, so take a backup before you upgrade.
