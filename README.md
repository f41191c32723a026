# Supper for Uncertain Arrivals

This is a web app for a roadside diner whose customers can't say just when they'll pull in. A truck driver gives their earliest and latest arrival, and is offered the dishes that will be good for that whole window. A wide window offers stew, and a narrow one adds eggs and fries. Drivers can change their window later, and they check in when they arrive. The cook gets a live board with a start time for every order.

## Running it
You need Stet, and Node 22.15 or later. Run this in the project's folder:

    ADMIN_EMAIL=you@example.com ADMIN_PASSWORD=a-long-password stet run

It serves the app at http://127.0.0.1:8080, saves everything in the folder data/, and prints each mail instead of sending it. While you're editing the code, add `--watch` and use port 8081.

## A first supper
These steps begin with an empty diner, and work at any hour.
1. Open the app, and sign in as you@example.com with the password a-long-password. You're now the cook.
2. Go to "Menu", and press "Start with a sample menu".
3. Open the app in a private window too, to be a driver. Press "Create an account", enter ann@example.com, Ann and another-long-password, and press "Join".
4. The terminal prints a code under "Your code to join". Enter that, and press "Join" again.
5. Leave the arrival window as it is, about an hour from now. Tick "Beef stew", and press "Place order". Ann is told "Suits your window."
6. As the cook, go to "Kitchen", and press "Start early" on her ticket. Stew keeps for three hours, so it can go on now.
7. Press "Hand over". The stew isn't due to be ready yet, so confirm with "Hand it over". "History" now shows one dish handed over, for $11.50.

For a real diner, go to "Diner" to set the time zone and any limit on how many dishes the stove holds at once. Invite the other cooks under "People". Any admin can demote or disable another.

## Which day a typed time is on
- **When ordering,** a typed earliest means the next time that the clock shows it, unless that was within the last hour.
- **When revising,** it means the nearest such time to the saved earliest, and the later on a tie. If the whole window would then have passed, it means the first such time that avoids that. A window that ends in the current minute has passed.
- **On both screens,** a driver can choose the earliest's day: today, tomorrow or the day after. The window keeps its starting time of day and its width. After that, a typed earliest is always on the date that they chose, even if midnight has come since, or the slider has taken the window off it. The marked day is the one that the window begins on.
- A typed earliest takes the latest along. A typed latest is the next such time after the earliest.
- **If a new window ends over twelve hours later than the saved one,** however it was entered, "Tell the cook" first asks "Move it that far?", and gives the new window with its day. "Yes, move it" saves it. "Go back" saves nothing, and keeps what was entered.
- When the clocks go back, both passes of the repeated hour are written alike. In a new order, an earliest that has just passed and is about to come again means the nearer of the two. A time that the clocks skip means when it would have come.

## Reading the code
NOTES.md has the rules, and AGENTS.md has advice on changing the code. Start with share/timing.stet and share/meal.stet, which work out the times, and share/stove.stet, which books them. The saved data is in src/state.stet, and the rules for its orders are in src/order_rules.stet. The page is in site/. A *stop* is one driver's open orders that have the same window.

## What's proved
`stet prove` shows that every change which this release saves keeps these rules:
- A dish is only ordered, or swapped to, if it can be ready by the earliest arrival and keep until the latest. It has the menu's price and times, and isn't sold out. No order is taken during a pause.
- No dish is started too soon to keep until the latest arrival, or until the check-in if there is one. Its finishing time is its start plus its cooking time, and then neither that nor the dish changes.
- A new check-in has the server's time, or one that its stop already had. No change leaves a wholly checked-in stop only partly so.
- Only a driver sets their dish, window and note, and no other driver can touch their order. Only a cook starts a dish, hands it over, cancels a started one, or changes the menu or the diner.
- An order that ends gets the server's time, and never changes again. No order is deleted.

It also proves these things of particular routes and functions:
- A new window only moves orders that were listed with it, and no screen sends one that ends over twelve hours later without asking.
- Handing over a whole stop ends just the listed orders, which are all of that stop, and the list's total is the sum of their prices.
- Disabling someone cancels their orders that haven't been started, and changes no other.
- Given which minutes of the stove are taken, the step that books a dish picks a start with room, and a check-in delays no dish unless the server's clock is set back.
- With no limit on the stove, the server takes a dish that the page's function offers, if the order arrives within that minute, the menu hasn't changed, and no pause or limit on orders is in the way.
- The functions that choose a dish's sentence never warn of a wait for one that's done, and only call a driver to the counter while theirs is done and still good. They go by a clock that can be a minute behind.
- The function through which queries read an order only gives it to its driver or a cook. Apart from that, a query can only read its minutes on the stove. This doesn't cover who has orders, or when those ended.

## What's checked at run time
The server checks that first list again at every change, and saves nothing if a rule is broken. It checks two more in the same way, which aren't proved:
- No order, swap, new window, check-in or undone check-in books a dish into a minute in which the stove is already full.
- Only a cook sets someone else's name.

## What's only tested
On the server, only tests show that people get the right roles, that each list has the right rows and gives away nothing about other drivers, and that most good requests are taken and save what was asked for. The same goes for working out which minutes of the stove are taken, counting a driver's cancellations, accounts and mail, races, lost replies and restarts.

On the page, only tests show that each screen gives the proved functions the right order and clock, and draws and sends what they answer. The rest of the page is only tested too, including typed times, the preview of a new window, crossed presses, right-to-left text and noticing a lost connection.

Run `stet test --scripts`, which needs Chromium. The files whose names end in _model.tests compare the code with slow, plain models. slow/plant_mistakes.py plants each mistake in slow/mistakes.txt in a copy of the project, and fails if the tests miss one. That takes over ten minutes, so run it by hand.

## Stet's parts
The page uses the look, icons, avatar, data_table, dialog, menus, toasts, combobox and range_slider. It leaves sortable, since time and not dragging decides where a ticket goes; tabs, since a cook needs all three lanes in sight; and tooltips, since it's mostly used by touch. Dishes have emoji in place of icons, since color makes them easier to tell apart. site/catalogs/en.json rewords one of Stet's own sentences, so that no word follows the typed text that it quotes.

## Putting it online
Stet's pages are experimental, and `stet doc KNOWN.pages` lists their known bugs.

For a hosting service, run `stet release --verify --target x86_64-linux-gnu` and then `stet deploy docker`, which adds a Dockerfile and out/backup. Ship everything in out/, and give it these settings. `stet doc DEPLOY BACKUPS` has the rest.
- HOST=0.0.0.0 serves other machines, and PORT is 8080 by default. HOSTS lists the names that people call it by, separated by commas, such as notes.example.com or a router's nas.lan or nas.fritz.box. The server refuses any other, apart from an address or a local name such as localhost.
- STET_BEHIND_PROXY=https says that a proxy in front of it handles TLS. With no proxy, as on a local network, set it to `none`. Passwords and cookies then travel unencrypted.
- DATA is the folder that it saves in, which has to be on a disk that lasts. After the first start, set DATA_THERE=1, so that it won't start empty if that disk is missing. Back it up with `out/backup --from FOLDER --to NEW_FOLDER`, and never with cp.
- ADMIN_EMAIL and ADMIN_PASSWORD add an admin. Use an address that's yours, since its mail can reset the password. If no admin can sign in, a new address adds another.
- SMTP is the mail relay's HOST:PORT, and SMTP_LOGIN is user:password@HOST if it needs a login. MAIL_FROM is the sender's address, and SITE_URL is where a mail's links lead.

A release from before the stove's limit refuses data that has a limit or a booked start, so take a backup before you upgrade.
