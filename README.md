# Supper for Uncertain Arrivals

A web app for a roadside diner. A truck driver gives their earliest and latest arrival, and is offered the dishes that will be good for that whole window. They can revise it later, and see how each dish would fare before they do. The cook gets a live board with a start time for every order. NOTES.md has the rules.

    ADMIN_EMAIL=you@example.com ADMIN_PASSWORD=a-long-password stet run --watch

Open http://127.0.0.1:8081 and sign in. Add dishes or the sample menu under Menu, set the time zone under Diner, and invite other cooks under People. Admins can demote or disable each other. Drivers join by themselves with a mailed code, which `stet run` prints. You need Node 22.15 or later, and the tests need Chromium.

To read the code, start with share/timing.stet and share/meal.stet, which work out the times. src/state.stet and src/order_rules.stet have the saved data and its rules, and site/ is the page.

## What's proved
`stet prove` shows these of every change that the server can save:
- A dish is only ordered, or swapped to, if it can be ready by the earliest arrival and keep until the latest. It has the menu's price and times, and isn't sold out.
- Once a dish is started, neither it nor its finishing time changes. That time is the start plus the cooking time.
- No dish is started too soon to keep until the latest arrival, as that stands at the time. A check-in counts as the arrival.
- Only a driver sets their dish, window and note. Only a cook starts a dish, hands it over, cancels a started one, or changes the menu or the diner. No driver can touch another's order.
- An order that has ended never changes, none is deleted, and none is taken during a pause.

It shows these of the functions that work out the times, for dates within 9,000 years of 1970:
- Every dish that could still cover a window passes the timing test, and narrowing the window never fails one that passed.
- An offered dish's start time hasn't passed, and has it ready at the earliest arrival and good until the latest. A waiting dish is never planned to spoil before the latest arrival, whatever the window becomes.
- Until its driver checks in, a started dish that's judged to suit their window is good to the end of it. It's either done already, or will be less than a minute after the window begins.
- A dish that's ready or past its best is never judged to keep anyone waiting.
- Until its driver checks in, a started dish is judged past its best exactly when it has waited longer than it keeps. Before that, it's judged not to keep exactly when it would pass its best before the latest arrival.

Queries can only read an order through one function, which is proved to give it just to its driver or a cook. That doesn't hide who has orders, or when those ended.

## What's only tested
That good requests are accepted and save what was asked for, that each list has the right orders, the limits on windows and open orders, the wording of refusals, races, lost replies, restarts, and accounts. So is all of the page, including the words that it puts to those judgments, time zones, totals and the timelines. Run `stet test --scripts`.

## Stet's parts
The page uses the look, icons, avatar, data_table, dialog, menus, toasts, combobox and range_slider. It leaves sortable, since time and not dragging decides where a ticket goes; tabs, since a cook needs all three lanes in sight; and tooltips, since it's mostly used by touch. Dishes have emoji in place of icons, since color makes them easier to tell apart.

## Putting it online
Stet's pages are experimental, and `stet doc KNOWN.pages` lists their known bugs.

For a hosting service, run `stet release --verify --target x86_64-linux-gnu` and then `stet deploy docker`, which adds a Dockerfile and out/backup. Ship everything in out/, and give it these settings. `stet doc DEPLOY BACKUPS` has the rest.
- HOST=0.0.0.0 serves other machines, and PORT is 8080 by default. HOSTS lists the names that people call it by, separated by commas, such as notes.example.com or a router's nas.lan or nas.fritz.box. The server refuses any other, apart from an address or a local name such as localhost.
- STET_BEHIND_PROXY=https says that a proxy in front of it handles TLS. With no proxy, as on a local network, set it to `none`. Passwords and cookies then travel unencrypted.
- DATA is the folder that it saves in, which has to be on a disk that lasts. After the first start, set DATA_THERE=1, so that it won't start empty if that disk is missing. Back it up with `out/backup --from FOLDER --to NEW_FOLDER`, and never with cp.
- ADMIN_EMAIL and ADMIN_PASSWORD add an admin. Use an address that's yours, since its mail can reset the password. If no admin can sign in, a new address adds another.
- SMTP is the mail relay's HOST:PORT, and SMTP_LOGIN is user:password@HOST if it needs a login. MAIL_FROM is the sender's address, and SITE_URL is where a mail's links lead.
