# Notes

## Rules that must always hold
Who may see and do what:
- A **visitor** sees the diner's name, and can join as a driver or sign in.
- A **driver** sees the menu and their own orders, and never anyone else's. They may learn how much
  room the stove has, and guess a dish from that, but never whose dishes fill it. They order, revise
  their window, say that they've pulled in, and swap or cancel a dish that hasn't been started.
- A **cook** also sees every order. They keep the menu and the diner's details, check drivers in,
  and start, hand over or cancel orders. They can invite drivers and disable them, and may
  order for themselves, from their account's screen.
- An **admin** is a cook who also gives out roles.

About the food:
1. I can only order a dish, or swap to one, if it can be ready by my earliest arrival and keeps
   until my latest.
2. Once the cook has started my dish, nothing changes the dish or its recorded finishing time.
3. Every order that's waiting has a start time. If the dish suits my window and the stove had room,
   starting then has it ready by my earliest arrival and still good at my latest.
4. My dish is never started so early that it would be past its best before my latest arrival.
5. The finishing time that's recorded is when the cook started, plus the dish's cooking time.
6. I get a dish as the menu listed it when I chose it, with that price and those times, and never
   one that was sold out.

About people:

7. Only I can order in my name, or change my window, my dish or my note.
8. Only a cook can start a dish, hand it over, or cancel it once it's started. Nothing is handed
   over before it has been started.
9. Nobody but me and the cooks can touch my order.
10. An order that has been handed over or canceled never changes, and no order is ever deleted. Its
    ending has the server's time when it ended.
11. Only a cook can change the menu or the diner's details.
12. No order is taken while the cook has paused orders, or from a driver who has canceled 50 of their
    own in the last 24 hours.

About what I'm told:

13. I'm never told that I may have to wait for a dish that's shown as ready or past its best, and
    the cook isn't told that either.
14. If I'm told that my dish suits my window or keeps for the rest of it, it's good until my latest
    arrival.
15. Once I've checked in, I'm only told that my dish is ready while it's done and still good.
16. A dish that the page offers me isn't refused for its timing, if my order or swap reaches the
    server within that minute. It may be refused if the stove has just filled.

About checking in:

17. A check-in has the time at which my stop was checked in. It can be undone, but never moved, and
    a new window ends it. An order that joins a checked-in stop, by being placed or by a new window,
    is checked in at once, with that stop's time.

About revising:

18. When I revise, a typed earliest moves it by about twelve hours at most, unless I chose the day
    or the window would have passed.

About disabling:

19. Disabling a driver leaves nothing of theirs waiting to be started, and doesn't touch their
    started dishes or anyone else's orders.

About the stove:

20. No order, swap, new window, check-in or undone check-in books a dish into a minute in which the
    stove is already full.
21. Nothing that another driver does moves my booked start.
22. When I order or swap, my booked start has the dish ready by my earliest arrival and good until
    my latest. If the order joins a checked-in stop, it's booked so first, and from then on the
    check-in takes the place of its window.
23. A check-in never delays my dish.

About handing over a whole stop, as its cook:

24. One press never ends an order that wasn't in the list that I confirmed.
25. The total that I confirm is the sum of the prices of the dishes that the press hands over.

About a press doing what I meant:

26. My screen never saves a window that ends over twelve hours later than the saved one without
    asking me.
27. A press within half a second of "The driver is here" or "The driver isn't here" changing never
    does the opposite of what that said before.
28. A new window never moves an order that its dialog didn't list.

About a stop:

29. No change leaves a stop that was wholly checked in only partly so.

About what people type:

30. On no screen does anything that someone typed reorder the words, times or prices around it.
    Arabic and Hebrew still read right to left, and what's saved is just what was typed.

## Other rules
- No two dishes share a name. A dish cooks for 1 to 720 minutes, and keeps for 1 to 720.
- Editing, selling out or removing a dish leaves the orders that were already placed as they are.
- Every screen goes by the server's clock, and shows times in the diner's zone. Until a cook has
  chosen one, each device shows them in its own. That clock moves by whole minutes, so what a screen
  says can be up to a minute behind. For that long, a dish that has passed its best is still called
  ready, and is handed over with no question.
- Within two minutes of losing the server, each dish's sentence and badge give way to "No
  connection. Last updated at 9:07 AM.", and the cook's board says the same above its tickets. That
  can't be dismissed, and ends when the screen is up to date. It may show for a moment when a hidden
  tab comes back.
- For 0.7 seconds after the cook's check-in item flips, a press on it is dropped with "That changed
  just as you pressed it, so nothing was done." So is one on the driver's own button, "Taking
  orders", "Sold out", "Disable" or "Enable", unless it was their own press that flipped it.
- The board's title counts the dishes that are due to start, even behind another tab. A browser may
  slow that by a further minute, and a phone or a tablet may stop it.
- There are no opening hours.
- A pause only stops new orders, and not swaps.
- Apart from the limits on orders, nothing limits how fast an account makes calls, or how many
  accounts one person has.
- Tickets have no numbers, and two drivers may have the same name, which they can't change.
- Drivers pay at the counter, in dollars. The app only shows prices.
- An order is for one dish. Ordering several at once places all of them or none.
- A driver has at most 8 open orders. A window can't have passed, has to end within 48 hours, and
  can't be longer than that.
- The page says beforehand why an order or a new window is over one of those limits or the 50
  cancellations, and disables "Place order" or "Tell the cook".
- If the stop has left the window that it had when its dialog was opened, or has an order that wasn't
  listed when "Tell the cook" was pressed, nothing is saved, and the driver is told "Your orders have
  changed. Look at them again first." A listed order that has ended since is no obstacle.
- A new window is saved even if the dish doesn't suit it, and the driver is warned. If the dish
  hasn't been started, they may swap it, cancel it or keep it. One that's kept is timed so that the
  driver waits, and the food doesn't.
- A cook may start a dish late, and may hand one over early or past its best. A start can't be
  undone, so a dish that was started by mistake, or burnt, has to be canceled.
- Until its driver checks in or their window passes, a ready dish is judged only by whether it keeps
  until the latest arrival, however late it was started. If it does, even exactly, the driver gets
  good news and the cook no warning. If it doesn't, both are warned. Once it's past its best, the
  driver is told since when, and the cook's ticket says so in its heading, with no other warning.
- A cook who cancels an order gives a reason. The driver sees that as an alert until their window
  ends, and for at least an hour, unless ten more of their orders end first. Nothing is sent to a
  phone that doesn't have the app open.
- A driver's open orders that have the same window are one stop. A new window or a check-in applies
  to all of them. An order that joins a checked-in stop is first taken or refused by its window, and
  is then treated as if the driver had pressed "I'm here". A new window's preview allows for that.
- A stop that an older release left partly checked in stays so until it's checked in or out, given a
  new window, or joined by an order, which checks in all of it.
- Once a driver has checked in, that moment takes the place of their window, so the cook may start
  their dishes at once, and they can't be swapped. Undoing the check-in ends that, and so does a new
  window, unless it joins another stop that's checked in.
- A driver may check in at any time, from anywhere. If that's more than 15 minutes before their
  earliest, they're asked first, and the cook's ticket adds "Was expected" and the window.
- An order stays on the board until it's handed over or canceled, even if its driver never comes.
- A driver sees their last ten orders that have ended, and the cooks see everyone's for a week.
- Withdrawing an invitation ends its link and frees the address. Disabling someone ends their link
  too, so if they hadn't accepted yet, they have to be enabled and then invited again.
- Disabling someone cancels their open orders that haven't been started, as the kitchen's
  cancellations with the reason "Account disabled". If there are any, the cook is asked first and
  told how many. If that number changes before they answer, nothing is saved, and they're told so.
- Any open ticket of a disabled person's is marked "Account disabled", including one that an older
  release left waiting. Enabling them removes the mark, and brings no order back.

About the stove:
- A cook can limit the dishes on the stove at once, to between 1 and 50. While that's blank, as it
  is at first, there's always room. Changing it moves no start and cancels nothing.
- Room is reckoned in whole minutes, and the current minute hasn't passed. An open order takes one
  place from the minute of its start, booked or actual, for its cooking time. A waiting dish whose
  start has passed counts as starting in the current minute. An order that ends frees its place,
  and moves nobody else.
- A dish's usual start has it ready at the earliest arrival, or as soon after as lets it keep until
  the latest. It's booked for that if there's room for all of its cooking. Otherwise it gets the
  latest earlier start with room that hasn't passed and still keeps.
- Dishes that are booked together go one by one, the shortest keeping first, and then by name,
  whether or not that has capitals.
- An order or a swap with no such start is refused, and isn't offered. In a swap, the dish's own
  place doesn't count. If the stove is the only obstacle, the page names the first later window of
  the same width with room, or just says "The stove is full." if that wouldn't be allowed. It also
  says when the ticked dishes don't fit together, and disables "Place order".
- A new window is saved however full the stove is. The stop's waiting dishes give up their places
  and are booked again, and one with no such start gets the first later start with room. The driver
  sees that before saving. Undoing a check-in does the same, unless there was none to undo.
- A check-in brings each waiting dish forward in turn to the first start with room, while the
  stop's other dishes hold their places. Until that start has come, the ticket gives its time in
  place of "Start now", and the driver is told when the dish should be ready.
- A cook who starts a dish before its booked minute is asked first if there's no room apart from
  its own place. That goes by the stove as it is when the press reaches the server.
- With a limit, "On the stove" counts its tickets like "2 of 4", and "The next few hours" shows when
  the stove is full. The board names the first minute, from this one on, that has too many dishes.
  A ticket stays in that lane to the second, so the count can be over for a minute with no warning.

About handing over a whole stop:
- When a stop has two or more orders, each of its tickets says "3 dishes, $25.00 in all", at the
  prices that they were ordered at, and its menu offers "Hand over the whole stop…".
- That names the driver, and lists the dishes in the order that they were placed, with their prices
  and the total. A dish that's still cooking or past its best has the warning that it would get if
  it were handed over alone. "Hand them over" ends them all at one moment, with no further question.
- A dish that hasn't been started is listed too, and says so. Until it has been, "Hand them over" is
  disabled, and the server refuses the whole stop.
- The list's dishes and total stay as they were when it was opened, and only its warnings keep up.
  If an order has since joined the stop, left it or been swapped, nothing is saved, however often
  the cook presses, and they're told "That stop has changed. Look at it again first."
- A check-in, a new window or a start isn't such a change, unless the new window joins two stops.
  Nor is one that has been undone, such as a swap and a swap back, since the list is then right.
