# Notes

An order is for one dish, which is *waiting* until the cook starts it. The order is *open* until it's
handed over or canceled. A *stop* is one driver's open orders that have the same window.

## Rules that must always hold
Who may see and do what:
- A **visitor** sees the diner's name, and can join as a driver or sign in.
- A **driver** sees the menu and their own orders, and can neither see nor touch anyone else's. They
  may learn how much room the stove has, and guess a dish from that, but never whose dishes fill it.
  Only they can order in their name, or change their window, dish or note. They also check in, and
  swap or cancel a dish that's waiting.
- A **cook** also sees every order, checks drivers in, and cancels orders. Only a cook can change the
  menu or the diner's details, start a dish, hand it over, or cancel it once it's started. They can
  invite drivers and disable them, and may order for themselves, from their account's screen.
- An **admin** is a cook who also gives out roles.

Ordering, in a driver's words:
- I can only order a dish, or swap to one, if it can be ready by my earliest arrival and keeps until
  my latest, and it's booked for a start that does both.
- I get a dish as the menu listed it when I chose it, with that price and those times, and never one
  that was sold out.
- No new order is taken while the cook has paused orders, or from a driver who has canceled 50 of
  their own in the last 24 hours.
- A dish that the page offers me isn't refused for its timing, if my order or swap reaches the server
  within that minute. It may be refused if the stove has just filled.

Cooking:
- Every waiting dish has a start time. If the dish suits my window and the stove had room, starting
  then has it ready by my earliest arrival and still good at my latest.
- No order, swap, new window, check-in or undone check-in books a dish into a minute in which the
  stove is already full. Nothing that another driver does moves my booked start.
- My dish is never started so early that it would be past its best before my latest arrival.
- Its recorded finishing time is when the cook started it, plus its cooking time. From then on,
  nothing changes the dish or that time.

Stops and check-ins:
- A check-in has the time at which my stop was checked in, and takes the place of my window. It never
  delays my dish. It can be undone, but never moved, and a new window ends it.
- No change leaves a stop that was wholly checked in only partly so. An order that joins one, by being
  placed or by a new window, is first taken or refused, and booked, by its window. It's then checked in
  at once, with that stop's time.
- A new window never moves an order that its dialog didn't list.
- When I revise, a typed earliest moves by about twelve hours at most, unless I chose the day or the
  window would have passed. My screen never saves a window that ends over twelve hours later than the
  saved one without asking me.
- A cook's press within half a second of "The driver is here" or "The driver isn't here" changing never
  does the opposite of what that said before.

Ending an order:
- Nothing is handed over before it has been started.
- An order that has ended has the server's time when it did, and never changes. No order is deleted.
- Handing over a whole stop never ends an order that wasn't in the list that the cook confirmed, and
  that list's total is the sum of the prices of the dishes that are handed over.
- Disabling a driver leaves nothing of theirs waiting, and doesn't touch their started dishes or anyone
  else's orders.

What the screens say:
- Neither I nor the cook is told that I may have to wait for a dish that's shown as ready or past its
  best.
- If I'm told that my dish suits my window or keeps for the rest of it, it's good until my latest
  arrival. Once I've checked in, I'm only told that it's ready while it's done and still good.
- Nothing that someone typed reorders the words, times or prices around it. Arabic and Hebrew still
  read right to left, and what's saved is just what was typed.

## Other rules
The menu:
- No two dishes share a name, whatever its capitals or the spaces around it. Names that differ only in
  the spaces between their words count as different.
- A dish cooks for 1 to 720 minutes, keeps for 1 to 720, and costs from $0 to $999.99. The app only
  shows prices, and drivers pay at the counter.
- Editing, selling out or removing a dish doesn't change the orders that were placed for it.

Ordering:
- Ordering several dishes at once places all of them or none. A note has up to 120 characters.
- A driver has at most 8 open orders. A window can't have passed, has to end within 48 hours, and
  can't be longer than that. The page says beforehand why an order or a new window is over one of those
  limits or the 50 cancellations, and disables "Place order" or "Tell the cook".
- During a pause, a driver can still swap a dish or change their window.

Stops and check-ins:
- A new window or a check-in applies to the whole stop.
- A new window is saved even if a dish doesn't suit it, and the driver is warned. They may then swap,
  cancel or keep a waiting dish. One that's kept is timed so that the driver waits, and the food doesn't.
- If the stop has left the window that it had when its dialog was opened, or has an order that wasn't
  listed when "Tell the cook" was pressed, nothing is saved, and the driver is told "Your orders have
  changed. Look at them again first." A listed order that has ended since is no obstacle.
- A driver may check in at any time, from anywhere. If that's more than 15 minutes before their
  earliest, they're asked first, and the cook's ticket adds "Was expected" and the window. While they're
  checked in, the cook may start their dishes at once, and those can't be swapped.
- A stop that an older release left partly checked in isn't shown to its driver as pulled in. It stays
  that way until it's checked in or out, given a new window, or joined by an order, which checks in all
  of it.

The stove:
- A cook can limit the dishes on the stove at once, to between 1 and 50. While that's blank, as it is
  at first, there's always room. Changing it moves no start and cancels nothing.
- Room is reckoned in whole minutes, and the current minute hasn't passed. An open order takes one
  place from the minute of its start, booked or actual, for its cooking time. A waiting dish whose start
  has passed counts as starting in the current minute.
- A dish's usual start has it ready at the earliest arrival, or as soon after as lets it keep until
  the latest. It's booked for that if there's room for all of its cooking. Otherwise it gets the latest
  earlier start with room that hasn't passed and still keeps.
- Dishes that are booked together go one by one, the shortest keeping first, and then by name. That
  only ignores the capitals A to Z, so "Émincé" goes before "éclair".
- An order or a swap with no such start is refused, and isn't offered. In a swap, the dish's own place
  doesn't count. If the stove is the only obstacle, the page names the first later window of the same
  width with room, or just says "The stove is full." if that wouldn't be allowed. It also says when the
  ticked dishes don't fit together, and disables "Place order".
- A new window is saved however full the stove is. The stop's waiting dishes give up their places and
  are booked again, and one with no such start gets the first later start with room. The driver sees
  that before saving, along with any check-in that they would join. Undoing a check-in books them again
  too, unless there was none to undo. So that can cost a dish its place, and so can sending the same
  window again.
- A check-in brings each waiting dish forward in turn to the first start with room, while the stop's
  other dishes hold their places. Until that start has come, the ticket gives its time in place of
  "Start now", and the driver is told when the dish should be ready.
- A driver who never comes holds a place for a waiting dish until its order is canceled, and one driver
  can book the stove for hours.
- A late start isn't passed on to the next driver. An order that ends frees its place, but that moves
  nobody forward.
- A cook who starts a dish before its booked minute is asked first if there's no room apart from its
  own place. That goes by the stove as it is when the press reaches the server.
- With a limit, "On the stove" counts its tickets like "2 of 4", and "The next few hours" shows when
  the stove is full. The board names the first minute, from this one on, that has too many dishes. A
  ticket stays in that lane to the second, so the count can be over for a minute with no warning.

Cooking, and ending an order:
- An order stays on the board until it ends. A cook may start a dish late, and may hand one over early
  or past its best. A start can't be undone, so a dish that was started by mistake has to be canceled.
- Until its driver checks in or their window passes, a ready dish is judged only by whether it keeps
  until the latest arrival, however late it was started. If it does, even exactly, the driver gets good
  news and the cook no warning. If it doesn't, both are warned. Once it's past its best, the driver is
  told since when, and the cook's ticket says so in its heading, with no other warning.
- A cook who cancels an order gives a reason. The driver sees that as an alert until their window ends,
  and for at least an hour, unless ten more of their orders end first. Nothing is sent to a phone that
  doesn't have the app open.
- A driver sees their last ten orders that have ended, and the cooks see everyone's for a week.

Handing over a whole stop:
- When a stop has two or more orders, each of its tickets says "3 dishes, $25.00 in all", and its menu
  offers "Hand over the whole stop…".
- That names the driver, and lists the dishes in the order that they were placed, with their prices
  and the total. A dish that's still cooking or past its best has the warning that it would get if it
  were handed over alone. "Hand them over" ends them all at one moment, with no further question.
- A waiting dish is listed too, and says so. Until it has been started, "Hand them over" is disabled,
  and the server refuses the whole stop.
- The list's dishes and total stay as they were when it was opened, and only its warnings keep up. If
  an order has since joined the stop, left it or been swapped, nothing is saved, however often the cook
  presses, and they're told "That stop has changed. Look at it again first."
- A check-in, a new window or a start isn't such a change, unless the new window joins two stops. Nor
  is one that has been undone, such as a swap and a swap back, since the list is then right.

People:
- Two drivers may have the same name, which they can't change.
- Withdrawing an invitation ends its link and frees the address. Disabling someone ends their link
  too, so if they hadn't accepted yet, they have to be enabled and then invited again.
- The invitations that a disabled admin sent still work, so they should be withdrawn under People.
- Disabling someone cancels their waiting orders, as the kitchen's cancellations with the reason
  "Account disabled". If there are any, the cook is asked first and told how many. If that number
  changes before they answer, nothing is saved, and they're told so.
- Any open ticket of a disabled person's is marked "Account disabled", including one that an older
  release left waiting. Enabling them removes the mark, and brings no order back.

Every screen:
- Screens go by the server's clock, and show times in the diner's zone. Until a cook has chosen one,
  each device shows them in its own. That clock moves by whole minutes, so what a screen says can be up
  to a minute behind. For that long, a dish that has passed its best is still called ready, and is
  handed over with no question.
- Within two minutes of losing the server, each dish's sentence and badge give way to "No connection.
  Last updated at 9:07 AM.", and the cook's board says the same above its tickets. That can't be
  dismissed, and ends when the screen is up to date. It may show for a moment when a hidden tab comes
  back.
- For 0.7 seconds after the cook's check-in item flips, a press on it is dropped with "That changed
  just as you pressed it, so nothing was done." So is one on the driver's own button, "Taking orders",
  "Sold out", "Disable" or "Enable", unless it was their own press that flipped it. The "Make …" items
  under People have no such guard against a press that crosses another admin's change.
- The board's title counts the dishes that are due to start, even behind another tab. A browser may
  slow that by a further minute, and a phone or a tablet may stop it.
