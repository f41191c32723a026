# Reviews

## 2027-01-08, after "Hand over a whole stop at once"
I found two small bugs. I found no lost data, panic or leak, and no stop that was handed over wrongly.

### What I tried
- **A whole stop:** a forged total, a short, doubled or empty list, twelve presses at once, a double
  click, a late request, no signal, a restart during the press, and a cook who was demoted meanwhile.
- **The built server:** a visitor and another driver on a cook's and a driver's calls, absurd
  windows, and kill -9. Four callers made 31,000 random changes at once while the stove's limit
  changed. Each was taken or refused, and none got a 500.
- **The page, in Chromium:** long and odd names and notes, a phone's width, times typed key by key,
  and double clicks. A board of 1,145 tickets opened in 1.6 s, and took a start in under 0.4 s.
- **In scenes:** odd prices and limits, reloading with a form half filled, other languages and
  zones, the night that the clocks go back, and inviting or joining with an address that's in use.

### Bugs
The times are on one day, with the sample menu.

1. **A driver's name can reverse the price on the cook's ticket.**
   - Input: join with the name "Eve" followed by U+202E, an invisible character that makes text run
     right to left. Order the chicken pot pie, and look at the cook's board in a browser.
   - Right answer: the ticket shows $12.00. Drivers pay at the counter, and for a stop of one that's
     the only price on the board, so a driver shouldn't be able to change how it reads.
   - What happened: the ticket reads `Eve00.21$ ·`. The saved price is right, and so is the text
     that a test reads back, so it only shows in a picture.
2. **A capital outside A to Z changes which dish is booked first, and can get an order refused.**
   - Input: limit the stove to 1. Add "Émincé", which cooks for 20 minutes, and "éclair", which cooks
     for 10. Both keep for 15. At 9:00, order both for 10:00–10:00.
   - Right answer: it's taken, with the éclair at 9:50 and the Émincé at 9:30. NOTES.md says that
     such dishes go "by name, whether or not that has capitals", and that's what "émincé" gets.
   - What happened: it's refused with "“éclair” doesn't fit on the stove for that window." Likewise,
     "Щи" is booked before "борщ", and "щи" after it.

### For the owner to decide
Each of these follows NOTES.md or README.md, but could hurt someone. I saw each happen. In the first
five, the stove's limit is 1.
- **Undoing a mistaken check-in can cost a driver their place.** Ann's stew is booked at 9:20 for
  10:00–10:10. At 9:00 the cook checks her in by mistake, and Bo orders a pie for 10:20–10:30. The
  cook undoes it at 9:10, with no question, and her stew now won't be ready until 11:00.
- **So can sending a window while the cook is a minute behind.** Bo's cheeseburger is booked at
  10:00, right after that stew. At 9:21 the stew hasn't been started, and Ann sends the same window
  again. It now won't be ready until 10:52. She's shown that first, and can leave it.
- **A driver who never comes blocks the stove until a cook cancels.** At 15:00, a stew for 10:00
  that was never started leaves no dish on offer for 15:30–15:40.
- **One stranger can book the stove for hours.** Anyone can join, and eight stews filled it from
  9:01 to 14:21. Nothing limits how many accounts they have.
- **A late start isn't passed on to the next driver.** The cook starts a 9:20 stew at 9:30, so it
  runs over Bo's fries at 10:00. The board warns of that, but Bo still reads "Suits your window."
- **A check-in from anywhere lets food be cooked hours early.** Ann checks in at 9:00 for fries at
  18:00, the cook starts them, and she undoes it. They're ready at 9:06.
- **Food can be called ready just after its best.** Fries that were good until 9:16:00 were still
  "ready" at 9:16:50, and were handed over with no question.
- **When the clocks go back, a window of an hour can read "1:30 AM – 1:30 AM".** Nothing says which
  1:30 is meant.

## 2027-01-08, a second look, where the first didn't
I found three bugs. In the first two, a press does something other than what the person chose, with
no warning. I found no lost data, panic or leak. The code hasn't changed since the review above, so
its two bugs still stand.

### What I tried
- **Screens that change while they're in use:** a second device during a revision, a check-in from
  both sides at once, a ticket that changes lanes during a question, a session that ends over the
  Diner form, Back in the middle of an order, and 600 random steps.
- **The released server:** an upgrade from before the stove's limit and back again, two servers on
  one folder, a linked folder, DATA_THERE, HOSTS, and a driver's address as ADMIN_EMAIL. It refuses
  to start on a log that's cut short, altered or missing.
- **Mail, through a relay:** one that's down, a kill -9 with mail waiting, and refused, deferred and
  stalled addresses among good ones. Each good mail came once, within seconds.
- **The page, in Chromium:** the slider by keyboard, typing a time on the eve of the clocks going
  forward, dark mode and sorting the tables. Orders with control characters in their names and notes
  could all be canceled and handed over. Chromium knows all 598 zones that a cook can choose.
- **Size:** 302 accounts, 157 dishes and 14,400 orders in History, which opened in 0.3 s. With 2,400
  open orders on a stove for one, a revision took about 10 ms.
- **Not tried:** `stet deploy docker` and out/backup, since this copy of Stet lacks the tool that
  writes them.

### Bugs
The times are on one day, with the sample menu.

1. **"Tell the cook" can move a different order from the one that it shows.**
   - Input: Ann has stew for 10:00–10:10, and opens "Change window" on her phone. On another device
     she moves the stew to 12:00–12:10, and orders fries for 10:00–10:10. Back on the phone, the
     dialog lists only the stew, and says "Suits your window." for an earliest of 15:00. She presses
     "Tell the cook".
   - Right answer: the fries stay as they are, since the dialog never showed them. Either the stew
     moves, or she's told "Your orders have changed. Look at them again first.", as she is if she
     hasn't ordered the fries.
   - What happened: the dialog closes with no message. The fries move to 15:00–15:10, and the stew
     stays at 12:00–12:10. I saw it in a scene, and with other times in Chromium.
2. **If a cook and a driver check in at the same moment, the driver can end up not checked in.**
   - Input: a cook opens the menu on Ann's fries, and points at "The driver is here". Ann checks in
     on her phone, and the cook clicks just as that reaches the board.
   - Right answer: she stays checked in, since both of them said that she's here. When it happens
     the other way round, her tap is dropped with "That changed just as you pressed it, so nothing
     was done."
   - What happened: the item turns into "The driver isn't here" under the pointer, and the click
     undoes her check-in, with no message to either. She was an hour early, so the ticket went from
     "Start now" back to a start 59 minutes away. It happened three times out of three in Chromium.
3. **Two dishes can have the same name on screen.**
   - Input: add a dish called "Beef stew", typed with two spaces between the words.
   - Right answer: "Another dish already has that name.", as for a space before or after a name.
     NOTES.md says that no two dishes share one.
   - What happened: it's added. The menu and the order screen each show "Beef stew" twice, and its
     tickets say "Beef stew" too. A no-break space between the words is also taken.

### For the owner to decide
Each of these follows NOTES.md or README.md, but could hurt someone. I saw each happen.
- **A late driver can move their supper to tomorrow by accident.** At 10:30, Ann revises
  10:00–10:10 by typing 10:20 and then 10:50. That's saved as 10:20–10:50 tomorrow, and "Suits your
  window." The dialog says "tomorrow", but doesn't warn of it.
- **So can an early one who types the latest first.** At 9:00, she revises the same window by typing
  a latest of 9:55 and then an earliest of 9:45. That's 9:45 today to 9:40 tomorrow, with her stew
  ready at 6:40 tomorrow. She's warned that it can't cover her window.
- **A driver who is very late isn't told that their order was canceled.** The cook cancels Ann's
  10:00 stew at 10:30. She opens the app at 11:31, and lands on the order screen with no word of it.
  It's only under "Recent orders", on My orders.
- **A driver at the counter can wait beside an empty stove.** With a limit of 1, Bo checks in at 9:22
  behind a stew, which is canceled at 9:25. His fries still say "Start at 10:00 AM", and aren't
  counted as due. The cook has to notice, and press "Start early".
- **Disabling an admin leaves their invitations working.** One invites another address as an admin,
  and is then disabled. The link still works, and gives that address an admin's powers. So when an
  admin leaves, look under People for invitations to withdraw.
