# Reviews

## 2027-01-08, after "Hand over a whole stop at once"
I found two small bugs. I found no lost data, panic or leak, and no stop that was handed over wrongly.

### What I tried
- **A whole stop:** a forged total, a short, doubled or empty list, twelve presses at once, a double
  click, a late request, no signal, a restart during the press, and a cook who was demoted meanwhile.
- **The built server:** a visitor and another driver on a cook's and a driver's calls, absurd
  windows, and kill -9. Four callers made 31,000 random changes at once while the stove's limit
  changed. Each was taken or refused, and none got a 500.
- **The page, in Chromium:** long and odd names and notes, a phone's width, times typed key by key,
  and double clicks. A board of 1,145 tickets opened in 1.6 s, and took a start in under 0.4 s.
- **In scenes:** odd prices and limits, reloading with a form half filled, other languages and
  zones, the night that the clocks go back, and inviting or joining with an address that's in use.

### Bugs
The times are on one day, with the sample menu.

1. **A driver's name can reverse the price on the cook's ticket.**
   - Input: join with the name "Eve" followed by U+202E, an invisible character that makes text run
     right to left. Order the chicken pot pie, and look at the cook's board in a browser.
   - Right answer: the ticket shows $12.00. Drivers pay at the counter, and for a stop of one that's
     the only price on the board, so a driver shouldn't be able to change how it reads.
   - What happened: the ticket reads `Eve00.21$ ·`. The saved price is right, and so is the text
     that a test reads back, so it only shows in a picture.
2. **A capital outside A to Z changes which dish is booked first, and can get an order refused.**
   - Input: limit the stove to 1. Add "Émincé", which cooks for 20 minutes, and "éclair", which cooks
     for 10. Both keep for 15. At 9:00, order both for 10:00–10:00.
   - Right answer: it's taken, with the éclair at 9:50 and the Émincé at 9:30. NOTES.md says that
     such dishes go "by name, whether or not that has capitals", and that's what "émincé" gets.
   - What happened: it's refused with "“éclair” doesn't fit on the stove for that window." Likewise,
     "Щи" is booked before "борщ", and "щи" after it.

### For the owner to decide
Each of these follows NOTES.md or README.md, but could hurt someone. I saw each happen. In the first
five, the stove's limit is 1.
- **Undoing a mistaken check-in can cost a driver their place.** Ann's stew is booked at 9:20 for
  10:00–10:10. At 9:00 the cook checks her in by mistake, and Bo orders a pie for 10:20–10:30. The
  cook undoes it at 9:10, with no question, and her stew now won't be ready until 11:00.
- **So can sending a window while the cook is a minute behind.** Bo's cheeseburger is booked at
  10:00, right after that stew. At 9:21 the stew hasn't been started, and Ann sends the same window
  again. It now won't be ready until 10:52. She's shown that first, and can leave it.
- **A driver who never comes blocks the stove until a cook cancels.** At 15:00, a stew for 10:00
  that was never started leaves no dish on offer for 15:30–15:40.
- **One stranger can book the stove for hours.** Anyone can join, and eight stews filled it from
  9:01 to 14:21. Nothing limits how many accounts they have.
- **A late start isn't passed on to the next driver.** The cook starts a 9:20 stew at 9:30, so it
  runs over Bo's fries at 10:00. The board warns of that, but Bo still reads "Suits your window."
- **A check-in from anywhere lets food be cooked hours early.** Ann checks in at 9:00 for fries at
  18:00, the cook starts them, and she undoes it. They're ready at 9:06.
- **Food can be called ready just after its best.** Fries that were good until 9:16:00 were still
  "ready" at 9:16:50, and were handed over with no question.
- **When the clocks go back, a window of an hour can read "1:30 AM – 1:30 AM".** Nothing says which
  1:30 is meant.
