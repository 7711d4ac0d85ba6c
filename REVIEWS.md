# Reviews

## 2027-01-08, at 47d337a

One small bug. I found no wrong total, ink or stamp, and no way to lose a move in ordinary play.

### Bug: a round trip's corner is refused as too far when it isn't

- **Input.** Open Gridlock Heights, day 1, with nothing saved. Click I, J, K, G, C, B and A, which makes 7 streets. Then click C.
- **The right answer.** The route goes on by E › F › G › C. Those 4 streets are the fewest to C, and the depot is 5 more, which makes 16. Clicking E, F, G, C and "Head home" draws that trip, and it can be sent.
- **What it did.** It drew nothing, and said "That's too far. A rider has to finish within 16 streets."
- **Also** in Twin Bridges, with C, B, F, H, J, D, C and then K. Going on by B › F › G › I › K gets home in 16.
- **How much it matters.** Nothing is lost, but a player is told that a legal trip can't be made. README.md rules this out in words only for the full round. In random clicking, it was 2 to 4% of refusals in four districts, and 15% in Little Wicket.

### For the owner to decide

These are gaps that README.md already names. I saw each one.

- **A damaged save loses work without a word.** With one unreadable pencil mark, that whole shift opened as new, trips and all, and the other shifts were kept. With the save cut short, every shift opened as new. Neither showed a notice, though a save that can't be written does. I had to damage the save by hand.
- **A saved route that doesn't fit the map uses up a rider unseen.** With 24 of them, the tally is "0 / par 7" and the bar says "All 24 riders have been out." It takes an edited save, or a change to a map.
- **Two tabs give free totals.** Send Depot › A › D › E › B › Depot on Little Wicket's day 1, read "20 min, 6 late" in a second tab, and press Escape in the first. Both go back to 0 trips, so "Made par" can be had with any number of trips.

### What I tried

- **The proved rules, in Chromium.** I played 60 whole shifts, 12 in each district, from day 2 to 99,999, with 0 to 24 random trips and both endings. A separate model agreed on every total, inked delay, parcel, order of time boxes, arrival, quickest time and stamp.
- **Dealing and hints, without the page.** That was days 1 to 20,000 of four districts, and 1 to 15,000 of Port Snarl. No deal took over 50 ms, and each had a legal round and a quickest way within 16 streets. The hints always went on until every jam was inked, after 0, 3, 8 or 14 random trips. From a fresh shift they took at most 23.
- **Calling back.** I used the mouse, keys and touch, a held Escape, the help, "Where to next?", the pencil pad, the notebook, a tooltip, a reload, a second tab and a phone turned in mid-ride. At every tenth width from 320 to 1,400 pixels, no other button came under a second press on "Send rider" or "Call back".
- **Other input.** That was odd minutes (305, 05, 12.5, 5:12, −4), odd links, a drag let go off the map, keys and Back while a question is open, a double tap on Hint, full storage, and 1,000 begun days.

I didn't try other browsers, or tabs left open on an older release, which the owner has accepted.

## 2027-01-08, a second review, at 2713b06

Two small bugs in how the page is drawn under a browser's accessibility settings, and one more case of the bug above. I found no wrong total, ink, par or stamp, and no lost move.

### Bug: with very large text in a small window, the map shrinks until it can't be played

- **Input.** Set Chromium's font size to 24 pixels, which is "Very large". Open Port Snarl, day 1, in a window of 1,024 × 600, and click Oar Row's sign.
- **The right answer.** The pencil pad opens, on a map that can be read. The game is played on that map.
- **What it did.** It drew a street of a route instead. The map is 175 × 119 pixels, and the page doesn't scroll. The streets, their names and their arrows are hidden under the corners and signs, and a click on the middle of 25 of the 29 signs misses the sign. At 960 × 560 and 1,097 × 560, the map is 116 × 79, and that goes for all 29, and for 11 of Little Wicket's 12.
- **How much it matters.** It takes both the setting and a small window. Every sign could be clicked at 1,280 × 600 and in larger windows, and with 20-pixel text at all nine sizes that I tried.

### Bug: in high contrast, a trip that's picked can't be read

- **Input.** Turn on forced colors, as Windows's contrast themes do. I used Chromium's emulation. On Little Wicket's day 1, send Depot › A › B › Depot and Depot › A › D › E › B › Depot. Click trip 2, and leave the pointer on it.
- **The right answer.** Its total and its equation stay readable, as they are before it's picked.
- **What it did.** They're black on dark navy in the dark theme, and white on cream in the light one. Once the pointer leaves they can be read, but in the dark theme the route is then gray on cyan, and "6 late" is salmon on cyan.

### Bug: the plain delivery also refuses a corner that isn't too far

- **Input.** On Little Wicket's day 1, open Delivery and click G, E, A, B, C and E, which makes 11 streets. Then click A.
- **The right answer.** The way goes on by B › A. No way to A has fewer streets, and the customer is 2 more, which makes 15. Clicking B, A and "Head to the customer" draws it, and its promise is taken.
- **What it did.** It drew nothing, and said "That's too far." In random picking, that was 4 of 570 refusals. The full round had none in 1,131.

### For the owner to decide

- **On a phone, a subtraction's answer can be off the screen.** On a desktop it stays in view, but on a phone it's under the oldest trip. At 390 × 664, with 8 trips in Port Snarl, picking the newest two showed no answer without scrolling. With 24 trips at 360 × 640, it was three screens further down.
- **A mistyped time in the round is wiped when the way changes.** Type 5:29 or 305 in a box and press Undo, and the box is empty. Times from 1 to 300 stay.

### What I tried

- **Every day, without the page.** On all 99,999 days of all five districts, dealing finished, there was a legal round, and the quickest way had at most 9 streets. The hints inked every jam within 23 trips, and par was the lesser of their count and the old par.
- **The notebook at its largest, in Chromium.** In 408 shifts of 16 to 24 long trips, exact elimination singled out no street that the notebook had missed, and each jam's working gave its delay. With 23 long trips and the processor slowed sixfold, sending and calling back each took under 0.3 seconds.
- **An upgrade.** I played 40 shifts on a build of 98a900a, from before the hints set par, and opened their saves in this one. The trips, labels, par and stamps were the same.
- **The map.** At the usual text size, no sign or corner was covered, in any district at 13 sizes of window. 70 round trips that were dragged by mouse or finger came out as drawn, and the pencil pad's buttons could all be reached on three small phones.
- **The browser.** That was blocked storage, and a tab that was frozen or brought back by Back after moves in another. It was also keys with the focus on the switch, the table, a tab, a sign or a dialog's text, and double clicks on the pencil pad and on "Promise".

I didn't try other browsers or a screen reader.
