# Reviews

## 2027-01-08, at 47d337a

One small bug. I found no wrong total, ink or stamp, and no way to lose a move in ordinary play.

### Bug: a round trip's corner is refused as too far when it isn't

- **Input.** Open Gridlock Heights, day 1, with nothing saved. Click I, J, K, G, C, B and A, which makes 7 streets. Then click C.
- **The right answer.** The route goes on by E › F › G › C. Those 4 streets are the fewest to C, and the depot is 5 more, which makes 16. Clicking E, F, G, C and "Head home" draws that trip, and it can be sent.
- **What it did.** It drew nothing, and said "That's too far. A rider has to finish within 16 streets."
- **Also** in Twin Bridges, with C, B, F, H, J, D, C and then K. Going on by B › F › G › I › K gets home in 16.
- **How much it matters.** Nothing is lost, but a player is told that a legal trip can't be made. README.md rules this out in words only for the full round. In random clicking, it was 2 to 4% of refusals in four districts, and 15% in Little Wicket.

### For the owner to decide

These are gaps that README.md already names. I saw each one.

- **A damaged save loses work without a word.** With one unreadable pencil mark, that whole shift opened as new, trips and all, and the other shifts were kept. With the save cut short, every shift opened as new. Neither showed a notice, though a save that can't be written does. I had to damage the save by hand.
- **A saved route that doesn't fit the map uses up a rider unseen.** With 24 of them, the tally is "0 / par 7" and the bar says "All 24 riders have been out." It takes an edited save, or a change to a map.
- **Two tabs give free totals.** Send Depot › A › D › E › B › Depot on Little Wicket's day 1, read "20 min, 6 late" in a second tab, and press Escape in the first. Both go back to 0 trips, so "Made par" can be had with any number of trips.

### What I tried

- **The proved rules, in Chromium.** I played 60 whole shifts, 12 in each district, from day 2 to 99,999, with 0 to 24 random trips and both endings. A separate model agreed on every total, inked delay, parcel, order of time boxes, arrival, quickest time and stamp.
- **Dealing and hints, without the page.** That was days 1 to 20,000 of four districts, and 1 to 15,000 of Port Snarl. No deal took over 50 ms, and each had a legal round and a quickest way within 16 streets. The hints always went on until every jam was inked, after 0, 3, 8 or 14 random trips. From a fresh shift they took at most 23.
- **Calling back.** I used the mouse, keys and touch, a held Escape, the help, "Where to next?", the pencil pad, the notebook, a tooltip, a reload, a second tab and a phone turned in mid-ride. At every tenth width from 320 to 1,400 pixels, no other button came under a second press on "Send rider" or "Call back".
- **Other input.** That was odd minutes (305, 05, 12.5, 5:12, −4), odd links, a drag let go off the map, keys and Back while a question is open, a double tap on Hint, full storage, and 1,000 begun days.

I didn't try other browsers, or tabs left open on an older release, which the owner has accepted.
