# Only the Total Time

A detective game for a dispatcher with a map and a stopwatch. A few streets are jammed, and your riders never say which. Send them on round trips, subtract one total from another, label the jams, and then promise a customer the exact minute that their parcel will arrive.

It's a web page written in Stet, whose pages are experimental. It has only been tried in Chromium, and never with a screen reader. Running and testing it need Node 22.15 or later.

    stet run --watch    # serves the page, and prints its address
    stet test           # runs the tests, many of them in Chromium. --scripts adds those in test/
    stet prove          # proves the claims
    stet release        # writes the site to site/dist

## How to play

1. **Draw a round trip** by clicking corners, dragging across them or typing their letters, and send the rider. If you see a slip while they're out, press "Call back" or Escape, and mend it.
2. **Read the total.** Each late trip becomes an equation. Pick two trips to subtract one from the other.
3. **Label the jams.** The notebook inks what's certain, and shows its working. Click a street's sign to pencil in the rest. To do all the arithmetic yourself, turn off the notebook's subtraction.
4. **Make the delivery.** Draw a way to the customer, and promise the minute. That ends the shift.
5. **Or take the full round,** which is the harder ending. You hand in your labels, and only then learn of three streets that each have a parcel to drop. Two of them are jammed. Draw one way that rides all three and ends at the customer, and promise all four times.

There are five stamps to earn: for a kept promise to the customer, every jam, the quickest way, par, and a full round with all four times right. A plain delivery can earn the first four. Par is how many trips the *old hand* needed. That's a built-in player who sees only the totals and the number of jams, and who also gives the hints.

Each of the five districts has its jams dealt afresh on each numbered day, and a link to a day gives a friend the same ones. Progress is kept in the browser, along with any route that's half drawn and the minutes that are typed. Tabs that are on one shift share its trips and the route that's being drawn.

## The rules that it keeps

The brief leaves "legal" open. Here a round trip starts and ends at the depot, never turns straight back, obeys one-way streets and has at most 16 streets. A jam adds 1 to 9 minutes in either direction, and a shift has 24 riders.

- **A corner is reached by the fewest streets, and is refused as too far only if no way that short could be finished within 16.** That goes for a round trip, a plain delivery and the full round.
- **Par is how many trips ink every jam from a fresh shift, by sending each hint in turn.** Where that's more than the day's *old par*, the old par stays. That's how many trips the old hand took in trying the deal, some of which may tell nothing.
- **A shift that had a trip sent, or was finished, before the hints set par keeps its old par** and its stamps. A shift has just one par, which is shown, copied with the result, and decides the stamp.
- **A subtraction's answer is in view as soon as the second trip is picked.** It stays at the foot of the window while the trips scroll behind it.
- **With text of up to 24 pixels, the map can be played in any window of 960 × 560 or more.** Where large text leaves too little room beside the map, the desk goes under it, and the page scrolls.
- **With forced colors, a picked trip is filled with the theme's highlight,** and all of its text is in the color that goes with that.
- **A reload keeps a tab on its shift,** finished or not. The home page opens the shift with the latest move, and then puts that shift's link in the address bar.
- **"Where to next?" offers every day that's begun and not finished,** under its district, lowest first, with its number of trips sent. A day is begun while it has a trip, a pencil mark, a hint taken or its round taken, so a half-drawn route or a mark that's rubbed out doesn't count. Each district's first unfinished day is offered whether or not it's begun, and only once.
- **A day may repeat an earlier day's jams by chance.** Little Wicket's day 17 has those of its day 3.
- **The notebook needn't ink everything that's forced,** since that's what the pencil is for. From 2 × one street + 3 × another = 3, it inks neither.
- **After either ending, a player who missed the quickest way is shown one,** corner by corner and on the map. That goes for old results too.
- **A mistyped time, such as 5:29 or 305, is wiped when the way changes,** in a plain delivery and in the full round.
- **A round's result shows and copies five stamps, and a plain delivery's four.** The copy names no street. A district's best is out of five.

### Calling a rider back

- **While a rider is out on a round trip, "Call back" or Escape calls them back,** with no question and no limit. An Escape that closes a dialog or a pencil pad does only that, even if it's held. Tooltips wait until the ride is over, since one would take the Escape. A delivery or a full round can't be called back.
- **It costs nothing.** There's no total, and the trip isn't listed or counted toward par, the 24 riders or the day being begun. Pencil marks stay. As with a mark that's rubbed out, the home page then opens that shift.
- **The route is on the map again,** in place of any round trip that was drawn meanwhile, and the bar says "Called back." until it's changed. If Delivery is open, the desk turns to Trips to show it, and the delivery keeps its own way and minutes.
- **A round trip's ride lasts at least three seconds.** With reduced motion the total comes at once, so there's no one to call back.
- **"Call back" has a place of its own in the bar,** so a double click on "Send rider" only sends, and one on "Call back" only calls back.
- **While a rider can be called back, no tab shows their total,** or ink or anything else that comes from it. Once any tab has shown it, the trip counts for good. Another tab doesn't prevent calling back, even if it's opened in mid-ride. A private window is beyond this rule, as another browser is, since it has a save of its own. So is a tab that can't save, which says so.
- **Only the tab that shows the rider can call them back.** If it's closed or reloaded, or visits another shift, the trip counts at once. If it's hidden, frozen or killed, any tab on that shift shows the trip six seconds after it was sent.
- **Another tab's taking the round or making the delivery counts the trip,** and the labels that it hands in have that trip's ink.
- **Trips are numbered as their riders come back,** so one that's listed keeps its number when two tabs have riders out.

### The full round

- **Taking the round hands in the labels as they stand,** ink and pencil. The player confirms first, and can't while a rider is out in that tab. From then on, no tab can send a trip, take a hint, change a pencil mark or make the plain delivery, and the shift opens on the round.
- **The trips and the notebook can still be read,** and the map goes on drawing the round meanwhile. Turning subtraction on or off still changes the ink that's shown, but not the labels that were handed in, or the count of "Jams labeled".
- **The parcels aren't shown until the round is taken.** Two are on the day's worst jams, with ties going to the alphabetically first name. The third is on a clear street: alphabetically the first on day 1, the second on day 2, and so on, wrapping around. They're listed alphabetically, and marked alike.
- **A round starts empty, and has a delivery's rules.** It rides all three streets, in any order and any allowed direction. A parcel arrives at the end of the first ride along its street, and the customer is served at the way's end.
- **A corner is too far if the parcels couldn't all be dropped after it,** even if the customer is near. "Head to the customer" works once all three streets are on the way.
- **The time boxes are in the order that the way reaches their parcels.** Any that it hasn't reached follow alphabetically, and the customer's is last. A time that's typed stays with its own parcel as the boxes move.
- **The four times are promised together, and end the shift.** Each is 1 to 300 minutes. "On the dot" goes by the customer's, "Quickest way" by the legal rounds, and "Every jam" and "Made par" by the labels that were handed in.

### Proved

These are proved of the game's rules, which are in site/src/rules, and the last two of its saves, in site/src/state. The page around them is only tested: how clicks become a route, which labels and minutes it passes on, and how it shows the answers. No proof says that the code can't hang or stop with an error. The names in brackets are where the claims are.

#### Jams and par

- **A day has just the number of jams that was asked for,** each of 1 to 9 minutes, and some way leads to its customer. (`deal`)
- **Jams lie only where legal round trips can tell their delays apart.** Any delays that give the real total on every legal round trip are right about each jammed street. This is checked on every deal: the old hand has to ink every jam, or the day is dealt again. What's proved is that the check is enough, and can't be skipped. (`Puzzle`, `jams_can_be_told_apart`)
- **Par is enough trips to force every jam's delay,** if they're the right ones. That rests on the same check. Par is never more than the day's old par, or than 24. (`Puzzle`, `Progress.par`)
- **A shift from an old save keeps the old par exactly when it had a trip or was over.** A fresh shift has the new par, and no move changes which it has. Telling an old save from a new one is only tested. (`Progress.settle_par`, `Progress`)

#### Trips and the notebook

- **A trip's time is exactly the sum of its streets' whole minutes,** jams and repeats included. So is a delivery's. (`total_minutes`, `write_up`, `judge`)
- **Every legal round trip can be sent, and no other,** until the round is taken, the shift is over or 24 riders have been sent. (`is_legal`, `is_round_trip`, `Progress.send`)
- **Sending a rider and calling them back leaves the shift exactly as it was.** If other moves came between, just that rider goes, and the trips, the other riders, the pencil marks, the hint and the par stay. Calling back is refused exactly when that rider isn't out. (`calling_back_costs_nothing`, `Progress.call_back`)
- **A rider who's brought in becomes one trip, and is no longer out.** No move takes back a trip or changes its number, even a move that's added to the game later. Either ending counts every rider who's out, and leaves none. When a rider is brought in, and that the page shows nothing of them until then, are only tested. (`Progress.bring_in`, `Progress`, `Progress.take_round`, `Progress.promise`)
- **The notebook inks a street only when the recorded totals force its delay,** given that delays are whole minutes and never negative. So ink is never wrong, and inking more never changes it. (`Notebook`, `write_up`)
- **The sum of trips that's kept with an inked street is enough to force it,** along with the streets that were inked before it. Putting that sum into words, under "Forced by", is only tested. (`Notebook`, `is_shown_by_working`)
- **A pencil mark never passes for ink, or hides it.** Where there's no ink, the street's label is the penciled delay. (`Label`)
- **A hint is a legal round trip,** with a street that the old hand hasn't inked. (`repertoire`, `suggest`)
- **A move changes only its own part of a shift.** None takes back a hint or a trip, and none changes a shift that's over. (`Progress`)

#### The plain delivery

- **A promise is taken exactly when its way to the customer is legal,** the round isn't taken, and the shift isn't over. The way has a round trip's rules, apart from where it ends. (`Progress.promise`)
- **Each stamp is given exactly when it's earned.** "On the dot" needs the real minutes, and "Every jam" needs every label right. "Quickest way" needs a way that no other beats, and the quickest time in the result is the real one. "Made par" needs every label right, no hint, and no more trips than that shift's par. (`is_fair`, `Progress.promise`, `cheapest`)

#### The round

- **Taking the round hands in each street's ink, or else its pencil mark, or else 0.** After that, no move can change those labels, the trips, the pencil marks or whether a hint was taken, even a move that's added to the game later. There are no parcels until then. (`Progress.labels_to_hand_in`, `Progress.take_round`, `Progress`, `Progress.parcels`)
- **There are three parcels: two on the worst jams, and one on a clear street.** So every legal round rides at least two jams. How ties are broken, which clear street it is, and the order of the list are only tested. (`choose_parcels`, `Progress.promise_round`)
- **The game knows exactly whether a half-drawn round can still be finished,** and a round trip or a plain delivery too. Using that to choose a way to a corner, or to refuse the corner, is only tested. (`can_finish_round`)
- **The time boxes are in the order that the way first rides their streets,** with one for each parcel. Those that it hasn't reached follow as they're listed, and the customer's is last. That a typed time moves with its box is only tested. (`order_stops`)
- **The four promises are taken exactly when the way is a legal round,** the round is taken, and the shift isn't over. (`is_legal_round`, `Progress.promise_round`)
- **Each real time is exactly the sum of the streets ridden so far,** jams and repeats included. A parcel arrives at the end of the first ride along its street, and the customer is served at the way's end. The result has the parcels in order of arrival, each with its own promise. (`are_true_drops`, `Progress.promise_round`)
- **Each stamp is given exactly when it's earned,** going by the labels that were handed in. The quickest time is that of the best legal round, and "Full round" needs all four times right. (`is_stamped_fairly`, `is_least_round_time`, `Progress.promise_round`, `Outcome.stamps`)

#### Saves

- **No two shifts share a place in the save, or the seed that they're dealt from.** Two seeds can still deal the same jams. (`postings_are_kept_apart`)
- **A district's list of begun days has every saved day that's begun and not finished, and no other,** once each and lowest first. (`Career.days_under_way`)

### Only tested

- That dealing finishes, that the customer is across town, and that the jams can be inked in par.
- That every day has a legal round. The test tries any three streets in each district, with every corner that can be its customer's, so it covers all 99,999 days. A change to a map has to keep it passing, since in Gridlock Heights some parcels would have no round to corner A or F.
- That parcels hide no sign or corner. Their places are worked out for any three streets at the sizes of a phone that's 320 pixels wide, and measured in Chromium on one day of each district.
- That par is the trips that the hints take, unless the old par is lower. It's compared with a plain player on generated days.
- That the par that's shown and copied is the one that decides the stamp, in old saves too.
- That a day keeps its jams, its customer and its old par, and that a link opens them. Days 1 to 120 and 99,999 of each district are pinned, and its first 16 days all differ.
- That the notebook inks every street that adding and subtracting can single out. It tries single trips, differences of two, and elimination over all of them. It can miss a value that's forced, and doesn't use the number of jams or their limit of 9 minutes, which is how a player gets ahead of it.
- That the words under "Forced by" give the delay. A test reads them back and does the sum, in generated games.
- That a hint's total can't be had by adding and subtracting earlier trips and the ink, and that the hints go on until every jam is inked. They're the same whether or not the player's notebook subtracts, and asking for one is recorded.
- That a plain delivery's quickest way is found, and has at most 16 streets. Its time is also compared with a separate plain search.
- That a rider's total stays hidden in every tab until they're back, that the ride lasts three seconds or more, and that one who isn't called back counts once. Three tabs send, call back, reload, close and leave at random. Double clicks and double taps are tried at nine sizes of window.
- That any legal round trip can be drawn by picking its corners.
- That a corner is refused only if none of the most direct ways to it could be finished. For round trips and plain deliveries, every corner is tried after every size and ending of route, in each district. For the full round, it's the next corners along random ways.
- That no two streets on a map join the same corners. The proofs take "turning straight back" to mean riding one street twice running.
- That the map can be played with large text. A page test can't set the browser's font size, so test/large_text.mjs sets it in Chromium, from 9 to 24 pixels. It checks every sign, corner and street, in Port Snarl at 56 sizes of window and in the other districts at five.
- That trips can be read with forced colors. A page test can't set those either, so test/high_contrast.mjs emulates both themes in Chromium, and measures the contrast of what's painted. It hasn't been tried on Windows itself.
- All that the page shows and does: the drawing, the figures, the labels that a plain delivery hands in, the question before the round, the quickest way that's shown, saving, reloading, two tabs, keys and touch.
- That a damaged shift or setting in a save is left out, and the rest is kept. One unreadable pencil mark costs its whole shift, and a save that's cut short costs every shift. The player isn't told. What can be read is taken on trust, so a save that's edited by hand can have any stamps, and a saved route that doesn't fit the map isn't shown but has used up a rider.

## The code

| In site/src | What it has |
|-|-|
| rules/ | Routes, steering, equations, the notebook, the old hand, dealing, the round and judging, with no vars or views. The lemmas about the quickest way and the quickest round are in its proofs/ |
| atlas/ | The five districts, and their geometry and scenery |
| state/ | The shift that's being played, the route that's being drawn, and what's saved |
| map/, panels/ | The views, each with its own style sheet |

A save or a link names only a district and a day. So a change to the maps, the dealing, the deduction or the old hand can give it different jams. state/saved.tests pins 121 days of each district, to catch that. Par isn't saved either, so a change to the hints would change it for shifts that are under way. The jams are dealt in the browser, so they're no secret from someone who digs.

A saved shift is known to be old by its lack of `keeps_old_par`. A tab that's still running the page from before the hints set par drops that field when it saves. No move or stamp is lost, but each shift that has a trip or is finished by then gets its old par.

A tab that's still running the page from before the full round knows nothing of it, and drops its fields when it saves, as a rollback would. A round that's under way is then no longer taken, and a finished one reads as a plain delivery, without its parcels or its fifth stamp. No shift is lost.

A rider who's out is saved apart from the trips, under `out`. A tab that's still running the page from before that doesn't show their total, and drops them if it saves in mid-ride, as if they'd been called back. A browser has no lock on the save, so if two tabs write within a few milliseconds, one's change can be lost.

The page uses Stet's look, data table, tabs, dialogs, popovers, tooltips, toasts, shortcuts, list keys and icons. It leaves out extra/zoomable, since a drag on the map draws a route, and on a phone the map turns upright to fit. It leaves out extra/undo, since Undo only drops a route's last street. The trips aren't a data table, since each is one button with several lines of text, and nor are the itineraries, which read as bills. The begun days aren't a menu, a combobox or a tree view, since 50 of them fit about one phone screen as a grid of links, with nothing to open first. Each district's grid is one stop for Tab, and the arrows, Home and End move within it.
