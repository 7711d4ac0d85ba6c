# Only the Total Time

This is a detective game for people who like arithmetic. You're a dispatcher with a map and a stopwatch. A few streets are jammed, and your riders never say which. You send them on round trips, subtract one total from another to find the jams, and then promise a customer the exact minute that their parcel will arrive.

## Starting the game

The game is a web page written in Stet, and it needs Node 22.15 or later. Run this command in the project's folder, and open the address that it prints.

    stet run --watch

## Playing a shift

One game is called a *shift*, and it's played on one numbered day in one of five districts. Each day has its jams *dealt* afresh. You draw a route by clicking corners, dragging across them or typing their letters. Each street's sign shows its usual minutes. Your notebook *inks* a street's delay once it's certain, and you can click any other sign to *pencil* in a guess. A street's ink or pencil mark is its *label*.

A first visit opens day 1 in Little Wicket, which has two jams. Here is a whole shift.

1. Click A, D, E, B and the yellow depot, and press "Send rider". The trip takes 20 minutes, which is 6 late. Nothing is inked, since any of its streets could be to blame.
2. Send Depot › A › D › G › F › E › D › A › B › Depot. It takes 28 minutes, which is on time. That clears all but one street of the first trip, so the bar under the map says "Inked: The Green +6, 8 clear streets."
3. Send Depot › A › D › E › F › C › Depot. It takes 23 minutes, which is 5 late, and inks nothing.
4. Send Depot › B › C › Depot. It takes 6 minutes, and the bar says "Inked: Orchard Way +5, 2 clear streets."
5. Open Delivery, and click A, D and G. Those streets are clear, and take 3 + 4 + 5 minutes. Type 12, and press "Promise 5:12 pm".
6. Press "Copy result". What it copies has the line "🟩🟩🟩🟩 in 4 trips (par 7)".

Each green square is a *stamp*. You earned them by keeping your promise, labeling every jam, taking the quickest way and making *par*. Par is the number of trips that the *old hand* needed. That's a built-in player who sees only the totals and the number of jams, and who also gives the hints.

Step 5 is the *plain delivery*. For a fifth stamp, you can end the shift with the *full round* instead, which drops three parcels on the way and needs four promises. "The round" always means that ending, and never a round trip.

Each late trip is listed as an equation, and you can pick two trips to subtract one from the other. To do all the arithmetic yourself, turn off the subtraction under Notebook.

## What is proved, and what is only tested

Stet proves the game's arithmetic and its judging, for every input. Totals are exact, ink is never wrong, only legal routes are taken, and each stamp is given exactly when it's earned. It also proves that calling a rider back costs nothing, that no move takes back a trip, and that one shift can't be saved over another. No proof says that the code can't hang or stop with an error.

The page around those rules is only tested, mostly in Chromium. That covers how clicks become a route, which minutes it passes on, what it shows and when, saving, reloading, several tabs, keys and touch. It's also only tested that dealing finishes, that every day has a legal round, and that the notebook and the hints find as much as they should.

In the rules below, a note such as (proved: `deal`) covers the sentences before it in that item, and names where the claims are. Everything else is only tested.

## The rules

### Routes

- A legal route starts at the depot, never turns straight back, obeys one-way streets and has at most 16 streets. A round trip ends at the depot, and either ending finishes at the customer. A route's time is exactly the sum of its streets' whole minutes, with jams and repeats. (proved: `is_trip_to`, `total_minutes`, `write_up`, `judge`) The proofs take turning back to mean riding one street twice running, and no two streets join the same corners.
- Every legal round trip can be sent, and no other, until the round is taken, the shift is over or 24 riders have been sent. (proved: `Progress.send`) Any of them can be drawn by picking its corners.
- The game knows exactly whether a half-drawn route of any kind can still be finished. (proved: `can_be_finished`) A corner is reached by the fewest streets. It's refused as too far only if no way that short could be finished, which for the round includes dropping its parcels.

### Days and par

- A day has just the number of jams that was asked for, each of 1 to 9 minutes, and some way leads to its customer. (proved: `deal`) A jam slows both directions, and the customer is across town.
- Jams lie only where legal round trips can tell their delays apart, and par is enough trips to do it. This is checked on every deal: the old hand has to ink every jam, or the day is dealt again. That check is enough, and can't be skipped. (proved: `Puzzle`, `jams_can_be_told_apart`)
- No two shifts share a seed, or a place in the save. (proved: `postings_are_kept_apart`) Days go up to 99,999, and a link to one gives a friend the same jams. A day may repeat another's jams by chance, as Little Wicket's day 17 repeats its day 3, but a district's first 16 days all differ.
- A day's *old par* is the number of trips that the old hand took in checking the deal, some of which may tell nothing. Par is never more than that, or than 24. (proved: `Puzzle`, `Progress.par`) Otherwise it's the number of hints that ink every jam from a fresh shift.
- A shift that was saved before the hints set par keeps its old par exactly when it had a trip or was over, and no move changes which par a shift has. (proved: `Progress.settle_par`, `Progress`) It keeps its stamps too. That one par is shown, is copied and decides the stamp.

### The notebook and hints

- The notebook inks a street only when the totals force its delay, given that delays are whole minutes and never negative. So ink is never wrong, and never changes. The sum of trips that's kept with it is enough to force it, along with earlier ink. (proved: `Notebook`, `write_up`, `is_shown_by_working`) "Forced by" puts that sum into words.
- The notebook inks every street that adding and subtracting trips can single out, but it needn't ink all that's forced. From 2 × one street + 3 × another = 3, it inks neither. Nor does it use the number of jams or their limit of 9 minutes, which is how you can get ahead of it.
- A pencil mark never passes for ink, or hides it. Where there's no ink, the mark is the label. (proved: `Label`)
- A hint is a legal round trip, with a street that the old hand hasn't inked. (proved: `repertoire`, `suggest`) Its total can't be had by adding and subtracting earlier trips and the ink. Hints go on until every jam is inked, and are the same whether or not your notebook subtracts. One that's taken counts even if it's never sent.
- A move changes only its own part of a shift. None takes back a hint, and none changes a shift that's over. (proved: `Progress`)

### Calling a rider back

- While a rider is out on a round trip, "Call back" or Escape calls them back, with no question and no limit. Neither ending can be called back. The ride lasts at least three seconds, except with reduced motion, where the total comes at once.
- Calling back removes just that rider, as if they had never been sent, and is refused exactly when they aren't out. (proved: `Progress.call_back`, `calling_back_costs_nothing`) So there's no total, and the trip doesn't count toward par, the 24 riders or the day being begun.
- Their route is on the map again, in place of any round trip that was drawn meanwhile, and the bar says "Called back." until it's changed. If Delivery is open, the side panel turns to Trips, and the delivery keeps its own way and minutes.
- An Escape that closes a dialog or a pencil pad does only that, even if it's held. Tooltips wait until the ride is over, since one would take the Escape. A double click on "Send rider" only sends, and one on "Call back" only calls back.
- While a rider can be called back, no tab shows their total, or ink or anything else that comes from it. Another tab doesn't prevent calling back, even if it's opened in mid-ride.
- Only the tab that shows the rider can call them back. If it's closed or reloaded, or visits another shift, the trip counts at once. If it's hidden, frozen or killed, any tab on that shift brings the rider in six seconds after they were sent.
- No round trip's ride is timed to last until another tab would bring its rider in. (proved: `round_trip_time`)
- A rider who's brought in becomes one trip, and trips are numbered as their riders come back. No move takes back a trip or changes its number, even a move that's added to the game later. (proved: `Progress.bring_in`, `Progress`)

### Ending a shift

- Making the plain delivery or taking the round counts any rider who's still out. It then hands in each street's ink, which includes the ink from those trips, or else its pencil mark, or else 0. (proved: `Progress.promise_delivery`, `Progress.take_round`, `Progress.labels_to_hand_in`) A tab can do neither while its own rider is out.
- A plain delivery is taken exactly when its way is legal, the round isn't taken and the shift isn't over. (proved: `Progress.promise_delivery`)
- Each stamp is given exactly when it's earned. "On the dot" needs the customer's real minutes, and "Every jam" needs every label that was handed in to be right. "Made par" needs that too, with no hint and no more trips than par. "Quickest way" needs a way that no other beats, or for the round no other legal round, and the result's quickest time is the real one. "Full round" needs all four times right. (proved: `is_fair`, `is_stamped_fairly`, `is_least_round_time`, `Outcome.stamps`)
- A promised time is 1 to 300 minutes. In either ending, a mistyped one such as 5:29 or 305 is wiped when you change the way in that tab.
- A player who missed the quickest way is shown one, corner by corner and on the map, in old results too. It has at most 16 streets.
- A round's result shows and copies five stamps, and a plain delivery's four. The copy names no street. A district's best is out of five.

### The full round

- Once the round is taken, no move can change the labels that were handed in, the trips, the pencil marks or whether a hint was taken, even a move that's added later. There are no parcels until then. (proved: `Progress`, `Progress.parcels`) You confirm first, and from then on the shift opens on the round in every tab.
- The trips and the notebook can still be read, and the map goes on drawing the round meanwhile. Turning subtraction on or off changes the ink that's shown, but not the count of "Jams labeled".
- Two parcels are on the day's worst jams, and one is on a clear street, so every legal round rides at least two jams. (proved: `choose_parcels`, `Progress.promise_round`) Ties go to the alphabetically first name. The clear street is alphabetically the first on day 1, the second on day 2, and so on, wrapping around. The three are listed alphabetically, and are marked alike without hiding a sign or a corner.
- The four promises are taken together, exactly when the round is taken, the shift isn't over, and a legal way rides all three streets in any order. A parcel arrives at the end of the first ride along its street, and the customer is served at the way's end. The result gives each real time beside its promise, in order of arrival. (proved: `Progress.promise_round`, `are_true_drops`) A round starts empty, and "Head to the customer" works once all three streets are on it.
- Each parcel has a time box, and they're in the order that the way reaches them. Any that it hasn't reached follow as they're listed, and the customer's is last. (proved: `order_stops`) A time that's typed stays with its own parcel as the boxes move.

### Saves and tabs

- Progress is kept in the browser, along with half-drawn routes and typed minutes. Tabs on one shift share its trips, the route that's being drawn and the round's times. The plain delivery's box takes another tab's minutes only when it's opened.
- A reload keeps a tab on its shift, finished or not. The home page opens the shift with the latest move, even if that was calling a rider back or rubbing out a mark, and puts its link in the address bar.
- A day is *begun* while it has a trip, a rider out, a pencil mark, a hint taken or its round taken, so a half-drawn route doesn't count. A district lists every day that's begun and not finished, and no other, once each and lowest first. (proved: `Career.days_under_way`) "Where to next?" offers those with their numbers of trips sent. It also offers each district's first unfinished day, begun or not, and only once.

### The screen

- A subtraction's answer is in view as soon as the second trip is picked, and stays at the foot of the window while the trips scroll behind it.
- On a phone, the map turns upright to fit. With text of up to 24 pixels, it can be played in any window of 960 × 560 or more. Where large text leaves too little room beside it, the side panel goes under it, and the page scrolls.
- With forced colors, a picked trip is filled with the theme's highlight, and all of its text is in the color that goes with that.
- Each district's grid of begun days is one stop for Tab, and the arrows, Home and End move within it.

## Limits

- Stet's pages are experimental. The game has only been tried in Chromium, and never with a screen reader. Forced colors were emulated, and not tried on Windows.
- A player who digs can cheat. The jams are dealt in the browser, and a save that's edited by hand can have any stamps. A private window, another browser or a tab that can't save gives totals that the real save doesn't count. A tab that can't save says so.
- A damaged shift or setting is left out of a save without a word, and the rest is kept. One unreadable pencil mark costs its whole shift, and a save that's cut short costs every shift. A saved route that doesn't fit the map isn't shown, but has used up a rider.
- A browser has no lock on the save, so if two tabs write within a few milliseconds, one's change can be lost.
- A tab that's still running an older release drops what it doesn't know when it saves, though no shift is lost. Depending on its age, a rider who's out goes as if called back, a round that's under way is no longer taken, a finished round becomes a plain delivery, and each shift that has a trip or is finished gets its old par.

## Working on the code

    stet test           # runs the tests, and --scripts adds those in test/
    stet prove          # proves the claims
    stet release        # writes the site to site/dist

| In site/src | What it has |
|-|-|
| rules/ | Routes, the notebook, the old hand, dealing and judging, with no vars or views. The lemmas about the quickest ways are in its proofs/ |
| atlas/ | The five districts, and their geometry and scenery |
| state/ | The shift in game.stet, a rider's life in dispatch.stet, the route that's being drawn in pen.stet, and what's saved |
| map/, panels/ | The views and their style sheets |
| *.tests | The page's tests, which share the steps in playing.tests, the questions in reading.tests and the saves in saves.tests |

The views use Stet's own parts wherever one fits. They leave out extra/zoomable because a drag draws a route, and extra/undo because Undo only drops a street. The trips, itineraries and begun days read better as buttons, bills and links than as data tables, menus or trees.

The scripts in test/ drive Chromium with large text and forced colors, which a page test can't set.

A save or a link names only a district and a day, so take care with these changes.

- A change to the maps, the dealing, the deduction or the old hand can give a day different jams. To catch that, state/saved.tests pins the jams, the customer and the old par of days 1 to 120 and 99,999 in each district.
- A change to the hints changes par for shifts that are under way, since par isn't saved. A save says only which par it keeps, and one that lacks `keeps_old_par` is taken to be old.
- A change to a map can leave a day with no legal round, as some parcels would in Gridlock Heights if the customer were at A or F. To catch that, rules/round.tests tries any three streets with every corner that can be the customer's, which covers every day.
