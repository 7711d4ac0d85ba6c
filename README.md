# Only the Total Time

A detective game for a dispatcher with a map and a stopwatch. A few streets are jammed, and your riders never say which. Send them on round trips, subtract one total from another, label the jams, and then promise a customer the exact minute that their parcel will arrive.

It's a web page written in Stet, whose pages are experimental. It has only been tried in Chromium. Running and testing it need Node 22.15 or later.

    stet run --watch    # serves the page, and prints its address
    stet test           # runs the tests, many of them in Chromium
    stet prove          # proves the claims
    stet release        # writes the site to site/dist

## How to play

1. **Draw a round trip** by clicking corners, dragging across them or typing their letters, and send the rider.
2. **Read the total.** Each late trip becomes an equation. Pick two trips to subtract one from the other.
3. **Label the jams.** The notebook inks what's certain, and shows its working. Click a street's sign to pencil in the rest. To do all the arithmetic yourself, turn off the notebook's subtraction.
4. **Make the delivery.** Draw a way to the customer, and promise the minute. That ends the shift.

There are four stamps to earn: for a kept promise, every jam, the quickest way, and par. Par is how many trips the *old hand* needed. That's a built-in player who sees only the totals and the number of jams, and who also gives the hints.

Each of the five districts has new jams on each numbered day, and a link to a day gives a friend the same ones. Progress is kept in the browser.

## The rules that it keeps

The brief leaves "legal" open. Here a round trip starts and ends at the depot, never turns straight back, obeys one-way streets and has at most 16 streets. A jam adds 1 to 9 minutes in either direction, and a shift has 24 riders.

### Proved

The proofs are about site/src/rules, and cover calls that return.

- **A trip's time is exactly the sum of its streets' whole minutes,** jams and repeats included. So is the delivery's. (`total_minutes`, `write_up`, `judge`)
- **Jams lie only where legal round trips can tell their delays apart.** Any other delays that gave the same total on every legal round trip would have the same minutes on each jammed street. This is checked on every deal: the old hand solves it, and it's dealt again if they can't. What's proved is that the check is enough, and that no puzzle can skip it. (`Puzzle`, `jams_can_be_told_apart`)
- **The notebook fills in a street only when the recorded totals force its value.** Every set of whole, non-negative delays that explains the totals agrees with each entry. So an entry is never wrong about the real jams. (`Notebook`, `write_up`)
- **A route that's accepted** starts at the depot, has no gaps, never turns straight back and obeys the one-way streets. (`corners_of`)
- **The first two stamps are fair.** One is given exactly when the promised minutes are the real ones, and the other exactly when every label is right. (`judge`)
- **No move changes a shift that's over.** (`Progress`)

### Only tested

- That good routes are accepted, and that a trip has to end in the right place within 16 streets.
- That dealing finishes, with the right number of jams, and that they can be inked in par.
- That the notebook inks anything at all. It tries single trips, differences of two, and elimination over all of them. It can miss a value that's forced, and doesn't use the number of jams or their limit of 9 minutes, which is how a player gets ahead of it.
- The quickest way, against a separate plain search, and the other two stamps.
- All that the page shows and does: the drawing, the figures, the labels that are handed in, hints, saving, two tabs, keys and touch.

## The code

| In site/src | What it has |
|-|-|
| rules/ | Routes, equations, the notebook, the old hand, dealing and judging, with no vars or views |
| atlas/ | The five districts, and their geometry and scenery |
| state/ | The shift that's being played, the route that's being drawn, and what's saved |
| map/, panels/ | The views, each with its own style sheet |

A save or a link names only a district and a day. So a change to the maps, the dealing, the deduction or the old hand can give it different jams. state/saved.tests pins each district's first day, to catch that. The jams are dealt in the browser, so they're no secret from someone who digs.

The page uses Stet's look, data table, tabs, dialogs, popovers, tooltips, toasts, shortcuts and icons. It leaves out extra/zoomable, since a drag on the map draws a route, and on a phone the map turns upright to fit. It leaves out extra/undo, since Undo only drops a route's last street. The trips aren't a data table, since each is one button with several lines of text.
