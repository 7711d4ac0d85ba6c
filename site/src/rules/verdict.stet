// How a shift is judged, once the customer has been given a time.
import json { Json }
import ./route { total_minutes }
import ./shift { Shift, quickest }

// `labels` has the delay that the player's map showed for each street when they promised.
pub data Promise { route: List<Int>, minutes: Int, labels: List<Int> }
pub Promise is Json

pub table Stamp | title: Str     | goal: Str {
  kept          | "On the dot"   | "Arrive at the very minute that you promised."
  jams          | "Every jam"    | "Label each jam with its delay, and nothing else."
  quickest      | "Quickest way" | "Take a route that no other beats today."
  par           | "Made par"     | "Label every jam within par, with no hints."
}

pub Stamp is Json

pub data Verdict { minutes: Int, best_minutes: Int, stamps: List<Stamp> }
pub Verdict is Json

pub fn judge(shift: Shift, promise: Promise, trip_count: Int, had_hint: Bool) -> Verdict {
  spec puzzle_streets = shift.puzzle.town.streets
  spec real_minutes = promise.route.sum(id => puzzle_streets[id].minutes + shift.puzzle.delays[id])
  claim result.minutes == real_minutes
  claim result.stamps.has(:kept) == (promise.minutes == real_minutes)
  claim result.stamps.has(:jams) == (promise.labels == shift.puzzle.delays)

  (town, delays) = (shift.puzzle.town, shift.puzzle.delays)
  minutes = total_minutes(town, delays, promise.route)
  best_minutes = total_minutes(town, delays, quickest(town, delays, shift.customer))
  has_every_jam = promise.labels == delays
  var stamps = List<Stamp>()
  if promise.minutes == minutes { stamps.push(:kept) }
  if has_every_jam { stamps.push(:jams) }
  if minutes == best_minutes { stamps.push(:quickest) }
  if has_every_jam and trip_count <= shift.puzzle.par() and not had_hint { stamps.push(:par) }
  Verdict { minutes, best_minutes, stamps }
}
