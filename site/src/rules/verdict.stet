// How a shift is judged, once the customer has been given a time.
import json { Json }
import ./finishing { is_finished }
import ./round { is_least_round_time, quickest_round }
import ./route { is_trip_to, total_minutes }
import ./shift { Shift, is_least_time, quickest }

// A delivery's time. The slowest would be 16 streets of 9 + 9 minutes, which is 288.
pub type Minutes = Int where 1 <= it <= 300, "Give whole minutes, from 1 to 300."

// `labels` has the delay that was handed in for each street.
pub data Promise { route: List<Int>, minutes: Int, labels: List<Int> }
pub Promise is Json

pub table Stamp | title: Str     | goal: Str {
  kept          | "On the dot"   | "Arrive at the very minute that you promised."
  jams          | "Every jam"    | "Label each jam with its delay, and nothing else."
  quickest      | "Quickest way" | "Take a route that no other beats today."
  par           | "Made par"     | "Label every jam within par, with no hints."
  round         | "Full round"   | "Be right about all four of the round's times."
}

pub Stamp is Json

pub data Verdict { minutes: Int, best_minutes: Int, stamps: List<Stamp> }
pub Verdict is Json

// One of a round's parcels, with the minutes that it was promised in, and those that it took.
pub data Drop { street: Int, promised: Int, minutes: Int }
pub Drop is Json

// The promise and the verdict are about the customer. A plain delivery has no drops.
pub data Outcome { promise: Promise, verdict: Verdict, drops: List<Drop> = [] }
pub Outcome is Json

pub fn Outcome.is_full_round(self) -> Bool { not @drops.is_empty() }

pub fn Outcome.possible_stamps(self) -> List<Stamp> {
  Stamp.all.filter(stamp => stamp != :round or @is_full_round())
}

// The fifth stamp follows from the times, and isn't saved. A tab that's still running the page from
// before the round couldn't read it, and would drop the whole shift.
pub fn Outcome.stamps(self) -> List<Stamp> {
  spec is_all_right = @drops.size > 0
    and @promise.minutes == @verdict.minutes
    and every drop in @drops { drop.promised == drop.minutes }
  claim every stamp: Stamp {
    result.has(stamp) == (@verdict.stamps.has(stamp) or (stamp == :round and is_all_right))
  }

  is_earned = @is_full_round()
    and @promise.minutes == @verdict.minutes
    and @drops.all(drop => drop.promised == drop.minutes)
  if is_earned { @verdict.stamps + [Stamp.round] } else { @verdict.stamps }
}

// Whether the verdict has the delivery's real minutes, and just the stamps that were earned.
pub spec fn is_fair(
  verdict: Verdict,
  shift: Shift,
  promise: Promise,
  trip_count: Int,
  par: Int,
  had_hint: Bool,
) -> Bool {
  is_least_time(shift.puzzle.town, shift.puzzle.delays, shift.customer, verdict.best_minutes)
    and is_stamped_fairly(verdict, shift, promise, trip_count, par, had_hint)
}

// The same for either ending, taking the quickest time as given.
pub spec fn is_stamped_fairly(
  verdict: Verdict,
  shift: Shift,
  promise: Promise,
  trip_count: Int,
  par: Int,
  had_hint: Bool,
) -> Bool {
  (town, delays) = (shift.puzzle.town, shift.puzzle.delays)
  is_within_par = trip_count <= par
  promise.route.all(id => 0 <= id < delays.size)
    and verdict.minutes == promise.route.sum(id => town.streets[id].minutes + delays[id])
    and verdict.stamps.has(:kept) == (promise.minutes == verdict.minutes)
    and verdict.stamps.has(:jams) == (promise.labels == delays)
    and verdict.stamps.has(:quickest) == (verdict.minutes == verdict.best_minutes)
    and verdict.stamps.has(:par) == (promise.labels == delays and is_within_par and not had_hint)
    and not verdict.stamps.has(:round)
}

pub fn judge(shift: Shift, promise: Promise, trip_count: Int, par: Int, had_hint: Bool) -> Verdict {
  require is_trip_to(shift.puzzle.town, promise.route, shift.customer)
  claim is_fair(result, shift, promise, trip_count, par, had_hint)

  best = quickest(shift.puzzle.town, shift.puzzle.delays, shift.customer)
  judge_against(best, shift, promise, trip_count <= par and not had_hint)
}

pub fn judge_round(
  shift: Shift,
  parcels: [Int],
  promise: Promise,
  trip_count: Int,
  par: Int,
  had_hint: Bool,
) -> Verdict {
  require is_finished(shift.puzzle.town, promise.route, parcels, shift.customer)
  claim is_stamped_fairly(result, shift, promise, trip_count, par, had_hint)
  claim is_least_round_time(
    shift.puzzle.town, shift.puzzle.delays, parcels, shift.customer, result.best_minutes,
  )

  best = quickest_round(shift.puzzle.town, shift.puzzle.delays, parcels, shift.customer)
  judge_against(best, shift, promise, trip_count <= par and not had_hint)
}

fn judge_against(best: [Int], shift: Shift, promise: Promise, can_make_par: Bool) -> Verdict {
  (town, delays) = (shift.puzzle.town, shift.puzzle.delays)
  minutes = total_minutes(town, delays, promise.route)
  best_minutes = total_minutes(town, delays, best)
  has_every_jam = promise.labels == delays
  var stamps = List<Stamp>()
  if promise.minutes == minutes { stamps.push(:kept) }
  if has_every_jam { stamps.push(:jams) }
  if minutes == best_minutes { stamps.push(:quickest) }
  if has_every_jam and can_make_par { stamps.push(:par) }
  Verdict { minutes, best_minutes, stamps }
}

// Whether the drop's minutes are those of the route, to the end of its first ride along that
// street.
pub spec fn is_true_drop(drop: Drop, shift: Shift, route: [Int]) -> Bool {
  (town, delays) = (shift.puzzle.town, shift.puzzle.delays)
  route.all(id => 0 <= id < delays.size) and any at, street in route {
    street == drop.street
      and not route[..at].has(street)
      and drop.minutes == route[..at + 1].sum(id => town.streets[id].minutes + delays[id])
  }
}

// Whether each parcel has a drop with its own promise and its real minutes, in order of arrival.
pub spec fn are_true_drops(
  drops: [Drop],
  shift: Shift,
  route: [Int],
  parcels: [Int],
  promised: [Int],
) -> Bool {
  drops.size == parcels.size
    and promised.size == parcels.size
    and drops.all(drop => is_true_drop(drop, shift, route))
    and (every i in 1..drops.size { drops[i - 1].minutes <= drops[i].minutes })
    and every i, street in parcels {
      any drop in drops { drop.street == street and drop.promised == promised[i] }
    }
}

// `promised` has a time for each of `parcels`.
pub fn time_drops(shift: Shift, route: [Int], parcels: [Int], promised: [Int]) -> List<Drop> {
  require route.all(id => 0 <= id < shift.puzzle.delays.size)
  require promised.size == parcels.size and parcels.all(street => route.has(street))
  claim are_true_drops(result, shift, route, parcels, promised)

  var drops = List<Drop>()
  for i, street in parcels {
    first_ride = route.find(street) else panic("a round rides every parcel's street")
    minutes = total_minutes(shift.puzzle.town, shift.puzzle.delays, route[..first_ride + 1])
    drops.push(Drop { street, promised: promised[i], minutes })
  }

  drops.sorted_by(drop => drop.minutes)
}
