// What a player has done in one shift. It's all that's saved, since the rest follows from it.
import json { Json }
import ./finishing { is_finished, is_legal_with_parcels }
import ./label { Label }
import ./parcels { choose_parcels }
import ./puzzle { Delay, Puzzle, max_trips }
import ./round { is_least_round_time }
import ./route { is_legal, is_round_trip, is_trip_to }
import ./shift { Shift, write_up }
import ./town { Town, depot }
import ./verdict {
  Minutes, Outcome, Promise, are_true_drops, is_fair, is_stamped_fairly, judge, judge_round,
  time_drops,
}

pub data Mark { street: Int, delay: Delay }
pub Mark is Json

// A round trip whose rider is out, as state/dispatch.stet tells. Two along one route from one
// moment can stand for each other.
pub data Ride { route: List<Int>, left_at: Moment }
pub Ride is Json

pub type Progress {
  // The trips whose riders are back, in the order that they came. Only these have totals to show.
  pub readonly routes: List<List<Int>> = [],
  // Only these can be called back.
  pub readonly out: List<Ride> = [],
  pub readonly marks: List<Mark> = [],
  pub readonly had_hint: Bool = false,
  // Each street's label when the full round was taken. It's none unless that has been.
  pub readonly handed_in: List<Int>? = none,
  pub readonly outcome: Outcome? = none,
  // Only a save from before the hints set par lacks this, and so gets its default.
  keeps_old_par: Bool = true,
}
  // A trip whose total may have been shown counts for good, and keeps its number.
  claim every method {
    old @routes.size <= @routes.size and @routes[..old @routes.size] == old @routes
  }
  // No one is left to call back once the labels are handed in.
  claim @out.is_empty() or (@handed_in is none and @outcome is none)
  // Once the round is taken, no move changes what it's judged by, even one that's added later.
  claim every method {
    if old @handed_in is not none {
      @handed_in == old @handed_in
        and @routes == old @routes
        and @marks == old @marks
        and @had_hint == old @had_hint
    }
  }

pub Progress is Json

pub fn Progress.new() -> Progress {
  claim not result.keeps_old_par

  Progress { keeps_old_par: false }
}

// This is for a shift that has just been read from a save. An old one keeps its par only if it had
// a trip sent, or was over.
pub fn Progress.settle_par(edit self) {
  claim @keeps_old_par == (old @keeps_old_par and (@routes.size > 0 or @outcome is not none))
  claim identical(self, Progress { ..old self, keeps_old_par: @keeps_old_par })

  if @routes.is_empty() and not @is_over() { @keeps_old_par = false }
}

// The par that this shift shows, and is judged against.
pub fn Progress.par(self, puzzle: Puzzle) -> Int {
  claim result == if @keeps_old_par { puzzle.old_par } else { puzzle.survey.size }

  // It always leaves enough trips to find the jams, and is never more than it used to be.
  claim puzzle.survey.size <= result <= puzzle.old_par

  if @keeps_old_par { puzzle.old_par } else { puzzle.par() }
}

pub fn Progress.is_over(self) -> Bool { @outcome is not none }

pub fn Progress.has_round(self) -> Bool { @handed_in is not none }

// The detective work ends when the labels are handed in, with the round or with a plain delivery.
pub fn Progress.is_detecting(self) -> Bool {
  claim result == (@outcome is none and @handed_in is none)

  not @is_over() and not @has_round()
}

pub fn Progress.is_under_way(self) -> Bool {
  not @is_over() and (@riders_sent() > 0 or not @marks.is_empty() or @had_hint or @has_round())
}

pub fn Progress.riders_sent(self) -> Int { @routes.size + @out.size }

pub fn Progress.can_send(self) -> Bool { @is_detecting() and @riders_sent() < max_trips }

// This is false only for a damaged save, whose times may be too large to work with.
pub fn Progress.has_possible_times(self) -> Bool {
  outcome = @outcome else return true
  times = outcome.drops.flat_map(drop => [drop.promised, drop.minutes])
    + [outcome.promise.minutes, outcome.verdict.minutes, outcome.verdict.best_minutes]
  times.all(minutes => Minutes.of(minutes) is not none)
}

pub fn Progress.penciled(self, street: Int) -> Delay? {
  @marks.first_where(mark => mark.street == street)?.delay
}

// The trips that count once every rider is back.
pub fn Progress.routes_sent(self) -> List<List<Int>> { @routes + @out.map(ride => ride.route) }

pub fn Progress.send(edit self, town: Town, ride: Ride) {
  spec is_sent = old @is_detecting()
    and old @routes.size + old @out.size < 24
    and is_legal(town, ride.route, depot)
  claim if is_sent { @out == old @out + [ride] } else { identical(self, old self) }
  claim identical(self, Progress { ..old self, out: @out })

  if @can_send() and is_round_trip(town, ride.route) { @out.push(ride) }
}

// Takes back a ride at no cost. Returns false if its rider isn't out.
pub fn Progress.call_back(edit self, ride: Ride) -> Bool {
  claim result == old @out.has(ride)
  claim if result { is_all_but(@out, old @out, ride) } else { identical(self, old self) }
  claim identical(self, Progress { ..old self, out: @out })

  @remove_ride(ride)
}

// Makes a ride the newest trip. Any tab may ask, since it does nothing unless the rider is out.
pub fn Progress.bring_in(edit self, ride: Ride) {
  claim if old @out.has(ride) {
    @routes == old @routes + [ride.route] and is_all_but(@out, old @out, ride)
  } else {
    identical(self, old self)
  }

  claim identical(self, Progress { ..old self, routes: @routes, out: @out })

  if @remove_ride(ride) { @routes.push(ride.route) }
}

// A rider stops being out whether they're called back or brought in. Returns false if they weren't.
fn Progress.remove_ride(edit self, ride: Ride) -> Bool {
  at = @out.find_last_where(other => other == ride) else return false
  @out = @out[..at] + @out[at + 1..]
  true
}

// Whether just that one ride has gone, and the others have kept their order.
spec fn is_all_but(rest: [Ride], rides: [Ride], gone: Ride) -> Bool {
  any at, ride in rides { ride == gone and rest == rides[..at] + rides[at + 1..] }
}

// Any rider who's sent can be called back, and the shift is then as if they had never gone.
pub proof fn calling_back_costs_nothing(before: Progress, town: Town, ride: Ride) {
  require before.can_send() and is_legal(town, ride.route, depot)
  claim identical(after_calling_back(before, town, ride), before)
}

fn after_calling_back(before: Progress, town: Town, ride: Ride) -> Progress {
  var progress = before
  progress.send(town, ride)
  _ = progress.call_back(ride)
  progress
}

// A delay of none rubs the mark out.
pub fn Progress.pencil(edit self, street: Int, delay: Delay?) {
  claim if old @is_detecting() { @penciled(street) == delay } else { identical(self, old self) }
  claim every other: Int { other == street or @penciled(other) == old @penciled(other) }
  claim identical(self, Progress { ..old self, marks: @marks })

  if not @is_detecting() { return }
  @marks.retain(mark => mark.street != street)
  if delay is some(minutes) { @marks.push(Mark { street, delay: minutes }) }
}

pub fn Progress.take_hint(edit self) {
  claim if old @is_detecting() { @had_hint } else { identical(self, old self) }
  claim identical(self, Progress { ..old self, had_hint: @had_hint })

  if @is_detecting() { @had_hint = true }
}

// Both endings begin here, by counting the riders who are still out, and returning the labels.
// `subtracts` is whether the player's notebook does.
fn Progress.hand_in(edit self, puzzle: Puzzle, subtracts: Bool) -> List<Int> {
  labels = @labels_to_hand_in(puzzle, subtracts)
  (@routes, @out) = (@routes_sent(), [])
  labels
}

// These have the ink from the trips of riders who are still out.
fn Progress.labels_to_hand_in(self, puzzle: Puzzle, subtracts: Bool) -> List<Int> {
  // Each label is the real delay where there's ink, and otherwise the pencil's, or else 0.
  claim result.size == puzzle.delays.size
  claim every street, inked in write_up(puzzle, @routes_sent(), subtracts).entries {
    result[street] == if inked is none { @penciled(street) else 0 } else { puzzle.delays[street] }
  }

  notebook = write_up(puzzle, @routes_sent(), subtracts)
  List.filled_by(puzzle.delays.size, street => {
    Label(notebook.delay(street), @penciled(street)).delay()
  })
}

// The plain ending. The jams are shown after a promise, so there's no second try.
pub fn Progress.promise_delivery(
  edit self,
  shift: Shift,
  subtracts: Bool,
  route: [Int],
  minutes: Int,
) {
  spec is_taken = old @is_detecting() and is_legal(shift.puzzle.town, route, shift.customer)
  claim if not is_taken { identical(self, old self) }
  claim if is_taken {
    @outcome is some(outcome)
      and outcome.promise.route == route
      and outcome.promise.minutes == minutes
      and outcome.promise.labels == old @labels_to_hand_in(shift.puzzle, subtracts)
      and outcome.drops.is_empty()
      and @routes == old @routes_sent()
      and is_fair(
        outcome.verdict,
        shift,
        outcome.promise,
        @routes.size,
        old @par(shift.puzzle),
        @had_hint,
      )
  }

  claim identical(self, Progress { ..old self, routes: @routes, out: @out, outcome: @outcome })

  if not @is_detecting() { return }
  if not is_trip_to(shift.puzzle.town, route, shift.customer) { return }
  promise = Promise { route, minutes, labels: @hand_in(shift.puzzle, subtracts) }
  verdict = judge(shift, promise, @routes.size, @par(shift.puzzle), @had_hint)
  @outcome = Outcome { promise, verdict }
}

// The harder ending hands in the labels first, and makes its promises in `promise_round`.
pub fn Progress.take_round(edit self, puzzle: Puzzle, subtracts: Bool) {
  claim if old @is_detecting() {
    @handed_in == old @labels_to_hand_in(puzzle, subtracts) and @routes == old @routes_sent()
  } else {
    identical(self, old self)
  }

  claim identical(self, Progress { ..old self, routes: @routes, out: [], handed_in: @handed_in })

  if not @is_detecting() { return }
  @handed_in = @hand_in(puzzle, subtracts)
}

// Two of the parcels give jams away, so there are none until the round is taken.
pub fn Progress.parcels(self, puzzle: Puzzle, day: Int) -> List<Int> {
  require day >= 1
  claim if @handed_in is none {
    result.is_empty()
  } else {
    result == choose_parcels(puzzle.town, puzzle.delays, day)
  }

  if @has_round() { choose_parcels(puzzle.town, puzzle.delays, day) } else { [] }
}

// `promised` has a time for each parcel, in the order that they're listed, and `minutes` is the
// customer's.
pub fn Progress.promise_round(
  edit self,
  shift: Shift,
  day: Int,
  route: [Int],
  promised: [Int],
  minutes: Int,
) {
  require day >= 1

  spec town = shift.puzzle.town
  spec delays = shift.puzzle.delays
  spec streets = old @parcels(shift.puzzle, day)
  spec is_taken = old @handed_in is not none
    and old @outcome is none
    and promised.size == 3
    and is_legal_with_parcels(town, route, streets, shift.customer)
  claim if not is_taken { identical(self, old self) }
  claim if is_taken {
    @outcome is some(outcome)
      and outcome.promise.route == route
      and outcome.promise.minutes == minutes
      and @handed_in == outcome.promise.labels
      and are_true_drops(outcome.drops, shift, route, streets, promised)
      and is_least_round_time(town, delays, streets, shift.customer, outcome.verdict.best_minutes)
      and is_stamped_fairly(
        outcome.verdict,
        shift,
        outcome.promise,
        @routes.size,
        old @par(shift.puzzle),
        @had_hint,
      )
  }

  claim identical(self, Progress { ..old self, outcome: @outcome })

  // A plain delivery can go around the jams, but a round can't.
  spec jams = route.filter(street => (delays.get(street) else 0) > 0)
  claim if is_taken {
    any one in jams {
      any other in jams { one != other }
    }
  }

  labels = @handed_in else return
  parcels = @parcels(shift.puzzle, day)
  if @is_over() or promised.size != parcels.size { return }
  if not is_finished(shift.puzzle.town, route, parcels, shift.customer) { return }
  promise = Promise { route, minutes, labels }
  verdict = judge_round(shift, parcels, promise, @routes.size, @par(shift.puzzle), @had_hint)
  @outcome = Outcome { promise, verdict, drops: time_drops(shift, route, parcels, promised) }
}
