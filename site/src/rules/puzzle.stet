// A puzzle is a town with its secret jams. The only way to make one is to have the old hand solve
// it, so there's no puzzle that can't be solved.
import ./deduction { deduce }
import ./notebook { Notebook, Trip, explains }
import ./old_hand
import ./route { is_legal, is_round_trip, total_minutes, usual_minutes }
import ./town { Town, depot }

pub const max_delay = 9
pub const max_trips = 24

pub type Delay = Int where 0 <= it <= max_delay

pub spec fn are_delays(delays: [Int], town: Town) -> Bool {
  delays.size == town.streets.size and delays.all(delay => delay >= 0)
}

// Whether the trip is a legal round trip, and its total is the sum of its streets' minutes.
pub spec fn is_true_trip(trip: Trip, town: Town, delays: [Int]) -> Bool {
  delays.size == town.streets.size
    and trip.route.all(street => 0 <= street < delays.size)
    and is_legal(town, trip.route, depot)
    and trip.usual == trip.route.sum(street => town.streets[street].minutes)
    and trip.total == trip.usual + trip.route.sum(street => delays[street])
}

// `old_par` is how many trips the old hand took to find every jam as it was dealt, and some of
// those may tell nothing. `survey` has par's trips, which are those or the hints, whichever are
// fewer.
pub type Puzzle {
  pub readonly town: Town,
  pub readonly delays: List<Int>,
  pub readonly survey: List<Trip>,
  pub readonly old_par: Int,
}
  claim are_delays(@delays, @town)
  claim every trip in @survey { is_true_trip(trip, @town, @delays) }
  // Par is never more than it used to be, and never needs more riders than a shift has.
  claim @survey.size <= @old_par <= 24
  // Any delays that give the same totals on those round trips agree about every jam.
  claim every other: List<Int> {
    if other.size == @delays.size and explains(other, @survey) {
      every street, delay in @delays { delay == 0 or other[street] == delay }
    }
  }

// It's none if the old hand, choosing among `routes`, can't pin down every jam.
pub fn Puzzle.new(town: Town, delays: [Int], routes: [List<Int>]) -> Puzzle? {
  require delays.size == town.streets.size and delays.all(delay => delay >= 0)
  claim if result is some(puzzle) { puzzle.town == town and puzzle.delays == delays }

  dealt = try solve(town, delays, routes, :dealing)
  hinted = solve(town, delays, routes, :hints)
  survey = if hinted is some(trips) and trips.size < dealt.size { trips } else { dealt }
  Puzzle { town, delays, survey, old_par: dealt.size }
}

// The old hand's two ways of choosing a trip.
type Method = dealing | hints

// The trips that ink every jam from a fresh shift. It's none if a shift's riders aren't enough.
fn solve(town: Town, delays: [Int], routes: [List<Int>], method: Method) -> List<Trip>? {
  require delays.size == town.streets.size and delays.all(delay => delay >= 0)

  jam_count = delays.count(delay => delay > 0)
  var notebook = Notebook(delays.size)
  for _ in 0..max_trips {
    next = match method {
      :dealing => old_hand.choose(notebook, jam_count, routes)
      :hints => old_hand.suggest(notebook, jam_count, routes)
    }

    notebook.record(try time_trip(town, delays, next else break))
    deduce(edit notebook)
  }

  for street, delay in delays {
    if delay > 0 and notebook.entries[street] is none { return none }
  }

  notebook.trips
}

pub fn Puzzle.par(self) -> Int { @survey.size }

// It's none unless the route is a legal round trip.
pub fn time_trip(town: Town, delays: [Int], route: [Int]) -> Trip? {
  require delays.size == town.streets.size
  claim (result is not none) == is_round_trip(town, route)
  claim if result is some(trip) { trip.route == route and is_true_trip(trip, town, delays) }

  if not is_round_trip(town, route) { return none }
  Trip { route, usual: usual_minutes(town, route), total: total_minutes(town, delays, route) }
}

// This is the rule in the brief's terms, without the survey. If no legal round trip can tell some
// other delays from the real ones, then they have the same minutes on every jammed street.
pub proof fn jams_can_be_told_apart(puzzle: Puzzle, other: List<Int>) {
  require are_delays(other, puzzle.town)
  require every trip: Trip {
    if is_true_trip(trip, puzzle.town, puzzle.delays) { is_true_trip(trip, puzzle.town, other) }
  }

  claim every street, delay in puzzle.delays { delay == 0 or other[street] == delay }
}
