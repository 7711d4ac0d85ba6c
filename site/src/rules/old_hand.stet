// The old hand is a dispatcher who chooses trips from the notebook alone, as a player has to. They
// set each shift's par, and give the hints.
import random
import ./deduction { open_trips }
import ./elimination
import ./equation { Equation }
import ./notebook { Notebook }
import ./route { is_legal, is_round_trip }
import ./town { Town, depot }
import ./wayfinding { cheapest }

// A trip should expect to meet about one jam. Aiming for half a jam took a sixth more trips.
const ideal_suspicion = 1.0

// A few hundred different round trips to choose from, with the shortest first.
pub fn repertoire(town: Town) -> List<List<Int>> {
  claim every route in result { is_legal(town, route, depot) }

  var rng = random.new(1), routes = Map<List<Int>, List<Int>>()
  for _ in 0..10 * town.streets.size {
    route = wander(town, edit rng) else continue
    if is_round_trip(town, route) { routes[route.sorted()] = route }
  }

  routes.values().sorted_by(route => route.size)
}

fn wander(town: Town, edit rng: random.Rng) -> List<Int>? {
  costs = town.streets.map(_ => rng.between(1, 5).pow(2))
  var route = List<Int>()
  for goal in [rng.below(town.corner_count), rng.below(town.corner_count), depot] {
    route = try cheapest(town, route, goal, costs)
  }

  route
}

// A hint. It's none once every jam is inked, or if no route would tell anything new.
pub fn suggest(notebook: Notebook, jam_count: Int, routes: [List<Int>]) -> List<Int>? {
  claim if result is some(route) {
    routes.has(route) and any street in route { notebook.entries[street] is none }
  }

  choose(notebook, jam_count, elimination.independent(notebook, open_trips(notebook), routes))
}

// The trip to send next when trying a deal, whose total may follow from earlier ones. Dealing rests
// on it, so a better choice here would give other jams to days that are saved or shared.
pub fn choose(notebook: Notebook, jam_count: Int, routes: [List<Int>]) -> List<Int>? {
  jams_left = jam_count - notebook.jams_found()
  if jams_left <= 0 { return none }
  clues = open_trips(notebook).map(trip => notebook.remainder(trip))
  suspicion = List.filled_by(
    notebook.entries.size,
    street => suspicion_of(street, notebook, clues, jams_left),
  )
  routes.filter(route => is_news(route, notebook, clues)).min_by(route => misfit(route, suspicion))
}

// A rough chance that the street hides a jam. Each clue has at least one among its streets.
fn suspicion_of(street: Int, notebook: Notebook, clues: [Equation], jams_left: Int) -> F64 {
  if notebook.delay(street) is not none { return 0.0 }
  crowds = clues.filter(clue => clue.counts[street] != 0).map(clue => clue.streets().size)
  if crowds.min() is some(crowd) { return 1.0 / F64(crowd) }
  F64(jams_left) / F64(notebook.entries.count(entry => entry is none))
}

// This is in coarse steps, so that a short route beats a long one that's only a little better.
fn misfit(route: [Int], suspicion: [F64]) -> Int {
  var total = 0.0
  for street in Set.of(route) { total += suspicion[street] }
  ((total - ideal_suspicion).abs() * 10.0).to_int_clamped(0, 1000)
}

fn is_news(route: [Int], notebook: Notebook, clues: [Equation]) -> Bool {
  unknown = route.filter(street => notebook.delay(street) is none)
  var question = Equation.empty(notebook.entries.size)
  question.add(unknown, 0, 1)
  not unknown.is_empty() and clues.all(clue => clue.counts != question.counts)
}
