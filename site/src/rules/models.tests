// Slow, plain stand-ins for a player, which the rules' tests share.
import random
import ../atlas/district { District }
import ./notebook { Notebook }
import ./shift { across_town }
import ./town { Town }

// Sums are done modulo this prime, which keeps them exact and small.
const prime = 2_147_483_647

// How many separate facts the ink and these routes' totals hold, which is their matrix's rank. It
// shares nothing with the notebook's elimination.
pub fn fact_count(notebook: Notebook, routes: [List<Int>]) -> Int {
  streets = List.filled_by(notebook.entries.size, street => street)
  var sums: List<List<Int>> = routes
  for street in streets {
    if notebook.delay(street) is not none { sums.push([street]) }
  }

  var rows = sums.map(sum => streets.map(street => sum.count(id => id == street))), count = 0
  while rows.pop() is some(pivot) {
    at = pivot.find_where(times => times != 0) else continue
    count += 1
    rows = rows.map(row => streets.map(i => (row[i] * pivot[at] - pivot[i] * row[at]) % prime))
  }

  count
}

// Each street that a rider who came by `last` can take from the corner, and where it leads.
pub fn turns(town: Town, last: Int?, corner: Int) -> List<(Int, Int)> {
  var found = List<(Int, Int)>()
  for id, street in town.streets {
    if last == id { continue }
    if street.from == corner { found.push((id, street.to)) }
    if street.to == corner and not street.is_one_way { found.push((id, street.from)) }
  }

  found
}

// A legal round trip that takes any turn at each corner. Each step is a street and where it leads.
pub fn ramble(town: Town, edit rng: random.Rng) -> List<(Int, Int)> {
  loop {
    var steps = List<(Int, Int)>(), corner = 0
    for _ in 0..rng.between(1, 16) {
      choices = turns(town, steps.last()?.0, corner)
      turn = choices[rng.below(choices.size)]
      steps.push(turn)
      corner = turn.1
    }

    if corner == 0 { return steps }
  }
}

// Tries every way on from `route`, which ends at `corner`, for a round that adds under `minutes`.
// It shares nothing with the search that it checks.
pub fn has_round_under(errand: Errand, route: [Int], corner: Int, minutes: Int) -> Bool {
  if route.size > 16 or minutes <= 0 { return false }
  if corner == errand.customer and errand.parcels.all(id => route.has(id)) { return true }
  turns(errand.town, route.last(), corner).any(((id, next)) => {
    spent = errand.town.streets[id].minutes + errand.delays[id]
    has_round_under(errand, route + [id], next, minutes - spent)
  })
}

pub data Errand { town: Town, delays: List<Int>, parcels: List<Int>, customer: Int }

pub fn any_errand(district: District, edit rng: random.Rng) -> Errand {
  town = district.plan().town
  streets = List.filled_by(town.streets.size, id => id)
  customers = across_town(town)
  Errand {
    town,
    delays: streets.map(_ => if rng.chance(0.2) { rng.between(1, 9) } else { 0 }),
    parcels: rng.sample(streets, 3),
    customer: customers[rng.below(customers.size)],
  }
}
