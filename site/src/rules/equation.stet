// Everything that the dispatcher learns is an equation, such as "Mill Lane + 2 × Kiln Row = 7".

// `counts` says how many times each street's delay is in the sum. It's negative for a street that
// has been subtracted.
pub data Equation { counts: List<Int>, minutes: Int }

pub spec fn weighted(counts: [Int], delays: [Int]) -> Int {
  require counts.size == delays.size

  range_list(0, counts.size).sum(street => counts[street] * delays[street])
}

pub spec fn holds(equation: Equation, delays: [Int]) -> Bool {
  equation.counts.size == delays.size and weighted(equation.counts, delays) == equation.minutes
}

// How many of the equation's minutes these delays leave unexplained.
pub spec fn shortfall(equation: Equation, delays: [Int]) -> Int {
  require equation.counts.size == delays.size

  equation.minutes - weighted(equation.counts, delays)
}

// This says only that 0 = 0.
pub fn Equation.empty(street_count: Size) -> Equation {
  claim result.counts.size == street_count
  claim every delays: List<Int> {
    if delays.size == street_count { holds(result, delays) }
  }

  Equation { counts: List.filled(street_count, 0), minutes: 0 }
}

// Adds `times` copies of "the delays along `route` come to `minutes`".
pub fn Equation.add(edit self, route: [Int], minutes: Int, times: Int) {
  require route.all(street => 0 <= street < @counts.size)
  claim @counts.size == old @counts.size
  claim every delays: List<Int> {
    if holds(old self, delays) and route.sum(street => delays[street]) == minutes {
      holds(self, delays)
    }
  }

  claim every delays: List<Int> {
    if delays.size == @counts.size {
      added = minutes - route.sum(street => delays[street])
      shortfall(self, delays) == shortfall(old self, delays) + times * added
    }
  }

  claim every street, count in @counts {
    count == old @counts[street] + times * route.count(other => other == street)
  }

  for i, street in route {
    invariant every delays: List<Int> {
      if delays.size == @counts.size {
        ridden = route[..i].sum(other => delays[other])
        weighted(@counts, delays) == weighted(old @counts, delays) + times * ridden
      }
    }

    add_street(edit @counts, street, times)
  }

  @minutes += times * minutes
}

fn add_street(edit counts: List<Int>, street: Int, times: Int) {
  require 0 <= street < counts.size
  claim counts.size == old counts.size
  claim every delays: List<Int> {
    if delays.size == counts.size {
      weighted(counts, delays) == weighted(old counts, delays) + times * delays[street]
    }
  }

  counts[street] += times
}

// The street's delay, if this equation alone leaves it just one value.
pub fn Equation.forced_delay(self, street: Int) -> Int? {
  require 0 <= street < @counts.size
  claim if result is some(delay) {
    every delays: List<Int> {
      if holds(self, delays) and delays.all(other => other >= 0) { delays[street] == delay }
    }
  }

  count = @counts[street]

  // A street that's subtracted could cancel out any jam on this one.
  if count <= 0 or @counts.any(other => other < 0) { return none }
  if @minutes < count { return 0 }
  for other, other_count in @counts {
    if other != street and other_count != 0 { return none }
  }

  @minutes / count
}

pub fn Equation.streets(self) -> List<Int> {
  List.filled_by(@counts.size, street => street).filter(street => @counts[street] != 0)
}
