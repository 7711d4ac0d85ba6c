// The notebook records each trip's total, and inks in the streets that those totals force. It's
// never shown the jams, so it can't give one away.
import ./equation { Equation, holds }

pub data Trip { route: List<Int>, usual: Int, total: Int }

pub fn Trip.late(self) -> Int { @total - @usual }

// A working adds up trips, each some number of `times`. "Trip 3 − trip 1" has two terms.
pub data Term { trip: Int, times: Int }

// `trip_count` is how many trips had been recorded when this was inked.
pub data Entry { delay: Int, working: List<Term>, trip_count: Int }

// Whether a town with these delays would have given every one of these totals.
pub spec fn explains(delays: [Int], trips: [Trip]) -> Bool {
  delays.all(delay => delay >= 0) and every trip in trips {
    trip.route.all(street => 0 <= street < delays.size)
      and trip.total == trip.usual + trip.route.sum(street => delays[street])
  }
}

pub type Notebook { pub readonly trips: List<Trip>, pub readonly entries: List<Entry?> }
  claim every trip in @trips { trip.route.all(street => 0 <= street < @entries.size) }
  // However the totals might be explained, each street that's inked has the delay that's written.
  claim every delays: List<Int> {
    if delays.size == @entries.size and explains(delays, @trips) {
      every street, inked in @entries {
        if inked is some(entry) { entry.delay == delays[street] }
      }
    }
  }

pub fn Notebook.new(street_count: Size) -> Notebook {
  claim result.trips.is_empty() and result.entries.size == street_count

  Notebook { trips: [], entries: List.filled(street_count, none) }
}

pub fn Notebook.delay(self, street: Int) -> Int? { @entries[street]?.delay }

pub fn Notebook.jams_found(self) -> Int { @entries.count(entry => (entry?.delay else 0) > 0) }

pub fn Notebook.record(edit self, take trip: Trip) {
  require trip.route.all(street => 0 <= street < @entries.size)
  claim @trips == old @trips + [trip] and @entries == old @entries

  @trips.push(trip)
}

// What a working says about the streets that aren't inked yet.
pub fn Notebook.equation(self, working: [Term]) -> Equation {
  claim result.counts.size == @entries.size
  claim every delays: List<Int> {
    if delays.size == @entries.size and explains(delays, @trips) { holds(result, delays) }
  }

  var sum = Equation.empty(@entries.size)
  for term in working {
    trip = @trips[term.trip]
    sum.add(trip.route, trip.late(), term.times)
  }

  for street, inked in @entries {
    if inked is some(entry) { sum.add([street], entry.delay, -sum.counts[street]) }
  }

  sum
}

// What's still unexplained about one trip.
pub fn Notebook.remainder(self, trip: Int) -> Equation { @equation([Term { trip, times: 1 }]) }

// Inks each street that this working forces, and says whether there were any. Any working is safe
// to try, so the search for good ones needs no proof.
pub fn Notebook.ink(edit self, working: [Term]) -> Bool {
  claim @trips == old @trips and @entries.size == old @entries.size

  sum = @equation(working)
  var has_inked = false
  for street in 0..@entries.size {
    delay = sum.forced_delay(street) else continue
    @entries[street] = Entry { delay, working, trip_count: @trips.size }
    has_inked = true
  }

  has_inked
}
