// The notebook records each trip's total, and inks in the streets that those totals force. It's
// never shown the jams, so it can't give one away.
import ./equation { Equation, holds, shortfall }

pub data Trip { route: List<Int>, usual: Int, total: Int }

pub fn Trip.late(self) -> Int { @total - @usual }

// A working adds up trips, each some number of `times`. "Trip 3 − trip 1" has two terms.
pub data Term { trip: Int, times: Int }

// `trip_count` is how many trips had been recorded when this was inked. `turn` puts the entries in
// order, and is the same for those that one working inked together.
pub data Entry { delay: Int, working: List<Term>, trip_count: Int, turn: Int }

// Whether a town with these delays would have given every one of these totals.
pub spec fn explains(delays: [Int], trips: [Trip]) -> Bool {
  delays.all(delay => delay >= 0) and every trip in trips {
    trip.route.all(street => 0 <= street < delays.size)
      and trip.total == trip.usual + trip.route.sum(street => delays[street])
  }
}

// How much of a trip's lateness these delays leave unexplained.
spec fn unexplained(trip: Trip, delays: [Int]) -> Int {
  require trip.route.all(street => 0 <= street < delays.size)

  trip.total - trip.usual - trip.route.sum(street => delays[street])
}

// Whether these delays fit the one sum that the working spells out. They needn't fit its trips one
// by one, or any other trip.
pub spec fn fits_working(delays: [Int], working: [Term], trips: [Trip]) -> Bool {
  working.all(term => 0 <= term.trip < trips.size)
    and trips.all(trip => trip.route.all(street => 0 <= street < delays.size))
    and working.sum(term => term.times * unexplained(trips[term.trip], delays)) == 0
}

// Whether these delays agree with each street that was inked before `turn`.
pub spec fn fits_ink(delays: [Int], entries: [Entry?], turn: Int) -> Bool {
  delays.size == entries.size and every street, inked in entries {
    if inked is some(entry) and entry.turn < turn { delays[street] == entry.delay }
  }
}

// Whether the entry's own working leaves the street no other delay, using only the trips and the
// ink that came before it.
pub spec fn is_shown_by_working(
  street: Int,
  entry: Entry,
  trips: [Trip],
  entries: [Entry?],
) -> Bool {
  require 0 <= street < entries.size

  0 <= entry.trip_count <= trips.size
    and entry.working.all(term => 0 <= term.trip < entry.trip_count)
    and every delays: List<Int> {
      if delays.all(delay => delay >= 0)
          and fits_ink(delays, entries, entry.turn)
          and fits_working(delays, entry.working, trips[..entry.trip_count]) {
        delays[street] == entry.delay
      }
    }
}

pub type Notebook {
  pub readonly trips: List<Trip>,
  pub readonly entries: List<Entry?>,
  turn: Int = 0,
}
  claim every trip in @trips { trip.route.all(street => 0 <= street < @entries.size) }
  // However the totals might be explained, each street that's inked has the delay that's written.
  claim every delays: List<Int> {
    if delays.size == @entries.size and explains(delays, @trips) {
      every street, inked in @entries {
        if inked is some(entry) { entry.delay == delays[street] }
      }
    }
  }
  // The working that's kept with an entry is enough to show it.
  claim every street, inked in @entries {
    if inked is some(entry) {
      entry.turn < @turn and is_shown_by_working(street, entry, @trips, @entries)
    }
  }

pub fn Notebook.new(street_count: Size) -> Notebook {
  claim result.trips.is_empty() and result.entries.size == street_count

  Notebook { trips: [], entries: List.filled(street_count, none) }
}

pub fn Notebook.delay(self, street: Int) -> Int? { @entries[street]?.delay }

pub fn Notebook.jams_found(self) -> Int { @entries.count(entry => (entry?.delay else 0) > 0) }

pub fn Notebook.record(edit self, take trip: Trip) {
  require trip.route.all(street => 0 <= street < @entries.size)
  claim @trips == old @trips + [trip] and @entries == old @entries

  @trips.push(trip)
}

// What a working says about the streets that aren't inked yet.
pub fn Notebook.equation(self, working: [Term]) -> Equation {
  claim result.counts.size == @entries.size
  claim every delays: List<Int> {
    if delays.size == @entries.size and explains(delays, @trips) { holds(result, delays) }
  }

  claim every street, inked in @entries { inked is none or result.counts[street] == 0 }
  claim working.all(term => 0 <= term.trip < @trips.size)

  // Given the ink, it says no more than the working does, and no less.
  claim every delays: List<Int> {
    if fits_ink(delays, @entries, @turn) {
      holds(result, delays) == fits_working(delays, working, @trips)
    }
  }

  var sum = Equation.empty(@entries.size)
  for i, term in working {
    invariant every delays: List<Int> {
      if delays.size == @entries.size {
        shortfall(sum, delays)
          == working[..i].sum(added => added.times * unexplained(@trips[added.trip], delays))
      }
    }

    trip = @trips[term.trip]
    sum.add(trip.route, trip.late(), term.times)
  }

  for street, inked in @entries {
    if inked is some(entry) { sum.add([street], entry.delay, -sum.counts[street]) }
  }

  sum
}

// What's still unexplained about one trip.
pub fn Notebook.remainder(self, trip: Int) -> Equation { @equation([Term { trip, times: 1 }]) }

// Inks each street that this working forces, and says whether there were any. Any working is safe
// to try, so the search for good ones needs no proof.
pub fn Notebook.ink(edit self, working: [Term]) -> Bool {
  claim @trips == old @trips and @entries.size == old @entries.size

  // Ink is never changed, and what's new comes after all that was there.
  claim every street, inked in @entries {
    inked == old @entries[street] or (old @entries[street] is none and inked?.turn == old @turn)
  }

  sum = @equation(working)
  var has_inked = false
  for street in 0..@entries.size {
    delay = sum.forced_delay(street) else continue
    @entries[street] = Entry { delay, working, trip_count: @trips.size, turn: @turn }
    has_inked = true
  }

  if has_inked { @turn += 1 }
  has_inked
}
