import random
import ./atlas/district { District }
import ./rules/old_hand { repertoire }
import ./rules/shift { deal, write_up }

// What a reader makes of "(2 × trip 3 − trip 1) ÷ 2". Each term is a trip's number and its
// multiple.
type Reading { terms: List<(Int, Int)>, divisor: Int }

fn number(word: Str) -> Int {
  word.to_int() else panic("a working has only numbers and signs")
}

fn read_working(text: Str) -> Reading {
  (added, divisor) = text.cut_text(") ÷ ")
  var terms = List<(Int, Int)>(), times = 1, is_trip = false
  for word in (added.strip_prefix("(") else added).split(' ') {
    match word {
      "+" | "×" => continue
      "−" => times = -1
      "trip" => is_trip = true
      _ if is_trip => {
        terms.push((number(word), times))
        (times, is_trip) = (1, false)
      }
      else => times *= number(word)
    }
  }

  Reading { terms, divisor: number(divisor else "1") }
}

expect read_working("(2 × trip 3 + trip 12 − 3 × trip 1) ÷ 2")
  == Reading { terms: [(3, 2), (12, 1), (1, -3)], divisor: 2 }

// Follows the text under "Forced by" as a player would, with none of the notebook's arithmetic.
fn check_by_hand(notebook: Notebook, street: Int) {
  entry = notebook.entries[street] else {
    expect working(notebook, street) == ""
    return
  }

  reading = read_working(working(notebook, street))
  var rides = List.filled(notebook.entries.size, 0), minutes = 0
  for (trip_number, times) in reading.terms {
    expect 1 <= trip_number <= entry.trip_count
    trip = notebook.trips[trip_number - 1]
    minutes += times * (trip.total - trip.usual)
    for id in trip.route { rides[id] += times }
  }

  for id, inked in notebook.entries {
    if inked is some(earlier) and earlier.turn < entry.turn {
      minutes -= rides[id] * earlier.delay
      rides[id] = 0
    }
  }

  if entry.delay == 0 {
    // Even a minute on this street would be too many, and no other could make up for it.
    expect rides.all(count => count >= 0) and 0 <= minutes < rides[street]
  } else {
    expect rides.count(count => count != 0) == 1 and rides[street] == reading.divisor
    expect minutes == entry.delay * reading.divisor
  }
}

// The notebook of a player who sends all 24 riders at random.
fn random_notebook(district: District, seed: Int) -> Notebook {
  town = district.plan().town
  routes = repertoire(town)
  var rng = random.new(seed)
  write_up(deal(town, district.jam_count, routes, seed).puzzle, rng.sample(routes, 24), true)
}

test "each working, as it's written, gives its street's delay" (district: District, seed: u32) {
  notebook = random_notebook(district, seed)
  for street in 0..notebook.entries.size { check_by_hand(notebook, street) }
}

test "workings that multiply, subtract and divide give their streets' delays" {
  var texts = List<Text>()
  for seed in 1..=10 {
    notebook = random_notebook(:port, seed)
    for street in 0..notebook.entries.size {
      check_by_hand(notebook, street)
      texts.push(working(notebook, street))
    }
  }

  for part in [" + 2 × trip", " − 2 × trip", " − trip", ") ÷ "] {
    expect texts.any(text => text.contains(part))
  }
}
