// The search for workings that let the notebook ink a street. It only makes suggestions, and the
// notebook decides what each one forces.
import ./elimination
import ./notebook { Notebook, Term }

// Each new entry may unlock others, so the search starts over after it. It tries the simplest
// workings first, since the player reads the one that's kept.
pub fn deduce(edit notebook: Notebook) {
  claim notebook.trips == old notebook.trips and notebook.entries.size == old notebook.entries.size

  loop {
    open = open_trips(notebook)
    if ink_first(edit notebook, single_trips(open)) { continue }
    if ink_first(edit notebook, differences(open)) { continue }
    if not ink_first(edit notebook, elimination.workings(notebook, open)) { return }
  }
}

// For a player who wants to do the subtraction, the notebook only clears trips that ran on time.
pub fn clear_on_time(edit notebook: Notebook) {
  claim notebook.trips == old notebook.trips and notebook.entries.size == old notebook.entries.size

  on_time = open_trips(notebook).filter(trip => notebook.trips[trip].late() == 0)
  for working in single_trips(on_time) { _ = notebook.ink(working) }
}

// The trips that still have a street that isn't inked.
pub fn open_trips(notebook: Notebook) -> List<Int> {
  var open = List<Int>()
  for number, trip in notebook.trips {
    if trip.route.any(street => notebook.delay(street) is none) { open.push(number) }
  }

  open
}

fn ink_first(edit notebook: Notebook, workings: [List<Term>]) -> Bool {
  claim notebook.trips == old notebook.trips and notebook.entries.size == old notebook.entries.size

  for working in workings {
    if notebook.ink(working) { return true }
  }

  false
}

fn single_trips(trips: [Int]) -> List<List<Term>> { trips.map(trip => [Term { trip, times: 1 }]) }

fn differences(trips: [Int]) -> List<List<Term>> {
  trips.flat_map(
    added => trips.filter(other => other != added).map(other => difference(added, other))
  )
}

pub fn difference(added: Int, subtracted: Int) -> List<Term> {
  [Term { trip: added, times: 1 }, Term { trip: subtracted, times: -1 }]
}
