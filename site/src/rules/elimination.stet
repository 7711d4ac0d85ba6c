// Gauss-Jordan elimination in whole numbers, which finds the workings that need several trips.
import ./notebook { Notebook, Term }

// A row with a larger number than this is dropped, so that multiplying two rows can't overflow.
const largest_number = 1_000_000

// `times` says how much of each trip has gone into the row, and `counts` how much of each street.
type Row { times: List<Int>, counts: List<Int> }

// Combines the trips so as to cancel as many streets as possible. The shortest workings come first.
pub fn workings(notebook: Notebook, trips: [Int]) -> List<List<Term>> {
  reduced(notebook, trips).filter_map(row => row.working()).sorted_by(working => working.size)
}

// The routes whose totals can't be had by adding and subtracting these trips and the ink.
pub fn independent(notebook: Notebook, trips: [Int], routes: [List<Int>]) -> List<List<Int>> {
  pivots = reduced(notebook, trips)
  routes.filter(route => not cancels_out(notebook, route, pivots))
}

fn cancels_out(notebook: Notebook, route: [Int], pivots: [Row]) -> Bool {
  var row = Row { times: [], counts: List.filled(notebook.entries.size, 0) }
  for street in route {
    if notebook.delay(street) is none { row.counts[street] += 1 }
  }

  for pivot in pivots {
    street = pivot.counts.find_where(count => count != 0) else continue
    if row.counts[street] != 0 { row = row.cancel(street, pivot) }
  }

  row.counts.all(count => count == 0)
}

// A row for each trip, combined so that each row's first street is in no other row.
fn reduced(notebook: Notebook, trips: [Int]) -> List<Row> {
  var rows = trips.map(trip => Row {
    times: List.filled_by(notebook.trips.size, other => if other == trip { 1 } else { 0 }),
    counts: notebook.remainder(trip).counts,
  })

  for at in 0..rows.size {
    pivot = copy rows[at]
    street = pivot.counts.find_where(count => count != 0) else continue
    for other in 0..rows.size {
      if other != at and rows[other].counts[street] != 0 {
        rows[other] = rows[other].cancel(street, pivot)
      }
    }
  }

  rows
}

fn Row.cancel(self, street: Int, pivot: Row) -> Row {
  (own, other) = (pivot.counts[street], @counts[street])
  times = List.filled_by(@times.size, i => own * @times[i] - other * pivot.times[i])
  counts = List.filled_by(@counts.size, i => own * @counts[i] - other * pivot.counts[i])
  Row { times, counts }.simplified()
}

fn Row.simplified(self) -> Row {
  numbers = @times + @counts
  var divisor = 0
  for number in numbers { divisor = divisor.gcd(number) }
  if divisor == 0 or numbers.any(number => number.abs() / divisor > largest_number) {
    return Row { times: @times.map(_ => 0), counts: @counts.map(_ => 0) }
  }

  Row { times: @times.map(n => n / divisor), counts: @counts.map(n => n / divisor) }
}

// The sign is chosen so that the row's first street is added. It's none if no street is left.
fn Row.working(self) -> List<Term>? {
  first_count = try @counts.first_where(count => count != 0)
  sign = if first_count > 0 { 1 } else { -1 }
  terms = List.filled_by(@times.size, trip => Term { trip, times: sign * @times[trip] })
  terms.filter(term => term.times != 0).sorted_by(term => term.times < 0)
}
