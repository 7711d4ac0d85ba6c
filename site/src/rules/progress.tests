import ../atlas/district { District }
import ./old_hand { repertoire }
import ./sample { hamlet, hamlet_shift }

fn ride_on(route: [Int]) -> Ride { Ride { route, left_at: Moment.from_ms(0) } }

fn send_and_wait(edit progress: Progress, town: Town, route: [Int]) {
  progress.send(town, ride_on(route))
  progress.bring_in(ride_on(route))
}

test "only legal round trips are sent, and only 24 of them, back or not" {
  var progress = Progress()
  progress.send(hamlet, ride_on([0, 1]))
  expect progress.out.is_empty()
  back = each(0, 23, 24)
  for _ in 0..back { send_and_wait(edit progress, hamlet, [0, 1, 3]) }
  for _ in 0..30 { progress.send(hamlet, ride_on([0, 1, 3])) }
  expect progress.routes.size == back and progress.out.size == 24 - back and not progress.can_send()
}

test "calling back takes one ride, and no other" {
  var progress = Progress()
  (short, long) = (ride_on([0, 1, 3]), ride_on([0, 5, 6, 3]))
  for ride in [short, long, short, long] { progress.send(hamlet, ride) }
  expect not progress.call_back(ride_on([3, 1, 0]))
  expect not progress.call_back(Ride { ..short, left_at: short.left_at + 1s })
  expect progress.call_back(short)
  expect progress.out == [short, long, long]
}

test "a rider is brought in once, and can't then be called back" {
  var progress = Progress()
  (short, long) = (ride_on([0, 1, 3]), ride_on([0, 5, 6, 3]))
  for ride in [long, short] { progress.send(hamlet, ride) }
  for _ in 0..2 { progress.bring_in(short) }
  expect not progress.call_back(short)
  expect progress.routes == [short.route] and progress.out == [long]
}

test "no one is called back once the round is taken, or the shift is over" {
  var progress = Progress()
  progress.send(hamlet, ride_on([0, 1, 3]))
  if each(false, true) {
    progress.take_round(hamlet_shift().puzzle, true)
  } else {
    progress.promise_delivery(hamlet_shift(), true, [3], 4)
  }

  expect not progress.call_back(ride_on([0, 1, 3]))
  expect progress.routes.size == 1
}

test "a pencil mark can be changed and rubbed out" {
  var progress = Progress()
  progress.pencil(1, 5)
  progress.pencil(2, 0)
  progress.pencil(1, 4)
  expect progress.penciled(1) == 4
  progress.pencil(1, none)
  expect progress.penciled(1) is none and progress.penciled(2) == 0
}

test "the first promise whose route reaches the customer ends the shift" {
  var progress = Progress()
  progress.promise_delivery(hamlet_shift(), true, [0], 1)
  expect not progress.is_over()
  progress.promise_delivery(hamlet_shift(), true, [3], 5)
  progress.promise_delivery(hamlet_shift(), true, [3], 4)
  expect progress.outcome?.promise.minutes == 5
}

test "either ending hands in ink, then pencil, then nothing" {
  var progress = Progress()
  progress.pencil(0, 7)
  progress.pencil(1, 3)
  send_and_wait(edit progress, hamlet, [0, 5, 6, 3])
  send_and_wait(edit progress, hamlet, [0, 1, 3])
  (subtracts, label) = each((true, 4), (false, 3))
  var delivered = copy progress
  delivered.promise_delivery(hamlet_shift(), subtracts, [3], 4)
  expect delivered.outcome?.promise.labels == [0, label, 0, 0, 0, 0, 0]
  progress.take_round(hamlet_shift().puzzle, subtracts)
  expect progress.handed_in == [0, label, 0, 0, 0, 0, 0]
}

test "once the round is taken, there's no trip, hint, mark, plain delivery or second taking" {
  var progress = Progress()
  send_and_wait(edit progress, hamlet, [0, 5, 6, 3])
  send_and_wait(edit progress, hamlet, [0, 1, 3])
  progress.take_round(hamlet_shift().puzzle, false)
  taken = copy progress
  send_and_wait(edit progress, hamlet, [0, 1, 3])
  progress.take_hint()
  progress.pencil(1, 4)
  progress.promise_delivery(hamlet_shift(), true, [3], 4)
  progress.take_round(hamlet_shift().puzzle, true)
  expect progress == taken
}

test "taking the round begins a shift, but not one that's over" {
  is_over = each(false, true)
  var progress = Progress()
  if is_over { progress.promise_delivery(hamlet_shift(), true, [3], 4) }

  progress.take_round(hamlet_shift().puzzle, true)
  expect progress.has_round() != is_over and progress.is_under_way() != is_over
}

// Little Wicket's day 1, whose parcels are on Bell Row, Orchard Way and The Green.
fn wicket_shift() -> Shift {
  (town, delays) = (District.wicket.plan().town, [0, 0, 0, 0, 0, 0, 6, 5, 0, 0, 0, 0])
  Shift { puzzle: Puzzle(town, delays, repertoire(town)) else panic("it's solved"), customer: 7 }
}

// By way of B, A, D, E, B, C and F.
const best_round: List<Int> = [1, 3, 5, 8, 6, 4, 7, 11]

test "the first promise of a legal round ends the shift, but only once the round is taken" {
  var progress = Progress()
  shift = wicket_shift()
  progress.promise_round(shift, 1, best_round, [4, 29, 19], 33)
  progress.promise_round(shift, 1, best_round, [], 33)
  expect not progress.is_over() and progress.parcels(shift.puzzle, 1).is_empty()
  progress.take_round(shift.puzzle, true)
  progress.promise_round(shift, 1, [0, 3, 6, 9, 11], [4, 29, 19], 33)
  progress.promise_round(shift, 1, best_round[..7], [4, 29, 19], 33)
  expect not progress.is_over() and progress.parcels(shift.puzzle, 1) == [3, 7, 6]
  for minutes in [30, 33] {
    progress.promise_round(shift, 1, best_round, [1, 2, 3], minutes)
  }

  outcome = progress.outcome else panic("it's over")
  expect outcome.promise.minutes == 30 and outcome.verdict.minutes == 33
  expect outcome.drops.map(drop => (drop.street, drop.promised, drop.minutes))
    == [(3, 1, 4), (6, 3, 19), (7, 2, 29)]
}

test "the fifth stamp needs all four times, and the first only the customer's" {
  (wrong, error) = (each(0..4), each(-1, 0, 1))
  var progress = Progress(), times = [4, 29, 19, 33]
  times[wrong] += error
  shift = wicket_shift()
  progress.take_round(shift.puzzle, true)
  progress.promise_round(shift, 1, best_round, times[..3], times[3])
  stamps = progress.outcome?.stamps() else panic("it's over")
  expect stamps.has(:round) == (error == 0) and stamps.has(:kept) == (error == 0 or wrong != 3)
}

test "a round makes par with 7 trips, but not with 8 or a hint" {
  (trip_count, has_hint, stamp_count) = each((7, false, 5), (8, false, 4), (7, true, 4))
  var progress = Progress()
  shift = wicket_shift()
  for _ in 0..trip_count { send_and_wait(edit progress, shift.puzzle.town, [0, 3, 1]) }
  if has_hint { progress.take_hint() }
  progress.pencil(6, 6)
  progress.pencil(7, 5)
  progress.take_round(shift.puzzle, true)
  progress.promise_round(shift, 1, best_round, [4, 29, 19], 33)
  stamps = progress.outcome?.stamps() else panic("it's over")
  expect stamps.size == stamp_count and stamps.has(:par) == (stamp_count == 5)
}
