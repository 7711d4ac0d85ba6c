import ./sample { hamlet, hamlet_shift }

test "only legal round trips are sent, and only 24 of them" {
  var progress = Progress()
  progress.send(hamlet, [0, 1])
  expect progress.routes.is_empty()
  for _ in 0..30 { progress.send(hamlet, [0, 1, 3]) }
  expect progress.routes.size == 24 and not progress.can_send()
}

test "a pencil mark can be changed and rubbed out" {
  var progress = Progress()
  progress.pencil(1, 5)
  progress.pencil(2, 0)
  progress.pencil(1, 4)
  expect progress.penciled(1) == 4
  progress.pencil(1, none)
  expect progress.penciled(1) is none and progress.penciled(2) == 0
}

test "the first promise whose route reaches the customer ends the shift" {
  var progress = Progress()
  progress.promise(hamlet_shift(), Promise { route: [0], minutes: 1, labels: [] })
  expect not progress.is_over()
  progress.promise(hamlet_shift(), Promise { route: [3], minutes: 5, labels: [] })
  progress.promise(hamlet_shift(), Promise { route: [3], minutes: 4, labels: [] })
  expect progress.outcome?.promise.minutes == 5
}

test "taking the round hands in ink, then pencil, then nothing" {
  var progress = Progress()
  progress.pencil(0, 7)
  progress.pencil(1, 3)
  progress.send(hamlet, [0, 5, 6, 3])
  progress.send(hamlet, [0, 1, 3])
  (subtracts, label) = each((true, 4), (false, 3))
  progress.take_round(hamlet_shift().puzzle, subtracts)
  expect progress.handed_in == [0, label, 0, 0, 0, 0, 0]
}

test "once the round is taken, there's no trip, hint, mark, plain delivery or second taking" {
  var progress = Progress()
  progress.send(hamlet, [0, 5, 6, 3])
  progress.send(hamlet, [0, 1, 3])
  progress.take_round(hamlet_shift().puzzle, false)
  taken = copy progress
  progress.send(hamlet, [0, 1, 3])
  progress.take_hint()
  progress.pencil(1, 4)
  progress.promise(hamlet_shift(), Promise { route: [3], minutes: 4, labels: [] })
  progress.take_round(hamlet_shift().puzzle, true)
  expect progress == taken
}

test "taking the round begins a shift, but not one that's over" {
  is_over = each(false, true)
  var progress = Progress()
  if is_over {
    progress.promise(hamlet_shift(), Promise { route: [3], minutes: 4, labels: [] })
  }

  progress.take_round(hamlet_shift().puzzle, true)
  expect progress.has_round() != is_over and progress.is_under_way() != is_over
}
