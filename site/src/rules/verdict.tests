import ./sample { hamlet_shift }

const delays: List<Int> = [0, 4, 0, 0, 0, 0, 0]

test "a perfect shift gets every stamp, unless it took a hint or a trip too many" {
  shift = hamlet_shift()
  par = shift.puzzle.par()
  promise = Promise { route: [3], minutes: 4, labels: delays }
  expect judge(shift, promise, par, par, false).stamps == [:kept, :jams, :quickest, :par]
  expect judge(shift, promise, par + 1, par, false).stamps == [:kept, :jams, :quickest]
  expect judge(shift, promise, par, par, true).stamps == [:kept, :jams, :quickest]
}

test "a minute early breaks a promise, as a minute late does" {
  promise = Promise { route: [0, 1], minutes: each(6, 8), labels: delays }
  expect judge(hamlet_shift(), promise, 0, 3, false)
    == Verdict { minutes: 7, best_minutes: 4, stamps: [:jams, :par] }
}

test "a label that's missing, wrong or on a clear street loses the jams, and par with them" {
  labels: List<Int> = each([0, 0, 0, 0, 0, 0, 0], [0, 3, 0, 0, 0, 0, 0], [0, 4, 0, 0, 0, 0, 1])
  expect judge(hamlet_shift(), Promise { route: [0, 1], minutes: 7, labels }, 0, 3, false).stamps
    == [:kept]
}
