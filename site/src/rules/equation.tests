test "subtracting one route from another leaves the streets that differ" {
  var equation = Equation.empty(4)
  equation.add([0, 1, 1, 2], 9, 1)
  equation.add([0, 2, 3], 1, -1)
  expect equation == Equation { counts: [0, 2, 0, -1], minutes: 8 }
  expect equation.streets() == [1, 3]
}

test "a street that stands alone gets the minutes, shared among its repeats" {
  equation = Equation { counts: [0, 2, 0], minutes: 8 }
  expect equation.forced_delay(1) == 4
  expect equation.forced_delay(0) is none
}

test "minutes that two streets could share are forced on neither" {
  expect Equation { counts: [1, 1], minutes: 5 }.forced_delay(each(0, 1)) is none
}

test "a street is clear if there's no room for a minute on it" {
  expect Equation { counts: [1, 1], minutes: 0 }.forced_delay(each(0, 1)) == 0
  expect Equation { counts: [1, 2], minutes: 1 }.forced_delay(1) == 0
}

test "a difference of nothing clears neither street" {
  expect Equation { counts: [1, -1], minutes: 0 }.forced_delay(each(0, 1)) is none
}
