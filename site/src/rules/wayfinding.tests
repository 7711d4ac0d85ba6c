import ./sample { hamlet }

test "the cheapest way goes round an expensive street" {
  expect cheapest(hamlet, [], 2, [1, 2, 3, 4, 5, 6, 7]) == [0, 1]
  expect cheapest(hamlet, [], 2, [1, 9, 3, 4, 5, 6, 7]) == [3]
}

test "the way home obeys the one-way street, and doesn't turn back" {
  expect most_direct(hamlet, [0], 0) == [0, 1, 3]
  expect most_direct(hamlet, [2], 0) is none
}
