fn call(take votes: List<Size>, outstanding: Size) -> Outcome? {
  Tally { votes, outstanding }.call()
}

test "one vote decides whether a win is certain" {
  expect call([30, 51], outstanding: 20) == :win(1)
  expect call([30, 51], outstanding: 21) is none
  expect call([10_000_000_000_000_001, 0], outstanding: 10_000_000_000_000_000) == :win(0)
}

test "one vote decides whether a runoff is certain" {
  expect call([40, 35, 15], outstanding: 10) == :runoff
  expect call([40, 35, 15], outstanding: 11) is none
}

test "exactly half is not a win" {
  expect call([50, 50], outstanding: 0) == :runoff
  expect call([50, 30, 20], outstanding: 0) == :runoff
}

test "with no votes, the last voter decides" {
  expect call([0, 0], outstanding: 1) is none
  expect call([0, 0], outstanding: 0) == :runoff
}

test "a band runs from none of the missing voters to all of them" {
  expect Tally { votes: [30, 50], outstanding: 20 }.band(0)
    == Band { worst: 30, best: 50, total: 100 }
}
