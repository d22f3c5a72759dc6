import ./model

fn standings_of(take votes: List<Size>, outstanding: Size, places: Places = 2) -> List<Standing> {
  standings(Tally { votes, outstanding }, places)
}

test "one vote decides whether two rivals can both catch up" {
  expect standings_of([39, 30, 26, 5], outstanding: 21)[0] == :through
  expect standings_of([39, 30, 26, 5], outstanding: 22)[0] == :in_doubt
}

test "one vote decides whether a candidate can still tie for a place" {
  expect standings_of([39, 30, 26, 5], outstanding: 24)[3] == :out
  expect standings_of([39, 30, 26, 5], outstanding: 25)[3] == :in_doubt
}

test "a sure second isn't through while the leader could win outright" {
  expect standings_of([48, 45, 7], outstanding: 4) == [:through, :through, :out]
  expect standings_of([48, 45, 7], outstanding: 5) == [:through, :in_doubt, :out]
}

test "a certain winner is through and the rest are out, however many places there are" {
  places = each(2, 3, 4, Int.max_value())
  expect standings_of([10, 85, 5], outstanding: 50, places) == [:out, :through, :out]
}

test "a tie for the last place is never broken" {
  expect standings_of([4, 3, 3], outstanding: 0) == [:through, :in_doubt, :in_doubt]
  expect standings_of([0, 0, 0], outstanding: 0) == [:in_doubt, :in_doubt, :in_doubt]
  expect standings_of([0, 0, 0], outstanding: 0, places: 3) == [:through, :through, :through]
}

test "the gaps of many rivals can't overflow" {
  votes = List.filled(500, Size(0)) + [1 << 55, 1 << 55]
  expect standings_of(votes, outstanding: 0, places: 501)[499..] == [:in_doubt, :through, :through]
}

fn needs(take votes: List<Size>, outstanding: Size, places: Places = 2) -> List<Size?> {
  tally = Tally { votes, outstanding }
  List.filled_by(tally.votes.size, candidate => votes_needed(tally, places, candidate))
}

test "a candidate needs enough to hold off the rivals, and to deny the leader a win" {
  expect needs([39, 30, 26, 5], outstanding: 20) == [0, 9, 13, none]
  expect needs([4900, 4700, 400], outstanding: 3000) == [1200, 1400, none]
  expect needs([35, 30, 22, 12], outstanding: 10, places: 3) == [0, 0, 1, none]
  expect needs([0, 0, 0], outstanding: 1 << 56) == [1 << 55, 1 << 55, 1 << 55]
}

type Votes = Int where 0 <= it <= 9
type Missing = Int where 0 <= it <= 7
data Small { votes: [Votes; 6], missing: Missing }

test "every standing agrees with trying every finish" (small: Small) {
  votes = small.votes[..each(2..=6)]
  tally = Tally { votes: votes.map(each => Size(each)), outstanding: small.missing }
  modeled = model.Tally(votes.map(each => Int(each)), small.missing)
  for places in 2..=votes.size + 1 {
    for candidate, found in standings(tally, places) {
      expect found.name == modeled.standing(candidate, places).name
    }
  }
}

test "the votes needed agree with trying every number" (small: Small) {
  votes = small.votes[..each(2..=4)]
  tally = Tally { votes: votes.map(each => Size(each)), outstanding: small.missing }
  modeled = model.Tally(votes.map(each => Int(each)), small.missing)
  for places in 2..=votes.size {
    for candidate in 0..votes.size {
      expect votes_needed(tally, places, candidate) == modeled.votes_needed(candidate, places)
    }
  }
}
