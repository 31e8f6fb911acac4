fn tally_of(votes: [(Str, Square)], loans: [(Str, Str)] = []) -> Tally {
  var voices = Map<Text, Voice>()
  for (name, square) in votes { voices[name] = Voice { vote: square } }
  for (name, trusted) in loans { voices.get_or_insert(name, Voice {}).trusts.push(trusted) }
  count(voices)
}

test "lent votes can outweigh direct ones, and are credited to the adviser" {
  tally = tally_of(
    [("ann", 9), ("zed", 9), ("bob", 8), ("cy", 8), ("di", 8)],
    [("ed", "zed"), ("flo", "ed"), ("bob", "zed"), ("gus", "gus")],
  )
  expect (tally.votes(8), tally.votes(9), tally.casts.size) == (3, 4, 7)
  expect tally.advisers(9) == [("zed", 3), ("ann", 1)]
  expect tally.winning_move([8, 9, 10]) == 9
}

test "those who brought the most votes to a move carried it, however many others voted for it" {
  tally = tally_of(
    [("zed", 9), ("ann", 9), ("bob", 9), ("cy", 8)],
    [("di", "zed"), ("ed", "bob"), ("flo", "cy"), ("gus", "flo")],
  )
  expect tally.carriers(9) == Carriers { names: ["bob", "zed"], weight: 2 }
  expect tally.carriers(8) == Carriers { names: ["cy"], weight: 3 }
  expect tally.carriers(10) is none
}

test "a tie goes to more direct votes, and then to the stack that's nearest home" {
  expect tally_of([("ann", 8), ("bob", 9), ("cy", 9)], [("di", "ann")]).winning_move([8, 9]) == 9
  expect tally_of([("ann", 11), ("bob", 9)]).winning_move([11, 8, 9]) == 9
  expect tally_of([]).winning_move([10, 8, 9]) == 8
}

test "a move that isn't legal can't win, however many vote for it" {
  expect tally_of([("ann", 3), ("bob", 3), ("cy", 9)]).winning_move([8, 9]) == 9
}
