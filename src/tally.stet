// Counts a ballot, and picks the move that wins it.
import ./race { Square }
import ./trust { Voice }

// One counted vote. Its chain runs from its owner to the adviser, who voted directly.
pub data Cast { square: Square, chain: List<Text> } where not chain.is_empty()

pub fn Cast.adviser(self) -> read Text { @chain[@chain.size - 1] }

pub fn Cast.is_direct(self) -> Bool { @chain.size == 1 }

// The votes that count, by the name of each one's owner.
pub type Tally { pub readonly casts: Map<Text, Cast> }

pub fn count(voices: Map<Text, Voice>) -> Tally {
  var casts = Map<Text, Cast>()
  for name, _ in voices {
    chain = trust.find_chain(voices, name) else continue
    square = voices[chain[chain.size - 1]].vote else panic("a chain ends at someone who voted")
    casts[name] = Cast { square, chain }
  }

  Tally { casts }
}

pub fn Tally.votes(self, square: Square) -> Int { @casts.count((_, cast) => cast.square == square) }

pub fn Tally.direct_votes(self, square: Square) -> Int {
  @casts.count((_, cast) => cast.square == square and cast.is_direct())
}

// Lists those who voted directly for a move, with the votes that each brought to it, counting their
// own. Whoever brought the most is first.
pub fn Tally.advisers(self, square: Square) -> List<(Text, Int)> {
  var weights = Map<Text, Int>()
  for _, cast in @casts {
    if cast.square == square { weights.increment(cast.adviser()) }
  }

  weights.into_list().sorted_by(((name, weight)) => (-weight, name[..]))
}

// A tie goes to the move with more direct votes, and then to the gallery's stack that's nearest
// home.
pub fn Tally.winner(self, legal: [Square]) -> Square {
  require not legal.is_empty()

  legal.max_by(square => (@votes(square), @direct_votes(square), -square))
    else panic("there's a legal move")
}
