// Counts a ballot, and picks the move that wins it.
import ./race { Square, track_length }
import ./trust { Voice }

// One counted vote. Its chain runs from its owner to the adviser, who voted directly.
pub data Cast { square: Square, chain: List<Text> } where not chain.is_empty()

pub fn Cast.adviser(self) -> read Text { @chain[@chain.size - 1] }

pub fn Cast.is_direct(self) -> Bool { @chain.size == 1 }

// The votes that count, by the name of each one's owner.
pub type Tally { pub readonly casts: Map<Text, Cast> }

pub fn count(voices: Map<Text, Voice>) -> Tally {
  // Only spectators are counted, each for the move at the end of a real chain of their trust.
  claim every name, cast in result.casts {
    voices.has(name)
      and trust.is_chain(voices, name, cast.chain)
      and trust.is_in_order(voices, cast.chain)
      and voices[cast.adviser()].vote == cast.square
  }

  // A direct vote counts as it was cast, whomever its owner trusts.
  claim every name, voice in voices {
    if voice.vote is some(square) {
      result.casts.get(name) is some(cast) and cast.square == square and cast.is_direct()
    }
  }

  // A spectator is only left out if no chain leads from them to a vote.
  claim every name, _ in voices {
    result.casts.has(name) or every chain: List<Text> { not trust.is_chain(voices, name, chain) }
  }

  claim result.casts.size <= voices.size

  var casts = Map<Text, Cast>()
  for name, _ in voices {
    chain = trust.find_chain(voices, name) else continue
    square = voices[chain[chain.size - 1]].vote else panic("a chain ends at someone who voted")
    casts[name] = Cast { square, chain }
  }

  Tally { casts }
}

pub fn Tally.votes(self, square: Square) -> Int { @casts.count((_, cast) => cast.square == square) }

pub fn Tally.direct_votes(self, square: Square) -> Int {
  // The claim on ties calls this, so a slip here would otherwise change that claim too.
  claim result == @casts.count((_, cast) => cast.square == square and cast.chain.size == 1)

  @casts.count((_, cast) => cast.square == square and cast.is_direct())
}

// How many of a move's votes came through the person, who voted for it directly.
spec fn brought(tally: Tally, square: Square, name: Text) -> Int {
  tally.casts.count((_, cast) => cast.square == square and cast.chain.last() == name)
}

// Lists those who voted directly for a move, with the votes that each brought to it, counting their
// own. Whoever brought the most is first.
pub fn Tally.advisers(self, square: Square) -> List<(Text, Int)> {
  claim every (name, weight) in result { weight == brought(self, square, name) and weight > 0 }
  claim every name: Text {
    brought(self, square, name) == 0 or any (listed, _) in result { listed == name }
  }

  claim every i in 0..result.size {
    every j in i + 1..result.size { result[i].0 != result[j].0 and result[i].1 >= result[j].1 }
  }

  var weights = Map<Text, Int>()
  for _, cast in @casts {
    invariant every name: Text {
      (weights.get(name) else 0) == @casts.count((owner, done) => {
        not _rest.has(owner) and done.square == square and done.chain.last() == name
      })
    }

    invariant every _, weight in weights { weight > 0 }

    if cast.square == square { weights.increment(cast.adviser()) }
  }

  weights.into_list().sorted_by(((name, weight)) => (-weight, name[..]))
}

// Those whose advice carried a move, and the number of votes that each of them brought to it.
pub data Carriers { names: List<Text>, weight: Int } where not names.is_empty()

// This is none if the move has no votes.
pub fn Tally.carriers(self, square: Square) -> Carriers? {
  claim (result is none) == (@votes(square) == 0)

  // Nobody brought more than they did, and nobody who brought as many is left out.
  claim if result is some(carriers) {
    every name: Text {
      brought(self, square, name) <= carriers.weight
        and carriers.names.has(name) == (brought(self, square, name) == carriers.weight)
    }
  }

  prove every _, cast in @casts {
    cast.square != square or brought(self, square, cast.adviser()) > 0
  }

  advisers = @advisers(square)
  (_, most) = try advisers.first()
  names = advisers.filter(((_, weight)) => weight == most).map(((name, _)) => name)
  Carriers { names, weight: most }
}

// A tie goes to the move with more direct votes, and then to the gallery's stack that's nearest
// home.
pub fn Tally.winning_move(self, legal: [Square]) -> Square {
  require not legal.is_empty()
  claim legal.has(result)
  claim every other in legal { @votes(other) <= @votes(result) }
  claim every other in legal {
    if @votes(other) == @votes(result) {
      @direct_votes(other) < @direct_votes(result)
        or (@direct_votes(other) == @direct_votes(result) and result <= other)
    }
  }

  legal.max_by(square => (@votes(square), @direct_votes(square), -square))
    else panic("there's a legal move")
}

// The votes for all of the moves add up to one for each spectator who is counted.
pub proof fn each_vote_counts_once(tally: Tally) {
  claim range_list(1, track_length + 1).sum(square => tally.votes(square)) == tally.casts.size

  shares_add_up(tally.casts.values())
}

proof fn shares_add_up(casts: [Cast]) {
  claim range_list(1, track_length + 1).sum(square => casts.count(cast => cast.square == square))
    == casts.size

  if casts.size > 0 { shares_add_up(casts[..casts.size - 1]) }
}
