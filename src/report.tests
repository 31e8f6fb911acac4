import ./trust { Voice }

type Person = ann | bob | cy | di | ed | flo
type Pick = Int where 8 <= it <= 10

// Someone who lends their vote only names one person, so a chain is easy to follow.
type Stance = votes(Pick) | lends(Person)

// A vote, and the person who cast it directly.
data Advice { square: Int, adviser: Text }

fn follow(stances: [Stance; 6], person: Person) -> Advice? {
  var holder = person
  for _ in stances {
    match stances[Int(holder)] {
      :votes(square) => return Advice { square, adviser: holder.name }
      :lends(next) => holder = next
    }
  }

  none
}

// The plain model of a closed ballot, on the first board. It returns the winning move and the
// words.
fn plain_outcome(stances: [Stance; 6]) -> (Square, List<Text>) {
  counted = Person.all.filter_map(person => follow(stances, person))
  if counted.is_empty() {
    return (8, ["The ballot closes with no votes, so the stack nearest home moves."])
  }

  var lines: List<Text> = ["The ballot closes."], best = List<Square>()
  for total in reverse 1..=6 {
    squares = [8, 9, 10].filter(square => counted.count(vote => vote.square == square) == total)
    if best.is_empty() { best = squares.filter_map(square => Square.of(square)) }
    for square in squares {
      move = if square == 8 { "8 to 7" } else { "{square} to {square - 1}, making 2" }
      advisers = plain_advisers(counted, square).map(((name, weight)) => "{name} {weight}")
      lines.push("  {move}: {in_words(total)} ({advisers.join(", ")})")
    }
  }

  var played = best[0]
  for square in best {
    if plain_advisers(counted, square).size > plain_advisers(counted, played).size {
      played = square
    }
  }

  if best.size > 1 {
    lines.push("A tie goes to more direct votes, and then to the stack nearest home.")
  }

  advisers = plain_advisers(counted, played)
  most = advisers[0].1
  names = advisers.filter(adviser => adviser.1 == most).map(adviser => adviser.0)
  lines.push(
    if names.size == 1 {
      "{names[0]}'s advice carried the room, with {most} of {in_words(counted.size)}."
    } else {
      "The advice of {names.join(", ")} carried the room, with {in_words(most)} each."
    }
  )

  (played, lines)
}

fn plain_advisers(counted: [Advice], square: Int) -> List<(Text, Int)> {
  var advisers = List<(Text, Int)>()
  for weight in reverse 1..=6 {
    for person in Person.all {
      if counted.count(vote => vote == Advice { square, adviser: person.name }) == weight {
        advisers.push((person.name, weight))
      }
    }
  }

  advisers
}

fn in_words(count: Int) -> Text {
  if count == 1 { "1 vote" } else { "{count} votes" }
}

test "a ballot is announced as the plain model would announce it" (stances: [Stance; 6]) {
  // They join in reverse, so that the order of names doesn't come from the order of arrival.
  var voices = Map<Text, Voice>()
  for person in Person.all.reversed() {
    voices[person.name] = match stances[Int(person)] {
      :votes(square) => Voice { vote: square }
      :lends(trusted) => Voice { trusts: [trusted.name] }
    }
  }

  counted = tally.count(voices)
  (played, lines) = plain_outcome(stances)
  expect counted.winning_move(Board().moves(:gallery)) == played
  expect outcome(Board(), counted, played) == lines.join("\n")
}
