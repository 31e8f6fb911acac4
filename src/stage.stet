// All that the champion may know. An open ballot's votes and all trust are kept out of it, so
// nothing that's shown from a Stage alone gives them away.
import ./countdown { Countdown, Pace }
import ./picture
import ./race { Board, Side }
import ./record { Record, holds_judged, holds_unjudged, judges_votes, settles_advice }
import ./review { Ballot, Judgment, Vote, are_within }

pub data Stage {
  pace: Pace,
  people: Map<Text, Record> = Map(),
  champion: Text? = none,
  must_type_move: Bool = false,  // The champion was seated from the line, and hasn't moved yet.
  board: Board = Board(),
  turn: Side = :champion,
  countdown: Countdown? = none,  // There's none while the race waits for a champion.
  seat_wait: SeatWait? = none,
  ballots: List<Ballot> = [],   // those that have closed in the current race
  review: List<Judgment> = [],  // those of the latest race that ended with any
}

// Who ran out of time, and how long others have to take the seat first. Nothing is announced when
// the countdown is over, so this stays until they leave or someone sits down.
pub data SeatWait { name: Text, countdown: Countdown }

pub fn Stage.is_ballot_open(self) -> Bool { @turn is :gallery }

// Whether the race is waiting for a champion. It isn't while a ballot goes on without one.
pub fn Stage.is_seat_open(self) -> Bool { @champion is none and not @is_ballot_open() }

// Whether the clock, if it's running, is the gallery's or a seated champion's.
pub spec fn Stage.times_someone(self) -> Bool {
  @countdown is none or @is_ballot_open() or @champion is not none
}

// Whether everyone's votes are in ballots that the stage holds.
pub spec fn Stage.has_ballots_for_votes(self) -> Bool {
  every _, record in @people {
    are_within(record.votes, @ballots.size) and are_within(record.reviewed, @review.size)
  }
}

// Whether the stage has a review of just these ballots, and none that are still to be judged.
pub spec fn Stage.has_review_of(self, ballots: [Ballot]) -> Bool {
  @ballots.is_empty()
    and @review.size == ballots.size
    and every at, judgment in @review { judgment.ballot == ballots[at] }
}

// Whether the closed ballots, everyone's votes in them and all verdicts are as they were. A
// newcomer has no votes and no verdicts.
pub spec fn keeps_history(before: Stage, after: Stage) -> Bool {
  after.ballots == before.ballots
    and after.review == before.review
    and every name, record in after.people {
      earlier = before.people.get(name) else Record()
      holds_unjudged(earlier, earlier.votes, record)
    }
}

// Whether the race's closed ballots, if it has any, have been judged, with everyone's votes in
// them.
pub spec fn judges_race(before: Stage, after: Stage) -> Bool {
  if before.ballots.is_empty() { return keeps_history(before, after) }
  after.has_review_of(before.ballots) and every name, record in after.people {
    earlier = before.people.get(name) else Record()
    holds_judged(earlier, earlier.votes, after.review, record)
  }
}

pub fn Stage.empty_seat(edit self) {
  @champion = none
  @must_type_move = false
}

// Starts the clock for whoever is to move, or stops it if there's nobody.
pub fn Stage.restart_clock(edit self, now: MonotonicTime) {
  @countdown = match @turn {
    :gallery => Countdown(now, @pace.ballot)
    :champion if @champion is not none => Countdown(now, @pace.champion)
    :champion => none
  }
}

// Judges the race that has been won, settles everyone's record for it, and sets up a new one.
// Nothing is judged any sooner, so not even the time that it takes can give a hint.
pub fn Stage.start_next_race(edit self, winner: Side, now: MonotonicTime) {
  proved require @has_ballots_for_votes()
  claim never panics
  claim terminates
  claim @has_ballots_for_votes()
  claim judges_race(old self, self)
  claim every name: Text { @people.has(name) == (old @people).has(name) }
  claim every name, record in @people { settles_advice((old @people)[name], record, winner) }
  claim @board == Board()
    and @turn is :champion
    and @champion == old @champion
    and @seat_wait == old @seat_wait
  claim if @champion is none { @countdown is none }

  judgments = @ballots.map(ballot => Judgment(ballot))
  settle_records(edit @people, winner, judgments)
  if not judgments.is_empty() { @review = judgments }
  @ballots.clear()
  @board = Board()
  @turn = :champion
  @restart_clock(now)
}

fn settle_records(edit people: Map<Text, Record>, winner: Side, review: [Judgment]) {
  proved require every _, record in people { are_within(record.votes, review.size) }
  claim never panics
  claim every name: Text { people.has(name) == (old people).has(name) }
  claim every name, record in people { is_settled((old people)[name], record, winner, review) }

  for _, edit record in people {
    invariant every name, current in people {
      if _rest.has(name) {
        current == (old people)[name]
      } else {
        is_settled((old people)[name], current, winner, review)
      }
    }

    record.end_race(winner is :gallery, review)
  }
}

spec fn is_settled(before: Record, after: Record, winner: Side, review: [Judgment]) -> Bool {
  settles_advice(before, after, winner) and judges_votes(before, review, after)
}

// The board, and what happens next.
pub fn Stage.show(self, now: MonotonicTime) -> Text {
  proved require @times_someone()

  "{picture.draw(@board)}\n{@prompt(now)}"
}

pub fn Stage.prompt(self, now: MonotonicTime) -> Text {
  proved require @times_someone()
  claim never panics

  countdown = @countdown else return "The champion's seat is free. Type play to take it."
  if @is_ballot_open() {
    return "The ballot is open, with {countdown.show(now)}. Spectators, type vote and a square:{@list_moves()}"
  }

  champion = @champion else panic("the clock only runs for a champion who is seated")
  "It's {champion}'s turn, with {countdown.show(now)}. Champion, type move and a square:{@list_moves()}"
}

fn Stage.list_moves(self) -> Text {
  @board.unbarred_moves(@turn).map(square => "\n  {picture.describe_move(@board, square)}").join("")
}

// Everyone's name, with the best advisers first.
pub fn Stage.ranking(self) -> List<Text> {
  @people.keys().sorted().sorted_by(name => @people[name].rank())
}

// One person's line in the list of who is here.
pub fn Stage.introduce(self, name: Str) -> Text {
  title: Text = if @champion == name { "{name} (champion)" } else { name }
  record = @people[name].show() else return title
  "{title}: {record}"
}

// The summary of the race that's under review, as one person reads it.
pub fn Stage.summary(self, name: Str) -> Text {
  proved require @has_ballots_for_votes()

  review.summarize(@review, @people[name].reviewed)
}

// One ballot of the race that's under review. It only names voters who are still here.
pub fn Stage.show_ballot(self, ballot: Size) -> Text {
  proved require ballot < @review.size

  names = @people.keys().sorted()
  @review[ballot].show(square => {
    names.filter(name => @people[name].reviewed.has(Vote { ballot, square, is_direct: true }))
  })
}
