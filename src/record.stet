// How a person's advice has fared, to help others choose whom to trust. It only counts ballots that
// have closed, so the champion may see it. A vote that they lent is only shown in their own
// summary.
import ./race { Board, Side, Square }
import ./review { Ballot, Judgment, Vote, are_within, count_advice }

pub type Record {
  pub readonly advised: Int = 0,    // the ballots in which they voted directly
  pub readonly played: Int = 0,     // those in which their move was played
  pub readonly winning: Int = 0,    // those of them in a race that the gallery went on to win
  pub readonly this_race: Int = 0,  // their played moves that the current race may add to those

  // Their advice in the ballots that mattered, of races that have ended.
  pub readonly right: Int = 0,
  pub readonly wrong: Int = 0,

  // Their counted votes in the current race, and in the one that's under review. These are kept
  // here so that they leave with their owner.
  pub readonly votes: List<Vote> = [],
  pub readonly reviewed: List<Vote> = [],
}
  claim @winning >= 0 and @this_race >= 0 and @winning + @this_race <= @played <= @advised

  // There are never more verdicts, given and to come, than the person has given advice.
  claim @right >= 0 and @wrong >= 0
  claim @right + @wrong + @votes.count(vote => vote.is_direct) <= @advised

// Whether a record has gained just this much advice, and has been settled if the race was won.
pub spec fn is_credited(
  before: Record,
  after: Record,
  advised: Int,
  played: Int,
  winner: Side?,
) -> Bool {
  this_race = before.this_race + played
  after.advised == before.advised + advised
    and after.played == before.played + played
    and after.winning == before.winning + (if winner == :gallery { this_race } else { 0 })
    and after.this_race == if winner is none { this_race } else { 0 }
}

// Whether a record has gained no advice, and has been settled if the race has a winner.
pub spec fn settles_advice(before: Record, after: Record, winner: Side?) -> Bool {
  is_credited(before, after, advised: 0, played: 0, winner)
}

// Whether the record has just these votes still to be judged, with its verdicts as they were.
pub spec fn holds_unjudged(before: Record, votes: [Vote], after: Record) -> Bool {
  after.votes == votes
    and after.reviewed == before.reviewed
    and after.right == before.right
    and after.wrong == before.wrong
}

// Whether each of these votes has been judged once, by this review, and none is left to judge.
pub spec fn holds_judged(before: Record, votes: [Vote], review: [Judgment], after: Record) -> Bool {
  after.votes.is_empty()
    and after.reviewed == votes
    and after.right == before.right + count_advice(after.reviewed, review, is_right: true)
    and after.wrong == before.wrong + count_advice(after.reviewed, review, is_right: false)
}

// Whether the record's own votes have been judged, unless the race had no ballot to review.
pub spec fn judges_votes(before: Record, review: [Judgment], after: Record) -> Bool {
  if review.is_empty() {
    holds_unjudged(before, before.votes, after)
  } else {
    holds_judged(before, before.votes, review, after)
  }
}

pub fn Record.new() -> Record { Record {} }

pub fn Record.add_advice(edit self, ballot: Size, square: Square, was_played: Bool) {
  @advised += 1
  @votes.push(Vote { ballot, square, is_direct: true })
  if not was_played { return }
  @played += 1
  @this_race += 1
}

pub fn Record.add_lent_vote(edit self, ballot: Size, square: Square) {
  @votes.push(Vote { ballot, square, is_direct: false })
}

// Keeps their advice in the current race from ever counting as winning.
pub fn Record.forfeit_race(edit self) { @this_race = 0 }

pub fn Record.end_race(edit self, has_gallery_won: Bool, review: [Judgment]) {
  proved require are_within(@votes, review.size)
  claim never panics
  claim judges_votes(old self, review, self)

  if has_gallery_won { @winning += @this_race }
  @this_race = 0
  @right += @votes.count(vote => vote.is_direct and vote.verdict(review) == true)
  @wrong += @votes.count(vote => vote.is_direct and vote.verdict(review) == false)
  if not review.is_empty() { @reviewed = replace(edit @votes, []) }
}

// Sorting by this puts the best adviser first.
pub fn Record.rank(self) -> (Int, Int, Int, Int) { (@wrong - @right, -@right, -@winning, -@played) }

// This is none for someone who has never advised.
pub fn Record.show(self) -> Text? {
  if @advised == 0 { return none }
  advice = "advice played {@played} of {@advised}, {@winning} in winning races"
  if @right > 0 or @wrong > 0 { "right {@right}, wrong {@wrong}; {advice}" } else { advice }
}

test "only advice that was played in a race that the gallery won counts as winning" {
  // No race opens with 5, because every reply to it is wrong. That makes a ballot that doesn't
  // matter, so no right or wrong is added to the figures that are tested here.
  hopeless = Judgment(Ballot { board: Board().after(:champion, 5), played: 8 })
  var record = Record()
  record.add_advice(0, 8, was_played: true)
  record.end_race(has_gallery_won: false, [hopeless])
  for ballot, was_played in [true, false, true] { record.add_advice(ballot, 8, was_played) }
  record.end_race(has_gallery_won: true, List.filled(3, hopeless))
  record.end_race(has_gallery_won: true, [])
  expect record.show() == "advice played 3 of 4, 2 in winning races"
}

test "advice that won ranks first, and then advice that was played" {
  won = Record { advised: 1, played: 1, winning: 1 }
  played = Record { advised: 2, played: 2 }
  ignored = Record { advised: 3, played: 1 }
  expect won.rank() < played.rank() < ignored.rank()
}

test "right minus wrong ranks ahead of all that, and then more right does" {
  sound = Record { advised: 2, right: 2 }
  busy = Record { advised: 5, right: 3, wrong: 2 }
  popular = Record { advised: 9, played: 9, winning: 9, right: 1 }
  mistaken = Record { advised: 9, played: 9, winning: 9, right: 4, wrong: 5 }
  expect sound.rank() < busy.rank() < popular.rank() < Record().rank() < mistaken.rank()
}
