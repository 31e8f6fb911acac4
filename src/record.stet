// How a person's advice has fared, to help others choose whom to trust. It only counts ballots that
// have closed, so the champion may see it.

pub type Record {
  pub readonly advised: Int = 0,    // the ballots in which they voted directly
  pub readonly played: Int = 0,     // those in which their move was played
  pub readonly winning: Int = 0,    // those of them in a race that the gallery went on to win
  pub readonly this_race: Int = 0,  // their moves that have been played in the current race
}
  claim @winning >= 0 and @this_race >= 0 and @winning + @this_race <= @played <= @advised

pub fn Record.new() -> Record { Record {} }

pub fn Record.add_advice(edit self, was_played: Bool) {
  @advised += 1
  if not was_played { return }
  @played += 1
  @this_race += 1
}

pub fn Record.end_race(edit self, has_gallery_won: Bool) {
  if has_gallery_won { @winning += @this_race }
  @this_race = 0
}

// Sorting by this puts the best adviser first.
pub fn Record.rank(self) -> (Int, Int) { (-@winning, -@played) }

// This is none for someone who has never advised.
pub fn Record.show(self) -> Text? {
  if @advised == 0 { return none }
  "advice played {@played} of {@advised}, {@winning} in winning races"
}

test "only advice that was played in a race that the gallery won counts as winning" {
  var record = Record()
  record.add_advice(true)
  record.end_race(false)
  for was_played in [true, false, true] { record.add_advice(was_played) }
  record.end_race(true)
  record.end_race(true)
  expect record.show() == "advice played 3 of 4, 2 in winning races"
}

test "advice that won ranks first, and then advice that was played" {
  won = Record { advised: 1, played: 1, winning: 1 }
  played = Record { advised: 2, played: 2 }
  ignored = Record { advised: 3, played: 1 }
  expect won.rank() < played.rank() < ignored.rank()
}
