// The time that's left for a turn.

const warning_time = 10s

pub type TurnTime = Duration where it >= 1s, "has to be at least 1s"

// How long each side has for a move.
pub data Pace { champion: TurnTime, ballot: TurnTime }

pub type Countdown { pub readonly ends: MonotonicTime, owes_warning: Bool }

// A short turn gets no warning, since it would come right after the turn's announcement.
pub fn Countdown.new(now: MonotonicTime, length: Duration) -> Countdown {
  Countdown { ends: now + length, owes_warning: length >= warning_time * 2 }
}

pub fn Countdown.is_over(self, now: MonotonicTime) -> Bool { now >= @ends }

// When there will next be something to announce.
pub fn Countdown.alarm(self) -> MonotonicTime {
  if @owes_warning { @ends - warning_time } else { @ends }
}

// Returns true just once, when the end is near.
pub fn Countdown.take_warning(edit self, now: MonotonicTime) -> Bool {
  if not @owes_warning or now < @alarm() { return false }
  @owes_warning = false
  true
}

// This is rounded up.
pub fn Countdown.seconds_left(self, now: MonotonicTime) -> Int {
  max((@ends - now).micros(), 0).ceil_div(1_000_000)
}

pub fn Countdown.show(self, now: MonotonicTime) -> Text { "{@seconds_left(now)}s left" }

test "any part of a second that's left counts as a whole one" {
  start = Clock.monotonic()
  countdown = Countdown(start, 2s)
  for (passed, left) in [(0s, 2), (999_999us, 2), (1s, 1), (1_999_999us, 1), (2s, 0), (1h, 0)] {
    expect countdown.seconds_left(start + passed) == left
  }
}
