// How the champion's seat changes hands, and the line for it.
part of room

const seat_wait_time = 10s

// Waiting in line

fn Room.queue(edit self, name: Str, now: MonotonicTime) -> List<Message> {
  require @stage.people.has(name)

  if @stage.is_seat_open() { return @take_seat(name, now) }
  if not @voices.has(name) { fail Refusal.not_spectator }
  ahead = @line.find(name) else @line.size
  @line.push_unique(name)
  [to_one(name, "You're number {ahead + 1} in line for the seat.")]
}

fn Room.unqueue(edit self, name: Str) -> List<Message> {
  if not @voices.has(name) { fail Refusal.not_spectator }
  if not @line.has(name) { fail Refusal.not_in_line }
  @line.retain(other => other != name)
  [to_one(name, "You're out of the line.")]
}

// Taking the seat

// A spectator has seen the open ballot, so can't take the seat until it has closed.
fn Room.take_seat(edit self, name: Str, now: MonotonicTime) -> List<Message> {
  require @stage.people.has(name)

  if @stage.champion is not none { fail Refusal.seat_taken }
  if @stage.is_ballot_open() { fail Refusal.ballot_open }
  if not @line.is_empty() { fail Refusal.seat_taken }  // `advance` is about to fill it.
  if @stage.seat_wait is some(wait) and wait.name == name and not wait.countdown.is_over(now) {
    fail Refusal.out_of_time(wait.countdown.seconds_left(now))
  }

  @seat(name, is_from_line: false, now)
}

// Those in line have seen an open ballot, so if its champion has left, they wait until it closes.
fn Room.seat_first_in_line(edit self, now: MonotonicTime) -> List<Message> {
  claim keeps_trust(
    old self,
    self,
    seated: if (old @stage).is_seat_open() { (old @line).first() } else { none },
  )

  if @line.is_empty() or not @stage.is_seat_open() { return [] }
  first = @line.remove(0)
  @seat(first, is_from_line: true, now)
}

fn Room.seat(edit self, name: Str, is_from_line: Bool, now: MonotonicTime) -> List<Message> {
  proved require @voices.has(name) and not @line.has(name)
  proved require @stage.champion is none and @stage.turn is :champion

  @voices.swap_remove(name)
  @stage.champion = name
  @stage.must_type_move = is_from_line
  @stage.seat_wait = none
  @stage.restart_clock(now)
  [@to_everyone("{name} takes the champion's seat.\n{@stage.show(now)}")]
}

// Losing the seat, which a champion does by leaving, by running out of time or when a race ends

// The race waits for whoever takes the seat. Returns the news, with what happens next.
fn abandon_seat(news: Str, edit stage: Stage, line: [Text], now: MonotonicTime) -> Text {
  claim stage.champion is none

  stage.empty_seat()
  if stage.is_ballot_open() { return "{news} The ballot goes on." }
  stage.restart_clock(now)
  with_prompt(news, stage, line, now)
}

// Others get the first chance of the seat.
fn Room.time_out_champion(edit self, now: MonotonicTime) -> List<Message> {
  proved require @stage.turn is :champion and @stage.countdown is not none

  name = @stage.champion else panic("the clock only runs for a champion who is seated")
  @stage.seat_wait = SeatWait { name, countdown: Countdown(now, seat_wait_time) }
  free_seat(edit @stage, edit @voices)
  @stage.restart_clock(now)
  news = "The champion is out of time, and joins the gallery."
  [@to_everyone(with_prompt(news, @stage, @line, now))]
}

// Sends the champion, if there is one, back to the gallery.
fn free_seat(edit stage: Stage, edit voices: Map<Text, Voice>) {
  if stage.champion is some(name) { voices[name] = Voice {} }
  stage.empty_seat()
}

// Ends the news with what happens next, unless that's the first in line taking the seat, which
// `advance` announces.
fn with_prompt(news: Str, stage: Stage, line: [Text], now: MonotonicTime) -> Text {
  proved require stage.times_someone()

  if stage.is_seat_open() and not line.is_empty() { return news }
  "{news}\n{stage.prompt(now)}"
}
