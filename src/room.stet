// The room's rules. Each change returns the messages that it causes, and uses no port. This file
// has the room's state and the four ways to change it, with their claims. The parts do the work.
part room/seat, room/voting, room/closing, room/turns, room/views, room/promises, room/secrecy

import ./command { Command }
import ./countdown { Countdown, Pace }
import ./help
import ./picture
import ./race { Board, Side, Square }
import ./record { Record, holds_judged, holds_unjudged, is_credited, settles_advice }
import ./refusal { Refusal }
import ./report
import ./review { Ballot, Judgment, Vote }
import ./stage { SeatWait, Stage, judges_race, keeps_history }
import ./tally { Cast, Tally }
import ./trust { Voice }

pub const max_people = 100

pub data Message { to: List<Text>, text: Text }

pub type Room {
  stage: Stage,
  voices: Map<Text, Voice> = Map(),
  line: List<Text> = [],  // those who are waiting for the seat, first to last

  // This is when the room was last told that a ballot had run out of time.
  voting_paused_at: MonotonicTime? = none,
}
  // Everyone on the stage but the champion has a voice, and nobody else does.
  claim if @stage.champion is some(name) { @stage.people.has(name) and not @voices.has(name) }
  claim every name: Text {
    @voices.has(name) == (@stage.people.has(name) and @stage.champion != name)
  }

  // A vote is for a legal move in the open ballot, so none is left over from an earlier one.
  claim every _, voice in @voices {
    if voice.vote is some(square) {
      @stage.is_ballot_open() and @stage.board.has_stack(:gallery, square)
    }
  }

  // Trust is only in those who are here, so a newcomer has none.
  claim every _, voice in @voices {
    every trusted in voice.trusts { @stage.people.has(trusted) }
  }

  // A ballot's champion is never in its gallery, even by leaving and coming back as someone else.
  claim every pub method { keeps_champion_out(old self, self) }

  // Only a spectator waits for the seat, and only while others could take it.
  claim if @stage.seat_wait is some(wait) {
    @voices.has(wait.name) and @stage.champion is none and not @stage.is_ballot_open()
  }

  // Only a champion who is still to move can owe the word `move`.
  claim if @stage.must_type_move { @stage.champion is not none and @stage.turn is :champion }

  // Only spectators are in line, so a newcomer has no place, and nobody has two.
  claim every name in @line { @voices.has(name) }
  claim every at, name in @line { not @line[..at].has(name) }

  // The line is no way round the wait after running out of time.
  claim if @stage.seat_wait is some(wait) { not @line.has(wait.name) }

  // No vote is left over from another race, to be judged by a ballot that it wasn't in.
  claim @stage.has_ballots_for_votes()

  // The room is never stuck: there's a move to make, and either a clock is running or the race is
  // waiting for anyone to take the seat.
  claim @stage.board.winner() is none
  claim (@stage.countdown is none) == (@stage.champion is none and not @stage.is_ballot_open())

pub fn Room.new(pace: Pace) -> Room { Room { stage: Stage { pace } } }

fn Room.to_everyone(self, text: Str) -> Message { Message { to: @stage.people.keys(), text } }

fn Room.to_gallery(self, text: Str) -> Message { Message { to: @voices.keys(), text } }

fn to_one(name: Str, text: Str) -> Message { Message { to: [name], text } }

// Coming and going

pub fn Room.join(edit self, name: Str, now: MonotonicTime) -> List<Message> {
  claim never panics
  claim terminates
  claim if succeeds { can_deliver(self, result) }

  // Anyone with a free name gets in while there's room, with no vote and no trust, unless a ballot
  // is going on without its champion.
  claim succeeds
    == (not (old @stage).people.has(name)
      and (old @stage).people.size < 100
      and (old @stage.turn is :champion or old @stage.champion is not none))
  claim if succeeds { @voices.get(name) == Voice {} } else { identical(self, old self) }
  claim keeps_other_voices(old self, self, name) and keeps_turn(old @stage, @stage)
  claim @stage.seat_wait == old @stage.seat_wait and @line == old @line
  claim @voting_paused_at == old @voting_paused_at

  // They inherit no votes or verdicts.
  claim keeps_history(old @stage, @stage)

  if @stage.people.has(name) { fail Refusal.name_taken }
  if @stage.people.size >= max_people { fail Refusal.room_full }

  // A newcomer might be the champion who left, under any name.
  if @stage.is_ballot_open() and @stage.champion is none {
    countdown = @stage.countdown else panic("an open ballot has a deadline")
    fail Refusal.champion_left(countdown.seconds_left(now))
  }

  arrival = @to_everyone("{name} joins the gallery.")
  @stage.people[name] = Record()
  @voices[name] = Voice {}
  [
    arrival,
    to_one(name, "Welcome, {name}. Type help for the rules and commands.\n{@look(name, now)}"),
  ]
}

// Trust in a person ends when they leave, so that a newcomer who takes the name doesn't inherit it.
pub fn Room.leave(edit self, name: Str, now: MonotonicTime) -> List<Message> {
  claim never panics
  claim terminates
  claim can_deliver(self, result)

  // Their vote goes with them, and those who stay lose nothing but that name from their lists.
  claim not @stage.people.has(name)
  claim every other, before in old @voices {
    other == name
      or (@voices.get(other) is some(after)
        and after.vote == before.vote
        and after.trusts == before.trusts.filter(trusted => trusted != name))
  }

  // The race and an open ballot outlast the champion.
  claim if old @stage.champion == name {
    @stage.champion is none
      and @stage.board == old @stage.board
      and @stage.turn == old @stage.turn
      and if @stage.is_ballot_open() { @stage.countdown == old @stage.countdown }
  } else {
    keeps_turn(old @stage, @stage)
  }

  // Their own wait for the seat goes with them, and nobody else's changes.
  claim @stage.seat_wait
    == if (old @stage).seat_wait?.name == name { none } else { old @stage.seat_wait }

  // So does their place in line, and the rest keep their order.
  claim @line == (old @line).filter(other => other != name)

  // A pause in voting is left alone.
  claim @voting_paused_at == old @voting_paused_at

  // Those who stay keep their votes in closed ballots, even lent ones.
  claim keeps_history(old @stage, @stage)

  @stage.people.swap_remove(name)
  @voices.swap_remove(name)
  @line.retain(other => other != name)
  if @stage.seat_wait?.name == name { @stage.seat_wait = none }
  followers = @voices.keys().filter(other => @voices[other].trusts.has(name))
  strike_from_lists(edit @voices, name)

  var news = "{name} leaves."
  if @stage.champion == name { news = abandon_seat(news, edit @stage, @line, now) }
  [@to_everyone(news), Message { to: followers, text: "{name} is off your trust list." }]
}

// Commands

pub fn Room.obey(edit self, name: Str, command: Command, now: MonotonicTime) -> List<Message> {
  require @stage.people.has(name)
  claim never panics
  claim terminates
  claim can_deliver(self, result)

  // Votes and trust

  // A spectator's vote and their trust are just what they last asked for, apart from a vote that
  // may be late for the last ballot, and neither changes the other. Nobody else's command changes
  // them, except that a resignation ends the ballot.
  claim every owner, voice in @voices {
    voice.vote == vote_after(old self, name, command, now, owner)
      and voice.trusts == trusts_after(old self, name, command, owner)
  }

  claim keeps_time_to_vote(old self, now, self)

  // The seat and the line

  claim seats_only_speaker(old self, name, command, self)
  claim is_line_after(old self, name, command, @line)

  // The race

  claim obeys_on_stage(old @stage, old @line, name, command, now, @stage)

  // Resigning makes winning advice of everyone's but the resigner's own, and none is left to count
  // in a later race.
  claim if command is :resign and old @stage.champion == name {
    settles_resignation(old @stage, name, @stage)
  }

  // A race is judged just when it ends, and without any ballot that's still open.
  claim if ends_race(old @stage, name, command) {
    judges_race(old @stage, @stage)
  } else {
    keeps_history(old @stage, @stage)
  }

  // Secrecy

  // While a ballot is open, no spectator changes the stage, so none who has seen it takes the seat.
  claim if (old @stage).is_ballot_open() and old @stage.champion != name {
    identical(@stage, old @stage)
  }

  // No spectator's command ever reaches the champion, or changes what they can see.
  claim if old @stage.champion is some(champion) and champion != name {
    identical(@stage, old @stage) and every message in result { not message.to.has(champion) }
  }

  match command {
    :help => [to_one(name, help.text)]
    :say(remark) => [@say(name, remark)]
    :look => [to_one(name, @look(name, now))]
    :who => [to_one(name, @who(name))]
    :review => [to_one(name, @review(name))]
    :review_ballot(number) => [to_one(name, @review_ballot(number))]
    :play => @take_seat(name, now)
    :queue => @queue(name, now)
    :unqueue => @unqueue(name)
    :resign => @resign(name, now)
    :vote(square) => @vote(name, square, now)
    :choose(square) if @voices.has(name) => @vote(name, square, now)
    :choose(square) => @move_by_bare_square(name, square, now)
    :move(square) => @move(name, square, now)
    :unvote => @unvote(name)
    :trust(names) => @trust(name, names)
  } catch Refusal(refusal) {
    [to_one(name, "! {refusal.words()}")]
  }
}

// Moving the race on

// When `advance` will next have something to do, if nothing else changes.
pub fn Room.alarm(self) -> MonotonicTime? { @stage.countdown?.alarm() }

// Does whatever has become due. Call it after every change, and at the alarm.
pub fn Room.advance(edit self, now: MonotonicTime) -> List<Message> {
  // A panic here would end the server. A record's count would need 2^63 ballots to overflow.
  claim never panics except [Record.add_advice]
  claim terminates
  claim can_deliver(self, result)

  // The seat and the line

  spec seated = due_to_be_seated(old self, now)
  claim fills_seat_from_line(old self, now, self)
  claim is_seat_wait_after(old @stage, seated, now, @stage.seat_wait)

  // Nobody is left waiting for an empty seat, unless a ballot has to close first.
  claim @line.is_empty() or @stage.champion is not none or @stage.turn is :gallery

  // Votes and trust

  // Trust outlasts ballots and races, and a vote lasts as long as its ballot.
  claim keeps_trust(old self, self, seated)
  claim if @stage.is_ballot_open() { identical(@voices, old @voices) }

  // Voting pauses when a ballot runs out of time, and for nothing else.
  spec has_ballot_run_out = (old @stage).is_ballot_open() and is_time_up(old @stage, now)
  claim @voting_paused_at == if has_ballot_run_out { now } else { old @voting_paused_at }

  // The race

  // A ballot closes just when it's due, and then the race goes on from its winning move. Between
  // ballots, the race is kept for the next champion. Nothing else touches the turn.
  spec is_closing = (old @stage).is_ballot_open() and is_due_to_close(old self, now)
  claim if is_closing {
    plays_winning_move(old self, self, seated)
      and announces_outcome(old self, result)
      and credits_advisers(old self, self)
  } else if not (old @stage).is_ballot_open()
      and (is_time_up(old @stage, now) or seated is not none) {
    @stage.champion == seated and @stage.board == old @stage.board and @stage.turn is :champion
  } else {
    keeps_turn(old @stage, @stage)
  }

  // A ballot that closes is kept, with each counted vote. Nothing is judged unless it ends the
  // race.
  claim if is_closing { keeps_ballot(old self, @stage) } else { keeps_history(old @stage, @stage) }

  is_late = @stage.countdown is some(countdown) and countdown.is_over(now)
  messages = match @stage.turn {
    :champion if is_late => @time_out_champion(now)
    :gallery if is_late => @time_out_ballot(now)
    :gallery if @has_everyone_voted() => @close_ballot(now)
    else => @warn_if_due(now)
  }

  messages + @seat_first_in_line(now)
}

fn Room.warn_if_due(edit self, now: MonotonicTime) -> List<Message> {
  edit countdown = @stage.countdown else return []
  if countdown.take_warning(now) { [@to_everyone("{countdown.show(now)}.")] } else { [] }
}
