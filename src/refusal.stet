// Why the room turns a newcomer or a command down, and what it tells them.
import ./race { barred_opening }

pub type Refusal =
  | name_taken
  | room_full
  | champion_left(Int)  // This holds the seconds until the ballot's deadline.
  | seat_taken
  | out_of_time(Int)  // This holds the seconds until they may take the seat.
  | ballot_open
  | no_ballot
  | just_closed
  | no_vote
  | not_in_line
  | not_champion
  | not_spectator
  | unknown_person
  | trusts_self
  | no_stack
  | barred_opening
  | must_type_move
  | nothing_to_review
  | no_such_ballot

pub fn Refusal.words(self) -> Text {
  match self {
    :name_taken => "That name is taken."
    :room_full => "The room is full."
    :champion_left(seconds) =>
      "The champion left during this ballot. Try again when it closes, in {seconds}s at most."
    :seat_taken => "The champion's seat is taken."
    :out_of_time(seconds) =>
      "You ran out of time, so others have {seconds}s to take the seat first."
    :ballot_open => "Wait until the ballot closes."
    :no_ballot => "No ballot is open."
    :just_closed => "The last ballot has just closed. Check the board, and vote again."
    :no_vote => "You have no vote to take back."
    :not_in_line => "You aren't in line."
    :not_champion => "Only the champion can do that."
    :not_spectator => "Only a spectator can do that."
    :unknown_person => "You can only trust people who are here. Type who to list them."
    :trusts_self => "You can't lend your vote to yourself."
    :no_stack => "Your side has no stack on that square."
    :barred_opening => "A race can't open with {barred_opening}."
    :must_type_move => "You're the champion now. Type move and a square."
    :nothing_to_review => "There's no race to review yet."
    :no_such_ballot => "That race had no such ballot."
  }
}
