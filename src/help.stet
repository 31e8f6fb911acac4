// What a newcomer needs to know.
import ./race { goal }

pub const text: Text = """
  The race
    The champion (C) runs right and the gallery (G) runs left. A stack moves as many
    squares as it is tall. Whatever it lands on joins it, and belongs to the mover.
    Carry {goal} counters off the far end to win. A side with no stack left loses.
  Spectators
    vote N        vote for moving the stack on square N (a bare N works too)
    unvote        take your vote back
    trust A B C   when you don't vote, follow A; if that leads nowhere, B; then C
    untrust       stop lending your vote
    play          take the champion's seat, if it's free
  The champion
    move N        move the stack on square N (a bare N works too)
    resign        give the race to the gallery
  Everyone
    look          show the board and, to spectators, the votes so far
    who           list who is here, with the best advisers first
    say TEXT      talk; the champion doesn't hear spectators
    quit          leave
  """
