// What a newcomer needs to know.
import ./race { barred_opening, goal }

pub const text: Text = """
  The race
    The champion (C) runs right and the gallery (G) runs left. A stack moves as many
    squares as it is tall. Whatever it lands on joins it, and belongs to the mover.
    Carry {goal} counters off the far end to win. A side with no stack left loses.
    A race can't open with {barred_opening}.
  Right and wrong
    A move is right if, after it, the gallery has won or can win whatever the champion
    plays. Otherwise it's wrong. A ballot mattered if it offered both. When a race ends,
    each direct vote in a ballot that mattered counts as right or wrong for its voter.
  Spectators
    vote N        vote for moving the stack on square N (a bare N works too)
    unvote        take your vote back
    trust A B C   when you don't vote, follow A; if that leads nowhere, B; then C
    untrust       stop lending your vote
    play          take the champion's seat, if it's free
    queue         wait in line for the seat, or take it now if it's free
    unqueue       give up your place in line
  The champion
    move N        move the stack on square N (a bare N works too, except for
                  your first move after you're seated from the line)
    resign        give the race to the gallery
  Everyone
    look          show the board and, to spectators, the votes so far
    who           list who is here, with the best right minus wrong first
    review        show the summary of the last race that had a closed ballot
    review N      show that race's ballot N, with each move called right or wrong
    say TEXT      talk; the champion doesn't hear spectators
    quit          leave
  """
