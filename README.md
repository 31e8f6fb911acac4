# The Gallery Plays Back

A TCP server for a club night. One champion plays a short race of stacking counters against
everyone else, who vote for moves or lend their votes to people they trust. Up to 100 people can
come and go as they like.

    stet build
    tmp/main --listen 127.0.0.1:7000

Listen on `0.0.0.0:7000` to let other machines in. `--ballot-time 45s` and `--move-time 1m` change
how long the gallery and the champion have for a move, which is 30 seconds and 2 minutes.

Players connect with any line-by-line client, such as `nc 127.0.0.1 7000`, and type a name.
There are no passwords, and nothing is saved.

## The race

      C                                G
      C  C  C  C  C        G  G  G  G  G
     ------------------------------------
      1  2  3  4  5  6  7  8  9 10 11 12
     < gallery 0/6         champion 0/6 >

The champion runs right and moves first, and the gallery runs left. A stack moves as many squares
as it is tall. Whatever it lands on joins it, and belongs to the mover. The first side to carry six
counters off the far end wins, and a side with no stack left loses. A race takes about 15 moves.

| Who | Types | To |
|-|-|-|
| A spectator | `vote 12`, or just `12` | propose or vote for moving the stack on square 12 |
| | `trust bob ann` | follow bob when they don't vote, or ann if bob leads nowhere |
| | `unvote`, `untrust` | take either back |
| | `play` | take the champion's seat, if it's free |
| The champion | `move 5`, or just `5` | move the stack on square 5 |
| | `resign` | give the race to the gallery |
| Anyone | `look`, `who`, `say TEXT`, `help`, `quit` | see the board, see the advisers' records, talk, read the rules, leave |

Say that cy trusts bob, and bob trusts cy and then ann. Ann votes for 12 and di for 8. Cy sees:

    The ballot closes.
      12 to 10, making 3: 3 votes (ann 3)
      8 to 7: 1 vote (di 1)
    ann's advice carried the room, with 3 of 4 votes.
    Your vote: 12, lent through bob > ann.
    The gallery plays 12 to 10, making 3.

## What's proved

- A count has at most one vote for each spectator, and each of those goes to just one move.
- A direct vote counts as it was cast, whomever its owner trusts.
- A lent vote follows trust that was really lent, and at each step takes the first name that can
  reach a voter without going round a circle. It's only left out if no chain reaches a voter.
- Only legal moves are played, and no legal move had more votes than the one that a ballot plays.
- While a ballot is open, nobody can take the seat, and no spectator's command sends the champion
  anything. What the champion is told of their own commands, of comings and goings and of the clock
  is the same whatever the votes and the trust are. That leaves out the moment when the ballot ends,
  by closing or by a resignation.

The proofs are about the room's rules, in calls that don't panic. These are only tested: reading
commands and recording votes, delivering each message to the people that it's addressed to, the
wording, the moves of the race, ties, the advisers' records, the clocks, and that the room never
gets stuck. test/run.stet takes 100 people through a whole race on real sockets.

## The code

| In src/ | What it has |
|-|-|
| race, trust, tally | the board, chains of trust, and the count |
| room, stage, countdown, record | the room's rules, and the part of it that the champion may know |
| secrecy | the proof that the champion can't see an open ballot |
| command, picture, report, help | what players type and read |
| main, talk, hub | the listener, each connection, and the state that they share |
