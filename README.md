# The Gallery Plays Back

This is a TCP server for a club night. One champion plays a short race of stacking counters against
everyone else, who are the gallery. Each spectator votes for a move, or lends their vote to people
they trust. When the race ends, the server shows whose advice was right. Up to 100 people can come
and go as they like. There are no passwords, and nothing is saved.

## Running a race

Build the server and start it:

    stet build
    tmp/main --listen 127.0.0.1:7000

Ann, Bob and Cy each run `nc 127.0.0.1 7000` in a terminal of their own, or any other line-by-line
client. Then they type these lines, in this order:

| Who | Types | What happens |
|-|-|-|
| Ann | `ann` | She joins the gallery under that name. |
| Bob | `bob` | He joins. |
| Cy | `cy` | She joins. |
| Cy | `trust bob` | She lends her vote to Bob. |
| Ann | `play` | She takes the champion's seat. |
| Ann | `move 1` | She moves the stack on square 1, and a ballot opens for the gallery's reply. |
| Bob | `vote 12` | He votes for moving the stack on square 12. |

Now they wait. A ballot only closes early if every spectator has voted directly, and Cy hasn't, so
this one has to run out of time, 30 seconds after Ann's move. Cy sees:

    10s left.
    The ballot closes.
      12 to 10, making 3: 2 votes (bob 2)
    bob's advice carried the room, with 2 of 2 votes.
    Your vote: 12, lent through bob.
    The gallery plays 12 to 10, making 3.

The new board follows, and it's Ann's turn again.

To let other machines in, listen on `0.0.0.0:7000`. The gallery has 30 seconds for a move and the
champion has 2 minutes, which flags such as `--ballot-time 45s` and `--move-time 1m` change.

## How to play

      C                                G
      C  C  C  C  C        G  G  G  G  G
     ------------------------------------
      1  2  3  4  5  6  7  8  9 10 11 12
     < gallery 0/6         champion 0/6 >

The champion runs right and moves first, and the gallery runs left. A stack moves as many squares
as it is tall. Whatever it lands on joins it, and belongs to the mover. The first side to carry six
counters off the far end wins, and a side with no stack left loses. A race takes about 15 moves.
It can't open with 5, since the champion could then force a win.

| Who | Types | To |
|-|-|-|
| A spectator | `vote 12`, or just `12` | propose or vote for moving the stack on square 12 |
| | `trust bob ann` | follow bob when they don't vote, or ann if bob leads nowhere |
| | `unvote`, `untrust` | take either back |
| | `play` | take the champion's seat, if it's free |
| | `queue`, `unqueue` | wait in line for the seat, or give up their place |
| The champion | `move 4`, or just `4` | move the stack on square 4 |
| | `resign` | give the race to the gallery |
| Anyone | `look`, `who`, `say TEXT`, `help`, `quit` | see the board, see the advisers' records, talk, read the rules, leave |
| | `review`, `review 3` | see the latest race's summary, or its third ballot |

A vote can be changed until its ballot closes, and a trust list lasts across ballots and races.
For 2 seconds after a ballot runs out of time, or half the ballot time if that's less, no vote is
taken, since it may have been meant for the old board. A vote that comes later than that counts in
whichever ballot is open. NOTES.md has the finer rules, such as how a tie is broken.

### The line for the seat

While the seat is taken, `queue` puts a spectator at the end of the line and tells them their
number, or just tells them if they already have one. While it's free between ballots, `queue` does
what `play` does. People in line vote and lend their votes as usual, and keep their places from race
to race, until they take the seat, type `unqueue` or leave. A spectator's `who` ends with them,
first to last:

    In line for the seat: cy, bob

When the seat comes free, the first in line takes it at once. But if the champion leaves during a
ballot, the seat stays empty until that ballot closes, since the gallery has seen it. Until then
`play` is refused, and `queue` works as it does while the seat is taken, even if the line is empty.

Someone who is seated from the line has to make their first move with the word, as in `move 3`.
Until then a bare square is refused, since it may have been meant as a vote.

### Right and wrong

A move is *right* if, after it, the gallery has won or can win whatever the champion plays.
Otherwise it's *wrong*. A ballot *mattered* if it offered both. Nothing is judged until the race
ends. Then each direct vote in a ballot that mattered adds a right or a wrong to its voter's record,
whether or not it was played, and `who` puts the best right minus wrong first:

    bob: right 2, wrong 0; advice played 1 of 3, 0 in winning races; trusts cy

A resigned race is a winning one for every adviser but the person who resigns.

If any of the race's ballots closed, everyone gets a summary, which `review` shows again. Its last
line counts lent votes too.

    Ballots that mattered: 2 of 3. Type review and a number to see one.
      Ballot 1 was right: 8 to 7
      Ballot 2 was wrong: 11 to 10, making 2
    Your vote was right in 1 of 2.

`review 2` draws the board as it stood in that ballot, and names the direct voters who are still
here. Anyone may ask at any time, even if the same position has come up in the next race.

      7 to 6, capturing 1: wrong
      9 to 8: right (bob)
      10 to 9, making 2: right
      11 to 10, making 2: wrong (cy, di)
      12 to 10, making 3: right
    The gallery played 11 to 10, making 2.

## Limits

The server is for a club's own network. A person is one connection, with no accounts and no limit
by address. So it doesn't stop someone who:
- holds a second connection, to vote twice, fill the room, or watch a ballot that they're the
  champion of. A dropped connection is still held until the server notices that it has gone.
- leaves and joins again, to skip the 10-second wait for the seat after running out of time.
- floods it, by reconnecting to get round the limit on talk, or with an endless line. The first can
  get a slow reader dropped, and the second keeps the server busy.

## What's proved

The proofs are about the room's rules, from the commands that go in to the messages that come out.
They trust the standard library's sorting and Stet's model of Maps. `stet prove --list-claims` lists
every claim.

- **Votes.** Each spectator's vote counts at most once, and a direct vote counts as it was cast. A
  lent vote takes the first name that can reach a voter without going round a circle, and is only
  left out if no chain reaches one.
- **Ballots.** A ballot closes just when its time is up or every spectator has voted directly,
  unless the champion resigns first. Outside the pause in voting, a spectator's legal vote in it is
  always taken. No legal move had more votes than the one that's played.
- **The race.** Only legal moves are played, no counter is made or lost, and no race opens with 5.
  A race is won just when the rules say, unless the champion resigns.
- **Judging.** A move is judged right just when the gallery can force a win with it, and never
  before its race ends. Each direct vote in a closed ballot that mattered then adds one right or one
  wrong to its own voter's record. Resigning gives the resigner no win.
- **The seat.** A seat that's free between ballots goes to the first in line, and nobody is seated
  without asking. Their first move is never a vote or a bare square.
- **Secrecy.** Until a ballot closes, all that the champion is told is the same whatever its votes
  and the trust are. An early close does tell them that everyone voted. Nobody takes the seat during
  a ballot, and nobody joins one whose champion has left.
- **Never getting stuck.** There's always a move to make, and a clock runs unless the race is
  waiting for a champion. Nobody can put off a ballot's deadline, or lengthen a wait. Nothing makes
  the room's rules panic or loop forever, short of one person advising in 2^63 ballots. That a
  command's speaker is in the room is checked on every call.

## What's only tested

- The server reads commands, delivers each message to the right people, and limits its connections.
- It checks what's due after every change and at every deadline, which the proofs about time need.
- Replies, refusals, summaries and reviews have the right words, and go to the right people. Plain
  models check those for ballots, the line and reviews.
- When a ballot closes, the champion is told its result and the move, but not how votes were lent.
- Half of each ballot is left for voting, and each turn has the right length and warning.
- The opening position is as shown. After each allowed opening, the gallery can force a win and its
  first ballot matters.
- The champion keeps the seat from one move to the next.
- `who` is in the right order, and its figures for advice played are right at other times than a
  ballot's close or a resignation.
- Judging takes under a second. test/run.stet takes 100 people through the longest race and the
  slowest to judge, on real sockets. Nothing checks how long other replies take.

To check it all, run `stet prove --thorough`, and then `stet test --thorough --scripts`.

## The code

| In src/ | What it has |
|-|-|
| race, trust, tally | the board, chains of trust, and the count |
| judge, search_proof | the search that says whether a move is right, and its proof |
| review | a race's closed ballots, their verdicts, and the words for them |
| stage, countdown, record | the part of the room that the champion may know |
| room | the room's state and the four ways to change it, with their claims |
| room/seat | how the seat changes hands, and the line for it |
| room/voting, room/closing | votes, trust and the pause in voting, and closing a ballot |
| room/turns | the champion's moves, passing the turn, and ending a race |
| room/views | talk, `look`, `who` and `review` |
| room/promises | the terms that the room's claims are written in |
| room/secrecy | the proof that the champion can't see an open ballot or a trust list |
| command, refusal, picture, report, help | what players type and read |
| main, talk, hub | the listener, each connection, and the state that they share |
| scenes/ | tests of what clients see, with a file for each subject and one for shared helpers |

A module's own tests are at its end, or in the .tests file beside it. room.tests takes the room
through random evenings.
