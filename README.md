# The Gallery Plays Back

A TCP server for a club night. One champion plays a short race of stacking counters against
everyone else, who vote for moves or lend their votes to people they trust. Up to 100 people can
come and go as they like.

    stet build
    tmp/main --listen 127.0.0.1:7000

Listen on `0.0.0.0:7000` to let other machines in. `--ballot-time 45s` and `--move-time 1m` change
how long the gallery and the champion have for a move, which is 30 seconds and 2 minutes.

Players connect with any line-by-line client, such as `nc 127.0.0.1 7000`, and type a name.
There are no passwords, and nothing is saved.

## The race

      C                                G
      C  C  C  C  C        G  G  G  G  G
     ------------------------------------
      1  2  3  4  5  6  7  8  9 10 11 12
     < gallery 0/6         champion 0/6 >

The champion runs right and moves first, and the gallery runs left. A stack moves as many squares
as it is tall. Whatever it lands on joins it, and belongs to the mover. The first side to carry six
counters off the far end wins, and a side with no stack left loses. A race takes about 15 moves.
It can't open with 5, since the champion could then force a win. After any other opening, the
gallery can.

| Who | Types | To |
|-|-|-|
| A spectator | `vote 12`, or just `12` | propose or vote for moving the stack on square 12 |
| | `trust bob ann` | follow bob when they don't vote, or ann if bob leads nowhere |
| | `unvote`, `untrust` | take either back |
| | `play` | take the champion's seat, if it's free |
| | `queue`, `unqueue` | wait in line for the seat, or give up their place |
| The champion | `move 4`, or just `4` | move the stack on square 4 |
| | `resign` | give the race to the gallery |
| Anyone | `look`, `who`, `say TEXT`, `help`, `quit` | see the board, see the advisers' records, talk, read the rules, leave |
| | `review`, `review 3` | see the latest race's summary, or its third ballot |

Say that cy trusts bob, and bob trusts cy and then ann. Ann votes for 12 and di for 8. Cy sees:

    The ballot closes.
      12 to 10, making 3: 3 votes (ann 3)
      8 to 7: 1 vote (di 1)
    ann's advice carried the room, with 3 of 4 votes.
    Your vote: 12, lent through bob > ann.
    The gallery plays 12 to 10, making 3.

For 2 seconds after a ballot runs out of time, or half the ballot time if that's less, no vote is
taken, since it may have been meant for the old board. A vote that comes later than that still
counts in whichever ballot is open.

## The line for the seat

While the seat is taken, `queue` puts a spectator at the end of the line and tells them their
number, or just tells them if they already have one. While it's free between ballots, `queue` does
what `play` does. People in line vote and lend their votes as usual, and keep their places from race
to race, until they take the seat, type `unqueue` or leave. A spectator's `who` ends with them,
first to last:

    In line for the seat: cy, bob

When the seat comes free, the first in line takes it at once, as if they had typed `play`. But if
the champion leaves during a ballot, the seat stays empty until that ballot closes, since the
gallery has seen it. Until then `play` is refused, and `queue` works as it does while the seat is
taken, even if the line is empty.

Someone who is seated from the line has to make their first move with the word, as in `move 3`.
Until then a bare square is refused, since it may have been meant as a vote.

## Right and wrong

A move is *right* if, after it, the gallery has won or can win whatever the champion plays.
Otherwise it's *wrong*. A ballot *mattered* if it offered both. Nothing is judged until the race
ends. Then each direct vote in a ballot that mattered adds a right or a wrong to its voter's record,
whether or not it was played, and `who` puts the best right minus wrong first:

    bob: right 2, wrong 0; advice played 1 of 3, 0 in winning races; trusts cy

A resigned race is a winning one for every adviser but the person who resigns.

If any of the race's ballots closed, everyone gets a summary, which `review` shows again. Its last
line counts lent votes too.

    Ballots that mattered: 2 of 3. Type review and a number to see one.
      Ballot 1 was right: 8 to 7
      Ballot 2 was wrong: 11 to 10, making 2
    Your vote was right in 1 of 2.

`review 2` draws the board as it stood in that ballot, and names the direct voters who are still
here. Anyone may ask at any time, even during the next race.

      7 to 6, capturing 1: wrong
      9 to 8: right (bob)
      10 to 9, making 2: right
      11 to 10, making 2: wrong (cy, di)
      12 to 10, making 3: right
    The gallery played 11 to 10, making 2.

## Limits

The server is for a club's own network. A person is one connection, with no accounts and no limit
by address. So it doesn't stop someone who:
- holds a second connection, to vote twice, fill the room, or watch a ballot that they're the
  champion of. A dropped connection is still held until the server notices that it has gone.
- leaves and joins again, to skip the 10-second wait for the seat after running out of time.
- floods it, by reconnecting to get round the limit on talk, or with an endless line. The first can
  get a slow reader dropped, and the second keeps the server busy.

## What's proved

A person here is one connection, and the champion is whoever is in the seat. Ballots close, turns
run out and the line moves up when the server checks what's due. That it checks after every change
and at every deadline is only tested.

Votes and trust
- A spectator's vote and trust list are what they last validly asked for, and changing one leaves
  the other alone. A vote lasts until its ballot ends. A list lasts across ballots and races, while
  its owner stays in the gallery, and only loses those who leave.
- A count has at most one vote for each spectator, and each of those goes to just one move.
- A direct vote counts as it was cast, whomever its owner trusts.
- A lent vote follows trust that was really lent, and at each step takes the first name that can
  reach a voter without going round a circle. It's only left out if no chain reaches a voter.

Ballots and the race
- A ballot closes just when its time is up or every spectator has voted directly, unless the
  champion resigns first.
- No vote is taken for 2 seconds after a ballot runs out of time, or half the ballot time if that's
  less. Nothing else starts, lengthens or ends that pause, and outside it a spectator's legal vote
  in an open ballot is always taken. Each ballot's deadline is a whole ballot time after it opens.
  That these together leave half of each ballot for voting is only tested.
- Its winner is legal, no legal move had more votes, and a tie is broken as NOTES.md says. The race
  goes on from the board that this move leads to, or ends there if a side has won.
- Those who are named as having carried the room are just the ones who brought the most votes to
  the winner, and the number is what each brought. Putting that into words is only tested.
- A closed ballot adds to the records of those who voted directly, and counts their advice as played
  only if it was. Lending a vote adds nothing.
- A resignation counts everyone's played advice in that race as winning, apart from the resigner's
  own, which is never counted.
- Only legal moves are played, each moves its stack by the rules above, and no counter is made or
  lost. A race is won just when those rules say, unless the champion resigns.
- No race opens with 5. That the gallery can force a win after each other opening, and that its
  first ballot matters, is only tested, by trying them all.

Judging
- A move is judged right just when the gallery can force a win with it, and a ballot mattered just
  when it offered both kinds.
- No move is judged until its race ends. But if a position comes up again in the next race, `review`
  still shows which moves were right in it.
- Each ballot that closes is kept, and each vote that it counted is kept for its owner alone. A
  newcomer inherits no votes, and nobody loses one because someone else leaves.
- When a race ends, its closed ballots become the review, unless there are none. Each direct vote in
  one that mattered then adds one right or one wrong to its voter's record, and is never judged
  again. Nothing else changes those figures, so lent votes and a thrown-away ballot don't.

The line for the seat
- A spectator who types `queue` while the seat is taken, or during any ballot, goes to the end of
  the line, unless they're already in it. Nobody gets a place in any other way, has two, or inherits
  one with a name.
- A place only ends when its owner gives it up, leaves or is seated, and the rest keep their order.
- A seat that's free between ballots goes to the first in line. They get a full turn, their trust
  list is cleared, and an unfinished race goes on from where it stood.
- For someone seated from the line, neither a bare square nor a vote is played as a move until
  they've made one with `move`.
- Anyone else only gets the seat by their own `play` or `queue`, with nobody in line.

Secrecy
- The champion is sent nothing when a spectator votes, lends a vote, talks, or joins or leaves the
  line, unless that vote closes the ballot. Nobody takes the seat during a ballot, even from the
  line.
- Once the champion has left during a ballot, nobody is in the room until it closes but those who
  were already its spectators. So the champion can't come back under any name to see it or vote.
- Until a ballot closes, all that the champion is told is the same whatever its votes and the trust
  are. That holds even if they resign. An early close does tell them that everyone voted.
- When a ballot closes, the champion gets at most two messages about it, and their own summary if it
  ends the race. It's only tested that the two give nothing but the result and the move.

Never getting stuck
- Anyone with a free name gets in while there's room, except during a ballot whose champion has
  left. Being refused changes nothing in the room.
- The champion's legal move on their turn is always played, unless it would open the race with 5,
  or is a bare square for a first move after being seated from the line.
- Between ballots, with nobody in line, any spectator can take a free seat by `play` or `queue`,
  except a champion who has just run out of time. They can't until 10 seconds have passed, someone
  else has taken it, or they've left the room. Nothing else starts that wait, and nothing lengthens
  it.
- There's always a move to make, and a clock runs unless the race is waiting for a champion. Nobody
  can put off a ballot's deadline, and a turn ends when its time is up.
- No arrival, departure, command or deadline makes the room's rules panic or loop forever, short of
  one person advising in 2^63 ballots. Messages are only addressed to people who are in the room.

The proofs are about the room's rules, and stop at the commands that go in and the messages that
come out. They trust the standard library's sorting, and the one about departures trusts Stet's
model of Maps. That a command's speaker is in the room is checked at run time.

These are only tested:
- reading commands, including `help` and `quit` at the name prompt
- delivering each message to those it's addressed to, and limits on connections
- which reason a refusal gives, and the seconds that it says are left
- the wording of messages, where a plain model checks a ballot's standings, tie and credit
- what a summary or a review says and who gets it, which a plain model checks along with the records
- the answers to `queue` and `unqueue`, the line in `who`, and what the room is told when the first
  in line is seated, where a plain model checks the answers and the announcement
- the opening position, the order of `who`, and changes to the figures for advice played other than
  at a ballot's close or a resignation
- that the champion keeps the seat from one move to the next
- how long a champion's turn is, unless it's for someone seated from the line, and any turn's
  warning

On the whole server, a test checks that the champion hears the same from a busy gallery as from a
silent one. test/run.stet takes 100 people through three races on real sockets, including the
longest and the slowest to judge, and checks that judging takes under a second. It takes a tenth
of that, or less. Then it passes the seat down a line of 99. Nothing checks how long other replies
take.

## The code

| In src/ | What it has |
|-|-|
| race, trust, tally | the board, chains of trust, and the count |
| judge, search_proof | the search that says whether a move is right, and its proof |
| review | a race's closed ballots, their verdicts, and the words for them |
| room, stage, countdown, record | the room's rules, and the part of it that the champion may know |
| promises | the terms that the room's claims are written in |
| secrecy | the proof that the champion can't see an open ballot or a trust list |
| command, picture, report, help | what players type and read |
| main, talk, hub | the listener, each connection, and the state that they share |
