# Notes

## Open questions
- An adviser who takes the seat gains nothing in `winning races` by resigning, but still does by
  losing the race on the board, or if a later champion resigns it. Should taking the seat give up
  that race's figure altogether?

## Rules that must always hold
1. My vote counts at most once.
2. If I vote myself, my vote goes to that move, whomever I trust.
3. If I don't, my vote follows my names in order, and a circle never swallows it: it's counted
   whenever a chain of trust leads to someone who voted.
4. The move that's played is legal, and no legal move had more votes.
5. The champion never sees an open ballot. One who leaves during a ballot can't come back, under any
   name, to see it or vote in it.
6. People joining, leaving or going quiet never leaves the room stuck.
7. Besides the line, there are three waits: to join a ballot whose champion has left, to take the
   seat after running out of time, and to vote after a ballot has run out of time. None can be
   lengthened, or leaves the room stuck.
8. Apart from those, anyone with a free name gets in while there's room, and between ballots any
   spectator can take a free seat. It never stays free between ballots while anyone is in line.
9. Nobody gets a hint. Until a race ends, nothing that anyone is told depends on how its moves are
   judged.
10. A move is called right just when the gallery can force a win with it.
11. Each piece of advice is judged at most once, and only for the person who gave it.
12. People in line get the seat in the order they asked, and nobody gets it ahead of them.
13. Nobody has two places in line, inherits a place by taking a name, or is seated without asking.
14. However a race opens, the gallery can still force a win, and its first ballot matters.
15. Nothing that I could have typed as a vote is played as my first move after I'm seated from the
    line.
16. Everyone in the gallery has at least half of each ballot's time in which to vote.

## Other rules
- A ballot closes when its time is up, or as soon as every spectator has voted directly. So the
  champion can tell from an early close that everyone voted. A vote can be changed until then.
- The pause in voting after a ballot runs out of time is counted from when the room is told. If
  another ballot is open during it, even in a new race, a spectator's vote for any square from 1 to
  12 is told that the last ballot has just closed. Trust and deadlines aren't affected. A ballot
  that closes early or is thrown away starts no pause, and doesn't end one.
- A tie goes to the move with more direct votes, and then to the stack that's nearest home. That
  stack also moves if nobody votes.
- If the gallery has only one move, it's played without a ballot.
- Spectators see the open ballot and each other's trust lists. While in the seat, the champion sees
  neither those nor the spectators' talk, but sees each ballot's result once it has closed.
- A trust list has up to 8 people, who have to be in the room. It lasts across ballots and races.
- A circle of trust falls back first to the next names of the person who would close it. If ann
  trusts bob and then cy, and bob trusts ann and then di, ann's vote goes through bob to di, and
  bob's goes through ann to cy.
- A move is right if, after it, the gallery has won or can win whatever the champion plays, leaving
  resigning and clocks aside. Otherwise it's wrong. A ballot mattered if it offered both kinds.
  Judging never holds the room up for more than a second.
- A race's closed ballots are numbered from 1, with or without votes, and across changes of
  champion. A ballot that's thrown away by resigning is never judged, counted or shown.
- When a race ends, each direct vote that stood at the close of a ballot that mattered adds one
  right or one wrong to its voter's record, whether or not it was played, whoever won, and even if
  the voter has since taken the seat. Lending adds nothing.
- `who` shows a person's right and wrong once either is above 0. It also shows how often their
  advice was played, and how often that was in a race that the gallery won, resignations included.
  But resigning adds nothing to that figure for the person who resigns, then or in a later race.
- `who` sorts by right minus wrong, then by right, then by advice played in winning races, then by
  advice played, all highest first, and then by name.
- After the lines that end a race, everyone gets its summary, with the move that was played in each
  ballot that mattered. Its last line covers those of them in which the reader's vote was counted,
  direct or lent, and is left out if there are none. A race with no closed ballot has no summary,
  and leaves the earlier one to review.
- `review` shows the latest summary, and `review 3` shows that race's ballot 3, whether or not it
  mattered: the board, every legal move with its verdict and its direct voters by name, and the move
  that was played. Anyone in the room may ask at any time, even the champion, and even if the
  position has come up again in the next race. Nobody else is told.
- Before there's a summary, both forms of `review` are told that there's no race to review. After
  that, a whole number that names no ballot, however large or negative, is told so.
- Leaving ends a person's vote, their record, their advice that isn't judged yet, their wait for the
  seat, their place in line and all trust in them, and takes their name out of reviews, so that
  nobody inherits those by taking the name. Votes that were lent to them still count in the lenders'
  summaries.
- Taking the seat clears a person's own trust list. Trust in them is passed over until they're back
  in the gallery.
- If the champion leaves or runs out of time, the first in line takes the race over. With nobody in
  line it waits, and any spectator may take it over. An open ballot runs to its end first.
- While the seat is taken or a ballot is open, `queue` puts a spectator at the end of the line, or
  keeps their place, and gives their number. Otherwise it does just what `play` does, refusals
  included. `play` puts nobody in line. Nobody else hears of a place taken or given up, and the
  champion is refused both `queue` and `unqueue`.
- A place in line lasts across ballots and races, until its owner gives it up, takes the seat or
  leaves. A spectator's `who` ends with the line, if anyone is in it, and the champion's doesn't.
- When the first in line is seated, nobody is told that the seat is free. Everyone gets the lines
  that `play` gives, after all the others, including any summary.
- Until they've moved, any bare square from 1 to 12 is told to type `move`, even one that they
  couldn't play. A `move` that's refused doesn't count. Someone who is seated at once by their own
  `play` or `queue` may use a bare square.
- A champion who runs out of time can't take the seat for 10 seconds from when the room is told, or
  until someone else takes it. Their `play` is refused with the seconds left, rounded up, and in
  every other way they're a spectator. Nobody waits after resigning or finishing a race.
- From when the champion leaves during a ballot until it closes, nobody joins. A name that would
  otherwise be accepted is refused with the ballot's seconds left, rounded up, and the newcomer is
  asked again. The room is told nothing, and the name isn't held.
- Resigning throws an open ballot away, and counts as a win for the gallery. After any race, the
  champion goes back to the gallery.
- A turn of 20 seconds or more has a warning when 10 are left. A turn is at least a second long.
- A name is up to 16 of a-z, 0-9, _ and -, and starts with a letter. Case is ignored in names and
  commands. A newcomer who is silent for 5 minutes before giving one is disconnected.
- At the name prompt, `quit` ends the connection, and `help` or `?` prints the help and asks again.
  They're read as they are in the room, which is told nothing. Other command words are good names.
- A comma or a tab separates a command's words as a space does.
- A line is up to 512 bytes, and talk can't have control characters. A line that's refused gets a
  reply that starts with `!`, and the connection stays open. A line that's too long is read to its
  end first, at full speed, and its sender hears nothing until then.
- After a burst of 20 lines of any kind, a client is slowed to 5 a second. One that falls 256 KB
  behind, or reads nothing for a minute while output waits, is disconnected.
