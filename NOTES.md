# Notes

## Rules that must always hold
1. My vote counts at most once.
2. If I vote myself, my vote goes to that move, whomever I trust.
3. If I don't, my vote follows my names in order, and a circle never swallows it: it's counted
   whenever a chain of trust leads to someone who voted.
4. The move that's played is legal, and no legal move had more votes.
5. The champion never sees an open ballot. One who leaves during a ballot can't come back, under any
   name, to see it or vote in it.
6. People joining, leaving or going quiet never leaves the room stuck. Anyone with a free name gets
   in while there's room, any spectator can vote in an open ballot, and between ballots any
   spectator can take a free seat that nobody is in line for. There are just three waits, and none
   can be lengthened:
   - Nobody joins from when the champion leaves during a ballot until it closes.
   - A champion who runs out of time can't take the seat for 10 seconds, or until someone else does.
   - Nobody votes just after a ballot runs out of time, but everyone in the gallery has at least
     half of each ballot's time in which to vote.
7. People in line get the seat in the order they asked. Nobody gets it ahead of them, and it never
   stays free between ballots while they wait. Nobody has two places, inherits a place by taking a
   name, or is seated without asking.
8. Nothing that I could have typed as a vote is played as my first move after I'm seated from the
   line.
9. Nobody gets a hint. Until a race ends, nothing that anyone is told depends on how its moves are
   judged.
10. A move is called right just when the gallery can force a win with it, leaving resigning and
    clocks aside.
11. Each piece of advice is judged at most once, and only for the person who gave it.
12. However a race opens, the gallery can still force a win, and its first ballot matters.

## Other rules

### Ballots and trust
- A tie goes to the move with more direct votes, and then to the stack that's nearest home. That
  stack also moves if nobody votes.
- Those who are named as having carried the room are the direct voters who brought the most votes to
  the winning move.
- If the gallery has only one move, it's played without a ballot.
- Spectators see the open ballot and each other's trust lists. While in the seat, the champion sees
  neither those nor the spectators' talk, but sees each ballot's result once it has closed.
- A trust list has up to 8 people, who have to be in the room.
- A circle of trust falls back first to the next names of the person who would close it. If ann
  trusts bob and then cy, and bob trusts ann and then di, ann's vote goes through bob to di, and
  bob's goes through ann to cy.

### The seat and the clocks
- Taking the seat, in any way, clears a person's own trust list. Trust in them is passed over until
  they're back in the gallery.
- If the champion leaves or runs out of time, the race waits for whoever takes the seat next, who
  gets a full turn. After any race, the champion goes back to the gallery.
- Resigning throws an open ballot away, and that ballot is never judged, counted or shown.
- Nobody else hears of a place in line that's taken or given up. The champion doesn't see the line,
  and is refused both `queue` and `unqueue`.
- When the first in line is seated, nobody is told that the seat is free. Everyone gets the lines
  that `play` gives, after all the others, including any summary.
- Until someone who is seated from the line has made a move, they're told to type `move` for any
  bare square from 1 to 12, even one that they couldn't play. A `move` that's refused doesn't count.
- Each wait in rule 6 is counted from when the room is told of its cause.
  - A newcomer whose name would otherwise be accepted is refused with the ballot's seconds left,
    rounded up, and is asked again. The room is told nothing, and the name isn't held.
  - A champion who ran out of time is refused the seat with the seconds left, rounded up.
  - In a ballot that's open during the pause in voting, even in a new race, a spectator's vote for
    any square from 1 to 12 is told that the last ballot has just closed. Nothing ends the pause
    early.
- A turn of 20 seconds or more has a warning when 10 are left. A turn is at least a second long.

### Records and reviews
- A race's closed ballots are numbered from 1, with or without votes, and across changes of
  champion. Judging them never holds the room up for more than a second.
- The direct vote that's judged is the one that stood at its ballot's close. It's judged whoever
  won, and even if its voter has since taken the seat.
- `who` shows a person's right and wrong once either is above 0. It also shows how often their
  advice was played, and how often that was in a race that the gallery won.
- Taking the seat gives up no `in winning races` figure. Only a person's own resignation does, and
  then that race adds nothing to it, then or later. So an adviser who takes the seat still gains by
  losing that race on the board, or if a later champion resigns it.
- `who` sorts by right minus wrong, then by right, then by advice played in winning races, then by
  advice played, all highest first, and then by name.
- A summary comes after the lines that end its race. Its last line covers the ballots that mattered
  in which the reader's vote was counted, and is left out if there are none. A race with no closed
  ballot leaves the earlier one to review.
- Any closed ballot of that race can be reviewed, whether or not it mattered. Only the person who
  asks for a review is told.
- Before there's a summary, both forms of `review` are told that there's no race to review. After
  that, a whole number that names no ballot, however large or negative, is told so.

### Names and connections
- A name is up to 16 of a-z, 0-9, _ and -, and starts with a letter. Case is ignored in names and
  commands. A newcomer who is silent for 5 minutes before giving one is disconnected.
- At the name prompt, `quit` ends the connection, and `help` or `?` prints the help and asks again.
  They're read as they are in the room, which is told nothing.
- Leaving ends a person's vote, their record, their advice that isn't judged yet, their wait for the
  seat and all trust in them, and takes their name out of reviews, so that nobody inherits those by
  taking the name. Votes that were lent to them still count in the lenders' summaries.
- A comma or a tab separates a command's words as a space does.
- A line is up to 512 bytes, and talk can't have control characters. A line that's refused gets a
  reply that starts with `!`, and the connection stays open. A line that's too long is read to its
  end first, at full speed, and its sender hears nothing until then.
- After a burst of 20 lines of any kind, a client is slowed to 5 a second. One that falls 256 KB
  behind, or reads nothing for a minute while output waits, is disconnected.
