# Reviews

## 2027-01-09, at c9c098f

**No bug was found.**

### What was tried
All of it was on the built server, over real sockets.
- 73,000 random steps by up to 8 people, over 678 races and 659 seatings from the line. Every line
  that each person got, apart from the seconds left, matched a separate model with its own solver.
  People left by `quit`, by closing and by a reset, and others took their names. The champion's
  clock was left out of this, and tried by hand.
- A full room. With trust in one great circle, 99 `look`s at once took 0.05s, and the champion heard
  nothing. The slowest race to judge took 0.03s. When 99 people typed `queue` twice at once, one
  took the seat, and the rest got one place each and were seated in that order.
- Three minutes of the longest remarks to 100 people, 89 people who stopped reading, 3,000 strangers
  at the name prompt, five minutes of silence before a name and after, a shutdown and a restart.
- Lines of 512 and 513 bytes with either ending, a half-closed connection, emoji, bytes that aren't
  UTF-8, talk that looks like the server's words, and tiny, huge and malformed times in the flags.

### For the owner to decide
Each of these was seen, and follows README.md or NOTES.md, but could hurt a player.

1. **A late vote can become the voter's first move as champion.** Di is first in line. The moves are
   5, 9, 1, 8, 2, 6, 4, and bob votes `3`, which wins the race when the ballot's time is up. Di is
   seated, and her `3` arrives just after. Everyone gets `di plays 3 to 4, making 2.`, which she
   can't take back. Should a bare number be refused for a moment after being seated from the line?
2. **Asking first doesn't get a place during a ballot that its champion has left.** Bob is in line,
   and ann plays 1 and quits. Cy's `queue` gets `! Wait until the ballot closes.`, and so does
   bob's, which doesn't say that he still has his place. Once bob is seated, di asks before cy asks
   again, and is ahead of her. This is the second open question in NOTES.md.
3. **A review can give away an open ballot's answer.** Ann plays 1, all vote 8, and the race is
   resigned. The next champion plays 1 too. During that ballot, `review 1` shows the same board with
   `8 to 7: right` and the other four moves wrong. There are only five first moves, so this will be
   common, and copying the answer counts toward a record.
4. **An adviser can award themselves a win.** Bob's 8 is played, and ann quits. Bob types `play` and
   `resign`, which ends everyone's race, and `who` gives him `1 in winning races`. The line now
   hands that chance to whoever is first in it.
5. **A champion who quits during a ballot locks everyone out until it closes.** A spectator who
   drops out of that ballot can't come back to vote either, even to an empty room.
6. **The limits in README.md are real.** A champion's second connection saw the open ballot. A
   champion who ran out of time rejoined and sat down at once, though only with nobody in line. One
   client that kept reconnecting sent 27,000 remarks in 0.4s, and got a slow reader dropped. An
   endless line didn't slow anyone else.

## 2027-01-09, again, at 25fe4c3

**No bug was found.** This review looked where the one above didn't, mostly at clocks and long runs.

### What was tried
It was on the built server, over real sockets, apart from the search of every race.
- The clocks together with the line. With one-second turns and ballots, up to 6 people took 29,000
  random steps, over 342 races, 808 champions out of time, 2,075 ballots that closed on time and
  1,121 seatings from the line. What each was told of the seat, the line, refusals, moves and their
  own lent vote matched a separate model. Each new champion also got their own 10-second warning.
- Long runs. The same 100 connections played 344 races with 2,098 ballots. Nobody was dropped, and
  memory stayed near 15 MB. On another server, 60,000 people came and went, and it ended under 6 MB.
- All 4 million positions that a race can reach, with a separate solver. The slowest race to judge
  takes 279,811 positions, as src/judge.stet says, and the longest has 52 moves.
- Half a line followed by over five minutes of silence, from the champion, from people in line and
  at the name prompt. Typing a byte at a time, telnet's opening bytes, names such as `GET` and
  `POST`, Unicode spaces and joiners, and long pastes.
- 100 people all sending a burst of the longest remarks at once, a server paused past a deadline,
  Ctrl-C, IPv6, and a low limit on open files, where 256 is enough for a full room.

### For the owner to decide
These are besides the six above. Each was seen, and breaks no rule in README.md or NOTES.md.

1. **The champion can always win, by opening with 5.** Against a random gallery, a champion who
   followed a solver won 8 races of 8. Every summary said that no ballot mattered, so nobody gained
   a right or a wrong. After each of the other four openings, the gallery can force a win. `review 1`
   gives this away by calling all five replies to 5 wrong, so a club may soon see no other opening.
   The champion still has to find the later moves. Should the opening position be fairer?
2. **A late vote can count in the next ballot, and close it.** Bob is the only spectator. Ann plays
   1, the ballot's time runs out, and she plays 3 at once. Bob's `9`, meant for `9 to 8, making 2`,
   arrives just after. It closes ballot 2, so he can't take it back. It's also judged there, as
   right, though it would have been wrong in the ballot that he meant.
3. **Anyone can wipe a bad record.** Cy has `right 0, wrong 1`, and is last in `who`. She quits and
   joins again, and has no record. She does lose the trust that was lent to her. By the same rule,
   someone whose connection drops loses a good record, and their place in line.
4. **A closed connection can hold the seat while its lines are read.** The champion pastes 300 blank
   lines and disconnects. In a silent room, her name and seat were held for 56 seconds. With lines
   that get a reply, they were free in under a second.
