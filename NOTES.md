# Notes

## Open questions
- **How is a person recognized?** SPEC.md has no accounts, so a person is a connection with a name.
  Someone who connects twice has two votes, and a champion who does so can watch the ballot. One
  place for each address would shut out a club behind one router, so this is left to the club.
- **Whose "next names" does a circle fall back to?** Here it's first those of the person who would
  close the circle. If ann trusts bob and then cy, and bob trusts ann and then di, ann's vote goes
  through bob to di, and bob's goes through ann to cy.
- **What is "advising well"?** The server doesn't judge moves. It shows how often each person's
  advice was played, and how often that was in a race that the gallery won.

## Rules that must always hold
1. My vote counts at most once.
2. If I vote myself, my vote goes to that move, whomever I trust.
3. If I don't, my vote follows my names in order, and a circle never swallows it: it's counted
   whenever a chain of trust leads to someone who voted.
4. The move that's played is legal, and no legal move had more votes.
5. The champion never sees an open ballot.
6. People joining, leaving or going quiet never leaves the room stuck.
