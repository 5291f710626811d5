# Notes

## Open questions
- **What counts as "a sacrifice that keeps control"?** We take it to mean the double-dealing move:
  leaving the last two fields of a chain, or the last four of a loop, so that the opponent has to
  open the next one. Fields that are given away for any other reason are reported separately.
- **Who owns the fields that are already closed?** The drawn fences don't say. An app either gives
  them in the order they were drawn, or gives the scores and whose turn it is.
- **Should asking again after `GaveUp` always get there in the end?** Today it may not, in the cases
  listed below. The alternative is a search for each game that can be paused, which the app keeps.

## Rules that must always hold
1. The margin I'm told is the one that a plain search of every move would find. Reducing chains
   never changes it, and nor does anything that the solver remembers from other games.
2. If I play the moves that I'm told to, they're legal and I get at least that margin.
3. A fence scores every field that it closes, even two, and earns just one extra turn. A fence that
   closes nothing ends my turn.
4. At the end, the two scores add up to exactly the number of fields.
5. I'm told of a sacrifice exactly when it does better than taking everything, and it gives away
   just the fields that it names.
6. A map, a position or a move that makes no sense is refused, and changes nothing.

## Other rules that a user would notice
- Of equally good moves, the solver opens the shortest corridor. So unless it's declining fields, it
  gives nothing away if a move that gives nothing is as good.
- If taking everything and declining give the same margin, it takes everything.
- A sacrifice is reported all through the turn that ends with it, and not only on its last move.
  If several are equally good, asking again partway through the turn may name another.
- After a call gives up, the next call about that game carries on from what it finished, as far as
  `memo_bytes` had room for it. If another game is asked about in between, only the large positions
  and the finished answers are kept.
- So calls with the same limit may never get there if there's too little room, or if two games take
  turns with one solver. Nor will they if the limit is too low to finish anything: less than the
  moves in one line of play, or than one table of chains and loops. Raising it each time does.
- `memo_bytes` is shared among the solver's tables, each of which takes about a kilobyte at least.
- A fence with the same field on both sides counts once toward that field, like an outer fence.
- A map with no fields is a game that's already over, at 0 to 0.
- `Game.resume` checks that the scores share out the closed fields, but not that some order of play
  leads to those scores and that turn.
