# Notes

## Open questions
None.

## Rules that must always hold
1. The margin I'm told is the one that a plain search of every move would find. Reducing chains
   never changes it, and nor does anything that the solver remembers from other games.
2. If I play the moves that I'm advised to, they're legal and I get at least that margin. A guess
   isn't advice, and can lose a game that was won, or a margin that I was told earlier.
3. A fence scores every field that it closes, even two, and earns just one extra turn. A fence that
   closes nothing ends my turn.
4. At the end, the two scores add up to exactly the number of fields.
5. Advice tells me of a sacrifice, which only ever declines two or four fields, exactly when that
   does better than taking everything. It gives away just the fields that it names.
6. A map, a position or a move that makes no sense is refused, and changes nothing.
7. In any position, at any limit, a suggestion or a guess gives me one whole legal turn, and tells
   me exactly which fields it gives away.
8. A guess never gives a field away when it could take everything and give none, even for one of my
   favourites.
9. Any margin or sacrifice that I'm told is exact, never guessed.
10. My favourites never change an exact answer, or what the solver counts and remembers.
11. The same calls on a new solver give me the same answers and counts, however busy the machine,
    and no call counts more than its limit.
12. At a limit of 100,000, I wait two seconds at most on any position of a grid up to 100 by 100,
    and the wait grows no faster than the limit.

## Other rules that a user would notice
These are the ones that neither SPEC.md nor README.md gives.

### Maps and games
- A fence with the same field on both sides counts once toward that field, like an outer fence.
- A map with no fields is a game that's already over, at 0 to 0.
- The scores that a game is resumed with needn't be reachable by play.

### Advice
- Of equally good moves, the solver opens the shortest corridor. So unless it's declining fields, it
  gives nothing away if a move that gives nothing is as good.
- A sacrifice is reported all through the turn that ends with it, and not only on its last move. If
  several are equally good, asking again partway through the turn may name another.
- One call takes no more work, or hardly any, than drawing each open fence in turn and solving
  what's left.

### Limits
- The limits bound positions and the memo. There's no clock, and they don't bound all memory.
- `memo_bytes` is shared among the solver's tables, each of which takes about a kilobyte at least.
- `TooTangled` counts corridors before any are cancelled or merged.
- After a call gives up, the next call about that game carries on from what it finished, as far as
  `memo_bytes` had room for it. If another game is asked about in between, only the large positions
  and the finished answers are kept.
- Raising the limit each time gets an answer in the end, but asking again at the same limit needn't.
  There may be too little room, or two games may take turns with one solver. Or the limit may be too
  low to finish anything: less than one table of chains and loops, or than one line of play counts.
  With 32 corridors or more, that includes looking again at the moves beside the line that are
  already settled.

### Guesses
To *decline* is to end a turn as a sacrifice does: take all but two fields, or all but four where
two can't be left, and draw the fence that leaves them. Drawing an unrelated fence isn't declining.
A fence *gives up control* if the opponent could decline in the turn after it, whether or not that
would pay.
1. Consider the position after taking everything. A guess declines exactly when it can, every fence
   open there would give up control, and more fields are open there than it would decline. It
   declines two in preference to four, and chooses them as a sacrifice would.
2. Otherwise it takes everything. Unless that ends the game, it then draws a favourite, if the
   rules for those in README.md leave one.
3. If none is left, it draws a fence that gives away the fewest fields, counting all that the
   opponent could take in one turn.
4. Of those fences, it keeps the ones that don't give up control, if there are any.
5. Of the k that remain, in rising order, it draws the one at place pick modulo k, counting from 0.
