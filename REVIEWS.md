# Reviews

## 2027-01-08, after "Favourite fences"
**No bug found.** Everything was tried through a separate caller that adds the package with
`stet add`, against models written afresh for this review.

### What I tried
- 148,000 positions of 5,900 random maps of up to 21 fences, with repeated fences and fences with
  one field on both sides. Margins, moves, sacrifices and fields given away matched a plain search.
  Guesses matched NOTES.md's rules, with picks up to the largest Int and favourites off the map.
- 46,000 positions of up to 21 corridors, some 30 fields long, against a search with no shortcuts.
  One solver served many maps, gave up in between, and had from 0 bytes to 256 MiB of memo.
- 1,900 larger maps, half of them near the limits of 64 corridors and 159 fields. The two searches
  agreed, and the margin held to the end of each game. For the other half it also held after
  renumbering, and when the same solver turned to a map that differed by a fence or two.
- Empty maps, bad maps, moves and scores, the largest Ints, and README.md's three programs.
- Guesses on a 1000 by 1000 grid. The slowest took 0.3 s natively, 0.4 s in Wasm and 1.6 s in
  JavaScript, which is close to the two seconds promised.

### Known gaps, for the owner to decide
1. **A favourite isn't always drawn, though the ticket says it is.** On a 5 by 5 grid with fences 0
   and 5 drawn, favourites 6 and 28 guess 28, and favourite 6 alone guesses 1. The ticket would have
   6 both times. This is NOTES.md's open question: should rule 8 give way to an opening book?
2. **Once every fence gives something away, a favourite can give any amount.** Take a chain of 1
   (fences 0 and 1) and a chain of 20 (fences 2 to 22). The guess is fence 0, which wins by 19. With
   favourite 2 it gives away all 20, and loses by 19. The ticket asks for this, but a book's unused
   fence can so throw the endgame.
3. **A guess can lose a won game.** On a 3 by 3 grid, replay 12, 4, 20, 0, 17, 23, 21, 6, 15, 1, 2,
   10 and 13. Fence 18 wins by 7, and the guess, fence 22, loses by 7.
4. **One limit can mean very different waits.** `suggest` with the 100,000 of README.md's example
   took 0.05 s on an empty 5 by 5 grid. With no safe move left, it took 5 s on 40 by 40 and 50 s on
   100 by 100, each time only to guess. The owner has settled that limits don't bound time.
5. **Chains of three and loops of four are slow together.** With no limit, 10,000 of each took
   1.3 s, and 100,000 of each 150 s. A 1000 by 1000 grid with 666 such chains along its top and
   bottom and such loops between took 3 s, where README.md's table gives 60 ms for one that's "all
   chains and loops".

## 2027-01-08, a second look
**One bug found, of time.** No answer was wrong. The five gaps above still stand.

### The bug: at 160 open fields, an endgame of seconds or less can take minutes
Each position is a grid with no safe move left, made with bench/maps.stet's `safe_opening`, and
given to a new solver with no limit. The times are from `stet build`, on a machine with other jobs
running. The counts are `positions_searched()`, which repeats exactly.

```stet
var rng = random.new(seed), map = Grid { rows, columns }.map(), solver = Solver.new()
drawn = safe_opening(edit rng, map, none)
advice = solver.solve(Game.replay(map, drawn))
```

**Chains that cancel.** Take 12 by 13, which has 156 fields, with seed 4. Once `drawn` is chosen,
add some separate chains of one to the map, each a new field with two `:outer` fences.

| Chains of one added | Fields | Margin | Positions | Time |
|-:|-:|-:|-:|-:|
| 0 | 156 | 38 | 55,309 | 0.07 s |
| 2 | 158 | 38 | 380,233 | 0.4 s |
| 4 | 160 | 38 | 37,710,258 | 154 s |

With seed 6, four such chains turn 0.4 s into 307 s. They should cost about what two do: they leave
the margin as it was, and README.md says that both searches cancel equal short chains, "so those add
little work".

**An ordinary grid.** Take 10 by 16, which has 160 fields, and add nothing. A caller gets the same
margin and move far sooner by drawing each open fence in turn, calling `solve` on what's left, and
keeping the best. One call of `solve` should be no slower than that.

| Seed | Margin | Move | One `solve` | A `solve` after each open fence, in all |
|-:|-:|-:|-:|-:|
| 0 | 62 | 173 | 124 s, 40,015,407 positions | 3 s, 3,848,061 positions |
| 3 | 62 | 181 | 435 s, 82,025,530 positions | 7 s, 5,989,356 positions |

These aren't rare. Of ten other such endgames on 12 by 13, all took under 2 s, and with four chains
of one added, four hadn't finished after 150 s. Two of three on 13 by 13 gave up after 20 million
positions and a minute. An app that passes a limit gets a guess where an exact answer was in reach.
README.md does name the limit of 159 fields, but gives the two searches' speeds as three million and
up to one million positions a second, which doesn't warn of a step of 40 to 2,000 times.

### What else I tried
All of it went through a separate caller, and matched.
- Every position of seven maps, 77 million in all, against a plain search: the grids 3 by 3, 2 by 4
  and 1 by 7, and four maps with no outside, such as a torus. That covered the margin, the advised
  turn, that a sacrifice is still reported after the turn's first move, and that nothing is given
  away when a move that gives nothing is as good.
- 36,000 positions of 100 random maps of 22 to 31 corridors, which is beyond the oracle and the last
  review's model, against a search with no shortcuts. That covered the margin and the best move, and
  18 of the maps had over 159 fields. One of those, of 31 corridors and 327 fields, took 46 s for
  one position, and I stopped it after 253 of its 361.
- 1,580 of those positions in Wasm and in JavaScript, each after a call with a limit of 50, and
  again with a copy of the solver.
- 4,958 endgames of up to 800 chains and even loops, against Allcock's formula for their value.
- Memory in two searches of 40 and 6 million positions, with memos of 1 to 256 MiB. With 16 MiB or
  more, the whole process stayed within `memo_bytes`. The largest memo never filled.
