# Reviews

## 2027-01-08, after "Favourite fences"
**No bug found.** Everything was tried through a separate caller that adds the package with
`stet add`, against models written afresh for this review.

### What I tried
- 148,000 positions of 5,900 random maps of up to 21 fences, with repeated fences and fences with
  one field on both sides. Margins, moves, sacrifices and fields given away matched a plain search.
  Guesses matched NOTES.md's rules, with picks up to the largest Int and favourites off the map.
- 46,000 positions of up to 21 corridors, some 30 fields long, against a search with no shortcuts.
  One solver served many maps, gave up in between, and had from 0 bytes to 256 MiB of memo.
- 1,900 larger maps, half of them near the limits of 64 corridors and 159 fields. The two searches
  agreed, and the margin held to the end of each game. For the other half it also held after
  renumbering, and when the same solver turned to a map that differed by a fence or two.
- Empty maps, bad maps, moves and scores, the largest Ints, and README.md's three programs.
- Guesses on a 1000 by 1000 grid. The slowest took 0.3 s natively, 0.4 s in Wasm and 1.6 s in
  JavaScript, which is close to the two seconds promised.

### Known gaps, for the owner to decide
1. **A favourite isn't always drawn, though the ticket says it is.** On a 5 by 5 grid with fences 0
   and 5 drawn, favourites 6 and 28 guess 28, and favourite 6 alone guesses 1. The ticket would have
   6 both times. This is NOTES.md's open question: should rule 8 give way to an opening book?
2. **Once every fence gives something away, a favourite can give any amount.** Take a chain of 1
   (fences 0 and 1) and a chain of 20 (fences 2 to 22). The guess is fence 0, which wins by 19. With
   favourite 2 it gives away all 20, and loses by 19. The ticket asks for this, but a book's unused
   fence can so throw the endgame.
3. **A guess can lose a won game.** On a 3 by 3 grid, replay 12, 4, 20, 0, 17, 23, 21, 6, 15, 1, 2,
   10 and 13. Fence 18 wins by 7, and the guess, fence 22, loses by 7.
4. **One limit can mean very different waits.** `suggest` with the 100,000 of README.md's example
   took 0.05 s on an empty 5 by 5 grid. With no safe move left, it took 5 s on 40 by 40 and 50 s on
   100 by 100, each time only to guess. The owner has settled that limits don't bound time.
5. **Chains of three and loops of four are slow together.** With no limit, 10,000 of each took
   1.3 s, and 100,000 of each 150 s. A 1000 by 1000 grid with 666 such chains along its top and
   bottom and such loops between took 3 s, where README.md's table gives 60 ms for one that's "all
   chains and loops".
