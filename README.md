# fences
This package solves the endgames of pencil games such as Dots and Boxes, on any map. Two players
take turns to draw a fence. Whoever draws the last fence around a field scores it and has to draw
again, so giving fields away can win. An app gives the package a map and the fences that are drawn,
and gets back the best move, the final margin and any sacrifice that's worth making. Where a
position is too hard to solve, the package can guess a move, so it can play a whole game.

It's proved that games follow the rules, and that every turn that the package offers is legal and
gives away just the fields that it says. **That the margin is right and the advised move is best is
only tested,** against slower solvers. [What's proved](#whats-proved) and
[What's only tested](#whats-only-tested) have the details.

## The words that it uses
- A fence is *open* until it's drawn, and a field is open until all of its fences are.
- A move is *safe* if it leaves the opponent no field to take.
- The *margin* is a player's final score less the opponent's, if both play perfectly.
- A *corridor* is a run of fields that each have two open fences. Drawing any of those fences
  *opens* it, and lets the opponent take all of its fields.
- A *chain* is a corridor that leads to the outside of the map at both ends. A *loop* is one that
  closes on itself, and has no ends. A loop is even or odd as its number of fields is.
- A *junction* is a field with three or more open fences. A corridor that's neither a chain nor a
  loop ends at one. A single open fence from a junction to another, or to the outside, counts as a
  corridor with no fields.
- A player who takes all of a corridor has to move again, and may have to open the next one. They
  can *decline* instead, by leaving the last two fields of a chain, or the last four of a loop, with
  a fence that closes nothing. The opponent takes those, and then has to open the next.
- A player who keeps making the opponent open the long corridors has *control*. A *sacrifice* is
  declining fields to keep it, when that does better than taking them.

## Solving an endgame
Add the package to a project with `stet add PATH/TO/THIS/FOLDER games/fences`. Then describe a map,
say which fences are drawn, and ask a solver for advice.

```stet
import games/fences { FieldMap, Game, Solver }

fn main() {
  // Fields 0 to 2 are a chain from the outside to the outside, and fields 3 to 7 are another.
  map = FieldMap.new(8, [
    :outer(0), :between(0, 1), :between(1, 2), :outer(2),
    :outer(3), :between(3, 4), :between(4, 5), :between(5, 6), :between(6, 7), :outer(7),
  ])

  // A fence's number is its place in that list. The first player has drawn fence 0.
  game = Game.replay(map, [0])

  var solver = Solver.new()
  advice = solver.solve(game, max_positions: 1_000_000)
  Console.print("draw {advice.moves}, and win by {advice.margin}")  // draw [1, 3], and win by 4
  if advice.sacrifice is some(sacrifice) {
    Console.print("give up fields {sacrifice.fields}")  // give up fields [1, 2]
  }
}
```

The second player is to move here, and could take all three fields of the short chain, but would
then have to open the long one. The advice is to take one, give up two, and so win the other five.

Keep one solver for as long as you can, since what it remembers makes later turns quick. The time
that solving takes grows exponentially with the corridors at junctions, so an app that mustn't wait
should pass `max_positions`. At a limit of 100,000, a call on a grid of up to 100 by 100 comes back
within two seconds in a native build.

demo/main.stet plays out an endgame on a square grid. Build it with
`stet build demo/main.stet -o tmp/demo`, and run `tmp/demo`.

## Playing a whole game
`solve` fails on a position that's too hard for it. `suggest` never fails: it gives the same advice
just when `solve` would succeed, and otherwise a guess. This is demo/whole_game.stet, which guesses
21 turns, solves the other 19, and takes under a second.

```stet
import games/fences { Game, Grid, Solver }

fn main() {
  var game = Game.new(Grid { rows: 5, columns: 5 }.map()), solver = Solver.new(), drawn = 0
  while not game.is_over() {
    suggestion = solver.suggest(game, max_positions: 100_000, pick: drawn)
    outlook = match suggestion {
      :exact(advice) => "for a margin of {advice.margin}"
      :guessed(_, _) => "as a guess"
    }

    Console.print("The {game.turn} player draws {suggestion.moves()}, {outlook}.")
    for fence in suggestion.moves() { game.draw(fence) }
    drawn += suggestion.moves().size
  }

  Console.print("The game ends {game.scores.first} to {game.scores.second}.")
}
```

**A guess can lose,** even a game that was won, so it comes with no margin and no sacrifice. An
exact turn can be followed by a guessed one, and its margin is only promised if your later turns are
exact.

A guess searches nothing. It usually takes everything, and then draws a fence that gives away the
fewest fields, if possible one that doesn't give up control by letting the opponent decline. When
every fence would give it up, the guess declines two or four fields itself, if it can and more than
that are left to play for. The *pick*, any whole number from 0 up, chooses among equal fences.
NOTES.md has the exact rules.

### Favourite fences
To steer a guess, as with an opening book, pass a list of fences as `favourites`, most wanted first.

```stet
import games/fences { Game, Grid, Guess, Solver }

fn main() {
  var game = Game.new(Grid { rows: 5, columns: 5 }.map()), solver = Solver.new()
  book = [28, 27]
  Console.print("draw {Guess.of(game, favourites: book).moves}")  // draw [28]

  game.draw(28)
  suggestion = solver.suggest(game, max_positions: 1000, favourites: book)
  Console.print("draw {suggestion.moves()}")  // draw [27]
}
```

- A guess that takes everything, without ending the game, then draws the first favourite that's
  still open, whatever the pick.
- **A favourite never gives a field away needlessly.** While any fence would give nothing away, a
  favourite that would give something is passed over. Once every fence gives something, a favourite
  is drawn however much it gives, and even if it gives up control.
- A number that isn't a fence of the map is passed over too, so one book can serve several maps.
  Repeats do no harm. If no favourite is left, the guess is what it would be without the list.
- Favourites don't change what a guess takes, or whether and how it declines. An exact suggestion
  ignores them.

## The calls
| Call | What it does |
|-|-|
| `FieldMap.new(field_count, fences)` | Makes a map. Each fence is `:between(a, b)` or `:outer(a)`, and each field needs at least one. |
| `Grid { rows, columns }.map()` | Makes the map of Dots and Boxes. The grid's `field`, `above` and `left_of` give the numbers at a row and column. |
| `Game.new(map)` | Starts a game. |
| `Game.replay(map, moves)` | Plays fences in order, which settles the scores and the turn. |
| `Game.resume(map, drawn, scores, turn)` | Takes up a game from its drawn fences, in any order. |
| `game.draw(fence)` | Makes a move, and returns the fields that it closes. |
| `game.scores`, `turn`, `open_fences()`, `is_open(fence)`, `is_closed(field)`, `is_over()` | Describe the position. |
| `Solver.new(memo_bytes)` | Makes a solver. Keep it, since what it remembers makes a game's later turns quick, and can help with other games. Its memo takes memory as it needs it, up to 256 MiB by default. |
| `solver.solve(game, max_positions)` | Returns `Advice` for the player to move. If it would have to search more than `max_positions`, it fails with `GaveUp`. A large position [counts as several](#what-a-limit-counts). By default there's no limit. It fails with `TooTangled` if the position has a junction and more than 4,096 corridors. |
| `solver.positions_searched()` | Returns how many positions the solver has counted, over all of its calls. |
| `Guess.of(game, pick, favourites)` | Returns a `Guess`, with no solver. It has `best_move()`, `moves` and `gives_away`, as `Advice` does. By default the pick is 0 and there are no favourites. The same game, pick and favourites always give the same guess. |
| `solver.suggest(game, max_positions, pick, favourites)` | Returns a `Suggestion`. The limit is required, and can be 0. The pick and the favourites are as for `Guess.of`. The solver remembers what it would from `solve`. |

| In `Advice` | What it is |
|-|-|
| `best_move()` | The fence to draw now, or none if the game is over. |
| `moves` | The fences of the whole turn. |
| `margin` | This player's final score less the opponent's, if both play perfectly. |
| `sacrifice` | The two or four `fields` to leave untaken, the `fence` that declines them, and the `advantage` over taking them. It's none unless that does better. |
| `gives_away` | The fields that the opponent can take after this turn, whether or not they're a sacrifice. |

| A `Suggestion` | What it is |
|-|-|
| `:exact(advice)` | What `solve` would return, whatever the pick and the favourites. A finished game is always exact. |
| `:guessed(guess, why)` | The guess for that game, pick and favourites. `why` is `:gave_up` or `:too_tangled`. |
| `best_move()`, `moves()`, `gives_away()` | These read either kind. |

## What's proved
These hold on every map, for each call that returns. That the margin is right and the advised move
is best isn't among them, since both rest on the solver's [two searches](#how-it-works), the general
one and the quick one, which are only tested. rules/layout.stet states the rules for the proofs, and
theory/minimax.stet states the *plain search*, which tries every fence.

**The game**
- A fence scores each field that it closes, once, for the player who drew it. That player moves
  again if it closed any, whether one or two, and otherwise the turn passes.
- When no fence is open, the two scores add up to exactly the number of fields.
- A move is accepted exactly when its fence is open, and draws only that fence. One that's refused
  changes nothing. `open_fences()` lists just the open ones, in order.
- A map is accepted exactly when its field count isn't negative, its fences border only its own
  fields, and every field has a fence.
- A replay is accepted exactly when its moves are different fences of the map. It has just those
  drawn, and the scores and the turn that the rules give.
- A game is resumed exactly when its drawn fences are different fences of the map, and its scores
  aren't negative and add up to the closed fields. It has just the fences, the scores and the turn
  that were given.

**The advice,** even if the search were wrong
- Its moves are one whole legal turn, and `gives_away` is exactly what the opponent can then take.
- A sacrifice gives away just the two or four fields that it names. Once they're taken, the opponent
  has to move where taking everything would have left you. The advantage that it reports is
  positive, though it's only right if the search is.
- With no sacrifice, the moves take everything.
- A call adds no more than `max_positions` to `positions_searched()`, even if it gives up.
- A game with at most 4,096 open fences is never refused as `TooTangled`.

**Guesses and suggestions**
- Their moves are one whole legal turn, and `gives_away` is exactly what the opponent can then take.
- If it's possible to take everything and give nothing away, a guess does that, whatever the
  favourites.
- A guess that takes everything ends with the first favourite that's then open, if there is one. If
  any fence would give nothing away, only the favourites that give nothing count.
- A guess either takes everything or leaves just two or four fields. If it leaves them, the opponent
  who takes them has to move where taking everything would have left you, with more fields than that
  still open.
- A suggestion calls `solve` once, with its game and its limit (or 2^56, if that's less). If that
  succeeds, the suggestion is that very advice. Otherwise it's the guess for that game, pick and
  favourites, and names the failure. So a margin or a sacrifice only ever comes from `solve`.
- Favourites never change whether a suggestion is exact, its advice, or anything in the solver.
- A suggestion adds no more than `max_positions` to `positions_searched()`.

**Reducing chains,** as far as choosing which moves to try
- When fields can be taken, no plan beats the better of taking them all and declining the fewest.
- So if the search is right about what's left once they're taken, the margin is the plain search's.
  A sacrifice is then reported exactly when it does better, with the true advantage, and making that
  sacrifice gets the margin if you play perfectly afterwards.
- When none can be taken, the solver lists one fence of each corridor, and that list always has a
  best move in it.
- So trying just those moves never changes the margin: tests/oracle.stet, a slow solver that does
  only that, finds the plain search's.

That's where this proof stops. The two searches also pack corridors, merge and cancel
chains, and skip moves. That they still find the same margin and a best move is only tested.

**The formula for chains and even loops,** once short ones are cancelled and long ones merged
- For any numbers of them, its gain is that of the best opening, where the opponent takes everything
  or declines the fewest. Adding up the totals that it's given is only tested.

**The quick search's packing**
- It keeps a position's chains and loops in one word, which has room for any of up to 131,071 fields
  in all, with up to 63 chains of three, 63 loops of four, and 31 each of five, six and seven.
  Adding or opening one never spills into the count of another kind.
- The tables in quick/table.stet give a key only bounds that were stored for that key since they
  were last cleared, or 0 for the empty position. That different positions get different keys is
  only tested, and so is the other memo (solver/memo.stet), which both searches use.

## What's checked at run time
It isn't proved that a search keeps its chains and loops within those limits, or that it only gives
a table what an entry can hold. If one ever didn't fit its bits, the call would panic.

## What's only tested
The searches' answers are only tested, and so are the margin itself, which corridor is opened, and
that `solve` returns at all. That includes packing corridors, moving among them, and each shortcut.

| They're compared with | On |
|-|-|
| A plain search (tests/plain.tests) | Every position of small random maps, and games of up to 17 fences |
| The oracle (tests/oracle.stet), which is proved to agree with a plain search | Games of about a dozen corridors, made to reach each shortcut, or to cross the limits of 64 corridors and 255 fields |
| The oracle, in a build (test/endgames.stet) | An app's games, from when 20 corridors are left |
| The reference solver (tests/reference.tests) | Random maps, and games that cross the limits on fields and on chains of three |
| Advice that was recorded before the solver was tuned (test/app.sh) | All 31,000 turns of bench/app.stet |

Beyond about 20 corridors, unless most are alike, only the last two are there to compare with. The
reference solver runs today's general search, with nothing handed to the quick one, so it can't show
a fault in the general search.

These are only tested too:
- That nothing the solver remembers changes the advice, whatever the memo's size, and even if it
  gives up on one game, searches another and comes back.
- That the searches count their work and give up only at their limit, and that the memo stays
  within its size.
- **The rest of a guess's rules:** when it declines, that it gives away the fewest fields, which
  fences give up control, which one the pick chooses, that favourites change nothing but the last
  fence (and nothing at all if it declines or none is left), and that it always returns. They're
  compared with tests/plain_guess.tests, which tries every fence and every order of taking, on every
  position of small maps and through endgames of up to 60 fences or so.
- **The waits,** on reported and random positions: that cancelled chains and longer chains add
  little work, and one call does about as well as solving after each fence
  (test/junction_waits.stet), that a limit bounds the time (test/limited_waits.stet), and that a
  million fields of chains and even loops take under two seconds (test/chain_waits.stet).
- That a guess on a 1000 by 1000 grid takes under two seconds, even with every fence a favourite
  (test/large_guesses.stet).
- That only a position with junctions and more than 4,096 corridors is refused as `TooTangled`.
- That a finished game's suggestion is exact, and that suggesting leaves a solver as solving would.
- That a deep search fits on a browser's stack (test/wasm.sh).
- The numbering of grids, and which error a refusal gives.

## How long it takes
Once no safe move is left, a whole game on a grid of up to 10 by 10 usually takes a few milliseconds
or less, nearly all of it on the first turn. Earlier positions take far longer, and one game can
take dozens of times as long as the next. These are rough times on one core, from bench/.

| Grid of fields | Position | Time |
|-|-|-:|
| 5 by 5 to 8 by 8 | No safe move is left | 0.1 ms |
| 10 by 10 | No safe move is left | 2 ms |
| 5 by 5 | 20 to 24 of 60 fences are drawn | 30 ms |
| 3 by 3 | Empty | 30 ms |
| 3 by 4 | Empty | 3 s |
| 1000 by 1000 | All chains and loops | 60 ms |

An empty 4 by 4 grid is far too slow to wait for. A map can be any size, but a position that has any
junctions and more than 4,096 corridors fails with `TooTangled`, since the search's memory can grow
with their square. Near that limit, a call can take about 130 MiB on top of `memo_bytes`.

A guess takes two seconds at most for any position of a 1000 by 1000 grid, even if every fence is a
favourite. A suggestion takes as long as `solve`, plus any guess.

### How it works
A game keeps its open fences in a bitmask. The solver sets aside the fields that can be taken now,
and packs each corridor that's left into a word. It searches a corridor at a time, and remembers the
positions that it meets. It compares them in full, and never by a hash alone. It has two searches,
which give the same answers, and solver/searches.stet chooses between them.
- **The quick search** takes a position with at most 64 corridors at junctions. A corridor from a
  junction back to itself counts as two. It settles many positions with no search, by working out
  who keeps control and the least that this is worth.
- **The general search** takes any other, and hands each later position that fits to the quick one.
  It solves chains and loops alone by a formula, or by a table if a loop is odd.

Both cancel equal short chains and loops, and merge long ones, so those add little work however many
fields they bring. That leaves chains of three and loops of four to seven.
- With no junction, **chains and even loops,** which are all that a square grid can have, take time
  in proportion to their size, and two seconds at most for a million fields.
- **One odd loop makes the work multiply,** as the number of chains of three times the number of
  loops of four to seven. A thousand of each count 2 million positions. That's so for any loop of
  three, five, seven, nine and so on, unless it cancels or merges into an even one.
- Beside a junction those numbers multiply too, and a few hundred can take seconds or more.

### What a limit counts
`max_positions` and `positions_searched()` count the positions that are worked out and not
remembered. A cell of the table of chains and loops is one, and so is a use of the formula. Large
positions count as several, so that the wait keeps in step with the limit:
- **A position with 32 corridors or more counts one more for each whole 32,** every time that the
  general search tries one of its moves, or the quick search looks it up by its shape. That's so
  even if the answer is remembered. So a move on an empty 40 by 40 grid counts 103. An endgame with
  no junction left is exempt.
- Handing a new position to the quick search counts 16.

### Where the work steps up
Beyond the quick search's limits, the moves that it takes to get within them are searched without
its shortcuts, so the work climbs with each such move. No grid up to 362 by 362 has too many fields.

| Past this | The work grows by |
|-|-|
| A margin or a merged chain or loop of about 250 fields | Up to about four times, once. The quick search keeps these in a slower memo. |
| 64 corridors at junctions, which a 16 by 16 grid may have when no safe move is left | About 10 to 15 times for each three more corridors. An endgame that control would have settled at once can go from under a millisecond to 40 ms with the first one or two. Most such positions are out of reach already. |
| 131,071 open fields, once chains and loops are cancelled and merged | In one endgame, nothing for one field more, about twice for 15, and over 40 times for 85. It can reach hundreds of times. |
| 63 chains of three, 63 loops of four, or 31 loops of five, six or seven, counting up to 25 that the junctions might still make | In one endgame, up to twice for one more, and six times for four more. It can reach hundreds of times too. |

## What each folder holds
fences.stet is what an app imports, and proved.stet proves the rules that span several calls. A
module's own tests are beside it, in a .tests file of the same name.

| Folder | What it holds |
|-|-|
| rules/ | Maps, grids and the game itself |
| solver/ | Advice, guesses and suggestions, reducing a game to corridors, and the general search |
| quick/ | The quick search |
| theory/ | The plain search, and the proofs that reducing chains keeps its margin |
| proofs/ | Proofs that `stet prove` has saved, so that it needn't search for them again |
| tests/ | Tests of the whole package, by subject, and the slow models that they compare with. `stet test` runs them. |
| test/ | Scripts, for what only an optimized or Wasm build can show, such as waits. Only `stet test --scripts` runs them. What they alone share is in test/support/. |
| samples/ | The maps and positions that tests, scripts and benchmarks share |
| bench/ | Programs that print timings. Build one with `stet build`, and run it by hand. |
| demo/ | Two small programs that use the package |
