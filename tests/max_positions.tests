// What max_positions counts, and what happens once it's reached. A search that gives up leaves its
// board halfway through a move, and its tables half filled.
import fences { Advice, Fence, FieldMap, Game, GaveUp, Grid, Solver }
import random { Rng }
import ../quick/board { slot_count }
import ../quick/pool { max_threes }
import ../samples/sketch { Sketch }
import ../samples/small { small_endgame }
import ./judge { expect_best }
import ./oracle { Oracle }
import ./reference { Reference }

// Returns the advice, or none if the solver gave up. Either way it has to keep to its limit.
fn advice_within(edit solver: Solver, game: Game, limit: Size) -> Advice? {
  searched_before = solver.positions_searched()
  advice = some(solver.solve(game, max_positions: limit)) catch GaveUp {} { none }
  expect 0 <= solver.positions_searched() - searched_before <= limit
  advice
}

test "a search gives up at its limit, and what it remembers is still right" {
  game = Game.new(Grid { rows: 2, columns: 3 }.map())
  var solver = Solver.new(), unlimited = Solver.new()
  limit = each(0, 1, 20)
  expect solver.solve(game, max_positions: limit) fails GaveUp {}
  expect solver.positions_searched() <= limit
  expect solver.solve(game) == unlimited.solve(game)
}

test "the limit covers a large table of chains and loops" {
  var sketch = Sketch.new(), solver = Solver.new()
  for _ in 0..100 {
    sketch.add_chain(3)
    sketch.add_loop(5)
  }

  expect solver.solve(sketch.game(), max_positions: 10_000) fails GaveUp {}
}

test "a position that has been solved isn't searched again" {
  game = Game.new(Grid { rows: 2, columns: 3 }.map())
  var solver = Solver.new()
  advice = solver.solve(game)

  // The one position is the game's own, whose moves are looked through to name the best.
  expect solver.solve(game, max_positions: 1) == advice

  _ = solver.solve(Game.new(Grid { rows: 1, columns: 4 }.map()))
  expect solver.solve(game, max_positions: 1) == advice
}

test "a search that keeps giving up gets there in the end" {
  game = Game.new(Grid { rows: 2, columns: 3 }.map())
  var solver = Solver.new(), unlimited = Solver.new()
  for _ in 0..200 {
    _ = solver.solve(game, max_positions: 50) catch GaveUp {} {}
  }

  expect solver.solve(game, max_positions: 1) == unlimited.solve(game)
}

test "a search of the largest empty grid that's allowed can be stopped" {
  var solver = Solver.new()
  game = Game.new(Grid { rows: 44, columns: 44 }.map())
  expect solver.solve(game, max_positions: 100) fails GaveUp {}
}

test "wherever it gives up, it can search another game and come back" {
  set_time_limit(120s)

  var rng = random.new(each(0..4))
  game = small_endgame(edit rng, is_large: each(false, true))
  other = small_endgame(edit rng, is_large: each(false, true))
  var oracle = Oracle.new(game), other_oracle = Oracle.new(other), limit: Size = 0
  loop {
    var solver = Solver.new()
    if advice_within(edit solver, game, limit) is not none { break }

    expect_best(solver.solve(other), other, edit other_oracle)
    expect_best(solver.solve(game), game, edit oracle)
    limit += 1 + limit / 8
  }

  expect limit > 4
}

test "after it gives up, the same game can go on from any move" (seed: u32, is_large: Bool) {
  var rng = random.new(seed)
  start = small_endgame(edit rng, is_large)
  var oracle = Oracle.new(start)
  for limit in [1, 3, 10, 30] {
    var solver = Solver.new(), game = copy start
    _ = advice_within(edit solver, game, limit)
    game.draw(rng.below(game.map.fences.size))
    expect_best(solver.solve(game), game, edit oracle)
    expect_best(solver.solve(start), start, edit oracle)
  }
}

test "games that share a solver and keep giving up all get perfect advice" (seed: u32) {
  var rng = random.new(seed)
  var solver = Solver.new(memo_bytes: rng.choice([0, 20_000, 1 << 20]) else 0)
  starts = [small_endgame(edit rng, is_large: false), small_endgame(edit rng, rng.chance(0.3))]
  var oracles = starts.map(Oracle.new)

  // Two are on the same map, so that one's tables may or may not fit the other.
  var games = [starts[0], starts[1], starts[0]]
  while not games.all(game => game.is_over()) {
    at = rng.below(games.size)

    // With no room to remember anything, only a high limit ever gets an answer.
    limit = if rng.chance(0.1) { 1 << 30 } else { 1 << rng.below(8) }
    advice = advice_within(edit solver, games[at], limit) else continue
    expect_best(advice, games[at], edit oracles[at % 2])
    fence = (if rng.chance(0.5) { rng.choice(games[at].open_fences()) } else { advice.best_move() })
      else continue
    games[at].draw(fence)
  }
}

test "calls that give up on an endgame carry on from each other" {
  var rng = random.new(each(0..4)), solver = Solver.new(), unlimited = Solver.new()
  game = small_endgame(edit rng, is_large: each(false, true))
  advice = unlimited.solve(game)
  limit = Size(unlimited.positions_searched() / 2)
  expect advice_within(edit solver, game, limit) is none
  expect any _ in 0..20 { advice_within(edit solver, game, limit) == advice }
}

test "a limit that's just enough gets the advice, and one less doesn't" {
  var rng = random.new(each(0..4)), unlimited = Solver.new()
  game = small_endgame(edit rng, is_large: each(false, true))
  advice = unlimited.solve(game)
  needed = Size(unlimited.positions_searched())
  var enough = Solver.new(), too_few = Solver.new()
  expect advice_within(edit enough, game, needed) == advice
  expect advice_within(edit too_few, game, needed - 1) is none
}

// Checks the advice and its count, and that a limit of just that count is enough.
fn expect_count(game: Game, advice: Advice, count: Size) {
  var unlimited = Solver.new(), enough = Solver.new(), too_few = Solver.new()
  expect unlimited.solve(game) == advice and unlimited.positions_searched() == count
  expect advice_within(edit enough, game, count) == advice
  expect advice_within(edit too_few, game, count - 1) is none
}

test "a hundred chains of three and a hundred loops of five count 20,302" {
  var sketch = Sketch.new()
  sketch.add_chains(3, count: 100)
  sketch.add_loops(5, count: 100)
  advice = Advice { moves: [1], margin: -2, gives_away: [0, 1, 2], sacrifice: none }
  expect_count(sketch.game(), advice, 20_302)
}

test "a field with one fence too many for the quick search counts 119" {
  game = Game.new(FieldMap.new(1, List.filled(65, Fence.outer(0))))
  expect_count(game, Advice { moves: [0], margin: 1, gives_away: [], sacrifice: none }, 119)
}

fn failure_on_grid(side: Int, limit: Size?) -> Text {
  var solver = Solver.new()
  game = Game.new(Grid { rows: side, columns: side }.map())
  _ = solver.solve(game, limit) catch error { return "{error}" }
  panic("the grid was solved")
}

test "a failure says which limit was reached" {
  expect failure_on_grid(45, none)
    == "the position has 4140 corridors, and with junctions the limit is 4096"
  expect failure_on_grid(5, 1000) == "the position wasn't solved within max_positions"
}

test "a limit doesn't outlast its call" {
  var rng = random.new(1), solver = Solver.new()
  game = small_endgame(edit rng, is_large: each(false, true))
  expect solver.solve(game, max_positions: 0) fails GaveUp {}
  expect solver.solve(game) succeeds
}

// The general search starts on these, and hands their later positions to the quick one. The oracle
// would take too long over them, so they're compared with the reference solver.
fn crowded_endgame(edit rng: Rng) -> Game {
  var sketch = Sketch.new()
  sketch.add_tangle(edit rng, 2, 5, [0, 1, 1, 2, 3, 5])
  if rng.chance(0.5) {
    for _ in 0..slot_count { sketch.add_corridor(0, none, 0) }
  } else {
    sketch.add_chains(3, count: max_threes + 1)
  }

  sketch.game()
}

test "wherever it gives up on a crowded game, it can search another and come back" (seed: u32) {
  var rng = random.new(seed), reference = Reference.new()
  game = crowded_endgame(edit rng)
  other = if rng.chance(0.5) { crowded_endgame(edit rng) } else { small_endgame(edit rng, false) }
  for limit in [0, 5, 50, 500] {
    var solver = Solver.new()
    _ = advice_within(edit solver, game, limit)
    reference.check(edit solver, other)
    reference.check(edit solver, game)
  }
}

test "calls that give up on a crowded game carry on from each other" {
  var rng = random.new(each(0..12)), solver = Solver.new(), unlimited = Solver.new()
  game = crowded_endgame(edit rng)
  advice = unlimited.solve(game)
  needed = Size(unlimited.positions_searched())
  var enough = Solver.new(), too_few = Solver.new()
  expect advice_within(edit enough, game, needed) == advice
  expect advice_within(edit too_few, game, needed - 1) is none

  // As NOTES.md says, the limit has to cover one line of play, and one table of chains.
  limit = max(needed / 2, 140)
  expect any _ in 0..20 { advice_within(edit solver, game, limit) == advice }
}

test "a move among thousands of corridors counts one for every 32 of them" {
  var solver = Solver.new()
  game = Game.new(Grid { rows: 40, columns: 40 }.map())

  // There's 1 for the position, 3,280 / 32 for its first move, and 1 for the position after that.
  expect advice_within(edit solver, game, 104) is none
  expect solver.positions_searched() == 1 + 102 + 1
}
