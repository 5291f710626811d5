// Checks the work of solving endgames that have junctions, on optimized code: chains add little to
// it, it never leaps, and one call does about as well as solving after each fence.
import fences { Advice, Game, Grid, Solver }
import random { Rng }
import ../samples/sketch { Sketch }
import ./support/checks { check, promised_wait, timed }
import ./support/played { played_down }
import ./support/reported { endgame_a, endgame_b, endgame_c }

// No call here needs this many. It only keeps a search that has gone wrong from taking minutes.
const plenty = 10_000_000

// What a new solver spent on a game.
data Cost { positions: Int, took: Duration }

fn solved(game: Game) -> (Advice, Cost) {
  var solver = Solver.new()
  (advice, took) = timed(() => solver.solve(game, plenty))
  (advice, Cost { positions: solver.positions_searched(), took })
}

// Draws each open fence in turn, and solves what's left. Returns the best margin.
fn solved_after_each_fence(game: Game) -> (Int, Cost) {
  var solver = Solver.new()
  (margin, took) = timed(() => {
    var best = Int.min_value()
    for fence in game.open_fences() {
      var after = copy game
      after.draw(fence)
      later = solver.solve(after, plenty).margin
      best = max(best, if after.turn == game.turn { later } else { -later })
    }

    best
  })

  (margin, Cost { positions: solver.positions_searched(), took })
}

fn check_answer(label: Str, holds: Bool, cost: Cost) {
  check(label, holds, "it's wrong, or {cost.positions} positions in {cost.took} is too much work")
}

fn with_chains(game: Game, length: Int, count: Int = 1) -> Game {
  var sketch = Sketch.beside(game)
  sketch.add_chains(length, count)
  sketch.game()
}

fn says(advice: Advice, margin: Int, fence: Int, gives_away: [Int]) -> Bool {
  advice.margin == margin and advice.moves == [fence] and advice.gives_away == gives_away
}

fn check_reported_endgames() {
  for (chains, fence, field) in [(0, 148, 65), (4, 337, 156), (40, 337, 156)] {
    (advice, cost) = solved(with_chains(endgame_a(), length: 1, count: chains))
    is_right = says(advice, 38, fence, [field])
    check_answer("A and {chains} chains of one", is_right and cost.took < promised_wait, cost)
  }

  check_against_each_fence("B", endgame_b(), 173, [72, 88])
  check_against_each_fence("C", endgame_c(), 181, [80])
}

fn check_against_each_fence(label: Str, game: Game, fence: Int, gives_away: [Int]) {
  (margin, way_round) = solved_after_each_fence(game)
  check_answer("{label}, after each fence", margin == 62, way_round)
  (advice, cost) = solved(game)
  check_answer(label, says(advice, 62, fence, gives_away) and cost.took <= way_round.took, cost)
}

// These have from 50 to 600 fields or so.
fn random_endgame(edit rng: Rng) -> Game {
  side = rng.between(11, 30)
  played_down(edit rng, Grid { rows: side, columns: side }, most: 18, share: 0.3)
}

fn check_one_call_is_enough(label: Str, game: Game) {
  (margin, way_round) = solved_after_each_fence(game)
  (advice, cost) = solved(game)

  // The slack is for endgames that take no time either way.
  is_no_worse = cost.positions <= way_round.positions + 1000
  check_answer("one call on {label}", advice.margin == margin and is_no_worse, cost)
}

fn check_chains_cancel(label: Str, game: Game, length: Int, pairs: Int) {
  (expected, least) = solved(with_chains(game, length, count: 2))
  (advice, cost) = solved(with_chains(game, length, count: 2 * pairs))
  is_no_worse = cost.positions <= least.positions + 1000
  is_same = advice.margin == expected.margin and advice.moves == expected.moves
  check_answer("{label} and {pairs} pairs of chains of {length}", is_same and is_no_worse, cost)
}

// Wherever one way of searching gives way to another, the work mustn't leap.
fn check_no_step(label: Str, game: Game) {
  (_, least) = solved(with_chains(game, 20))
  for length in [60, 120, 240, 480, 4000, 60_000] {
    (_, cost) = solved(with_chains(game, length))
    check_answer(
      "{label} and a chain of {length}",
      cost.positions <= 3 * least.positions + 1000,
      cost,
    )
  }
}

fn check_random_endgames() {
  var rng = random.new(1)
  for number in 0..24 {
    game = random_endgame(edit rng)
    check_one_call_is_enough("endgame {number}", game)
    check_no_step("endgame {number}", game)
    for length in [1, 2, 4] {
      for pairs in [2, 40, 2000] { check_chains_cancel("endgame {number}", game, length, pairs) }
    }
  }
}

// Long corridors keep these easy, as they grow past the 64 that the quick search takes.
fn check_many_junctions() {
  var rng = random.new(1), sketch = Sketch.new()
  for count in 1..=23 {
    hub = sketch.add_field()
    for _ in 0..3 { sketch.add_corridor(hub, none, rng.between(4, 12)) }
    check_one_call_is_enough("{count} junctions", sketch.game())
  }
}

fn main() {
  check_many_junctions()
  check_random_endgames()
  check_reported_endgames()
}
