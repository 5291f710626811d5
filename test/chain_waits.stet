// Checks that huge endgames of just chains and loops take little time, on optimized code.
import fences { Advice, Game, Solver }
import random { Rng }
import ../samples/sketch { Sketch }
import ./support/checks { check, check_wait, timed }

fn solved(label: Str, game: Game) -> Advice {
  var solver = Solver.new()

  // One position for each field would be in proportion to the size, and it takes far fewer.
  (advice, took) = timed(() => solver.solve(game, max_positions: game.map.field_count))
  check_wait(label, took)
  advice
}

fn threes_and_fours(threes: Int, fours: Int, drawn: Int? = none) -> Advice {
  var sketch = Sketch.new()
  sketch.add_chains(3, count: threes)
  sketch.add_loops(4, count: fours)
  var game = sketch.game()
  if drawn is some(fence) { game.draw(fence) }
  solved("{threes} threes and {fours} fours", game)
}

fn check_reported_endgames() {
  for (threes, fours, margin) in [
    (666, 249_000, -2),
    (100_000, 100_000, -2),
    (100_001, 100_000, -1),
  ] {
    advice = threes_and_fours(threes, fours)
    is_right = advice.margin == margin and advice.moves == [1] and advice.gives_away == [0, 1, 2]
    check("{threes} threes", is_right, "the advice should be to open the first chain")
  }

  advice = threes_and_fours(1, 100_001)
  opens_a_loop = advice.margin == -1 and advice.gives_away.size == 4
  check("one three", opens_a_loop, "the advice should be to open a loop")
  reply = threes_and_fours(1, 100_001, drawn: 1)
  check("one three", reply.margin == 3, "opening the chain should lose by 3")
}

// Returns about a million fields, shared among a few of the chains and loops that a grid can have.
fn random_endgame(edit rng: Rng) -> (Game, Text) {
  var sketch = Sketch.new(), label = ""
  kinds = rng.between(2, 5)
  for _ in 0..kinds {
    length = if rng.chance(0.8) { rng.between(1, 4) } else { rng.between(5, 300) }
    if rng.chance(0.5) {
      sketch.add_chains(length, count: 1_000_000 / kinds / length)
      label += "chains of {length}, "
    } else {
      even = 2 * max(length, 2)
      sketch.add_loops(even, count: 1_000_000 / kinds / even)
      label += "loops of {even}, "
    }
  }

  (sketch.game(), label.trim_suffix(", "))
}

fn main() {
  var rng = random.new(1)
  for _ in 0..20 {
    (game, label) = random_endgame(edit rng)
    _ = solved(label, game)
  }

  check_reported_endgames()
}
