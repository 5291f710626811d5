// Games of dozens of fences, each kind made to reach one of the quick search's shortcuts.
import fences { Fence, FieldMap, Game, Solver }
import random
import ../samples/sketch { Sketch, one_of }
import ../samples/small { random_tangle }
import ./judge { expect_best_in_games }

test "merging long chains and loops changes no advice" (seed: u32) {
  var rng = random.new(seed), sketch = Sketch.new()
  sketch.add_tangle(edit rng, rng.between(1, 2), 4, [0, 1, 2, 3, 4, 7])
  for _ in 0..5 {
    if rng.chance(0.5) {
      sketch.add_chain(one_of(edit rng, [1, 2, 3, 3, 4, 4, 5, 6, 9]))
    } else {
      sketch.add_loop(one_of(edit rng, [2, 3, 4, 4, 5, 6, 7, 8, 8, 9, 12]))
    }
  }

  expect_best_in_games(sketch.game(), 6, edit rng)
}

test "the bound from control changes no advice" (seed: u32) {
  var rng = random.new(seed), sketch = Sketch.new()
  sketch.add_tangle(edit rng, rng.between(2, 4), 9, [0, 1, 2, 3, 4, 5, 6, 8])
  if rng.chance(0.7) { sketch.add_chain(rng.between(3, 20)) }
  expect_best_in_games(sketch.game(), 6, edit rng)
}

test "skipping corridors that can't be better changes no advice" (seed: u32) {
  var rng = random.new(seed), sketch = Sketch.new()
  sketch.add_tangle(edit rng, rng.between(1, 3), 8, [0, 0, 1, 1, 2, 3, 4, 5])
  sketch.add_chain(rng.between(0, 3))
  sketch.add_chain(rng.between(0, 9))
  expect_best_in_games(sketch.game(), 6, edit rng)
}

test "the advice is perfect in any tangle of eleven corridors" (seed: u32) {
  var rng = random.new(seed)
  game = random_tangle(edit rng, 11)
  expect_best_in_games(game, 10, edit rng)
}

test "parts that are alike aren't searched in every order" {
  var solver = Solver.new()
  squares = FieldMap.new(16, List.filled_by(64, number => Fence.outer(number / 4)))
  expect solver.solve(Game.new(squares), max_positions: 20_000).margin == 0
}
