// Endgames of a large map, in which most of the corridors are chains and loops.
import fences { Solver }
import random
import ../samples/sketch { Sketch, one_of }

test "a hundred chains and loops of each kind are solved within the README's limit" {
  var sketch = Sketch.new(), solver = Solver.new()
  for _ in 0..100 {
    sketch.add_chain(1)
    sketch.add_chain(3)
    sketch.add_loop(4)
  }

  expect solver.solve(sketch.game(), max_positions: 1_000_000).margin == -2
}

// Chains of three and loops of four to seven can add work, as README.md says, so they're few here.
test "hundreds of chains and loops add little work to any small endgame" (seed: u32) {
  var rng = random.new(seed), sketch = Sketch.new(), solver = Solver.new()
  if rng.chance(0.7) {
    sketch.add_tangle(edit rng, rng.between(1, 2), 5, [0, 1, 2, 3, 4])
  }

  sketch.add_chains(3, count: rng.below(3))
  for _ in 0..rng.below(3) { sketch.add_loop(rng.between(4, 7)) }
  for _ in 0..rng.between(50, 150) {
    sketch.add_chain(one_of(edit rng, [1, 2, 4, 4, 5, 7]))
    sketch.add_loop(one_of(edit rng, [2, 3, 8, 8, 9]))
  }

  expect solver.solve(sketch.game(), max_positions: 10_000) succeeds
}

test "thousands of chains and even loops count as a few positions" (seed: u32) {
  var rng = random.new(seed), sketch = Sketch.new(), solver = Solver.new()
  for _ in 0..32 + rng.below(1 << rng.below(11)) {
    sketch.add_chain(one_of(edit rng, [1, 2, 3, 3, 3, 3, 4, 7]))
    sketch.add_loop(one_of(edit rng, [4, 4, 4, 6, 6, 8, 10]))
  }

  expect solver.solve(sketch.game(), max_positions: 5) succeeds
}
