// Endgames of a large map, in which most of the corridors are chains and loops.
import fences { Solver }
import ./samples { Sketch }

test "a hundred chains and loops of each kind are solved within the README's limit" {
  var sketch = Sketch.new(), solver = Solver.new()
  for _ in 0..100 {
    sketch.add_chain(1)
    sketch.add_chain(3)
    sketch.add_loop(4)
  }

  expect solver.solve(sketch.game(), max_positions: 1_000_000).margin == -2
}
