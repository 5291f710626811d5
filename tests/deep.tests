// Searches that go thousands of moves deep. test/wasm.sh runs these again on a browser's stack.
import fences { Fence, FieldMap, Game, GaveUp, Solver }
import random
import ../quick/board { slot_count }
import ../quick/pool { max_loops, max_threes }
import ../samples/sketch { Sketch }
import ../solver/budget { many_corridors }
import ../solver/reduce { max_corridors }
import ./reference { Reference }

test "the search can go as deep as the limit on corridors" {
  set_time_limit(120s)

  // Whoever draws the last fence of the only field wins.
  count = each(max_corridors - 1, max_corridors)
  var solver = Solver.new()
  game = Game.new(FieldMap.new(1, List.filled(count, Fence.outer(0))))
  expect solver.solve(game).margin == (if count % 2 == 1 { 1 } else { -1 })
}

// The fewer junctions there are, the more moves are safe, and the deeper the first line goes.
test "a search of any tangle that's allowed runs until its limit" {
  set_time_limit(120s)

  var rng = random.new(1), sketch = Sketch.new(), solver = Solver.new()
  (hub_count, longest) = (each(10, 100, 700), each(0, 1))
  sketch.add_tangle(edit rng, hub_count, max_corridors, [0, 0, longest])

  // That's enough for one line of play, in which each position counts for its corridors.
  limit = max_corridors + max_corridors * max_corridors / (2 * many_corridors)
  expect solver.solve(sketch.game(), max_positions: limit) fails GaveUp {}
}

test "the quick search can go as deep as its board and its pool hold" {
  set_time_limit(120s)

  var sketch = Sketch.new(), solver = Solver.new()
  hub = sketch.add_field()
  for _ in 0..each(slot_count - 1, slot_count) { sketch.add_corridor(hub, none, 0) }
  sketch.add_chains(3, count: max_threes)
  for at, count in max_loops { sketch.add_loops(4 + at, count) }

  var reference = Reference.new()
  reference.check(edit solver, sketch.game())
}
