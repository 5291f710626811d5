// Searches that go thousands of moves deep. test/wasm.sh runs these again on a browser's stack.
import fences { Fence, FieldMap, Game, Solver }
import ../solver/reduce { max_corridors }

test "the search can go as deep as the limit on corridors" {
  set_time_limit(120s)

  // Whoever draws the last fence of the only field wins.
  count = each(max_corridors - 1, max_corridors)
  var solver = Solver.new()
  game = Game.new(FieldMap.new(1, List.filled(count, Fence.outer(0))))
  expect solver.solve(game).margin == (if count % 2 == 1 { 1 } else { -1 })
}
