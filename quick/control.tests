import random
import ../rules/game { open_field_count }
import ../samples/small { random_tangle }
import ../solver/corridor { Corridor, is_independent, outside, pack }
import ../tests/reference { Reference, reduce, take_all }

fn loaded(corridors: [Corridor]) -> (Board, Position) {
  var board = Board.new()
  var at = board.load(corridors, List.filled_by(corridors.size, index => u64(3) << (2 * index)))
  for corridor in corridors.filter(is_independent) { at.add_to_pool(corridor) }
  (board, at)
}

fn bound_of(corridors: [Corridor], target: Int) -> Int? {
  (start, at) = loaded(corridors)
  var control = Control.new(1 << 20), board = copy start
  control.bound(edit board, at, target)
}

test "a safe move at a junction decides who has control" {
  long = [pack(5, outside, 2), pack(5, outside, 2), pack(9, outside, outside)]
  expect bound_of(long + [pack(0, outside, 2)], 0) == 20 - 2 * 4
  expect bound_of(long + [pack(4, outside, 2)], 0) == -(24 - 2 * 4)
}

test "chains that cancel out leave nothing to control" {
  expect bound_of([pack(1, outside, outside), pack(1, outside, outside)], each(0, 2)) == 0
}

test "two loops can't share a junction" {
  theta = [pack(1, 2, 3), pack(2, 2, 3), pack(3, 2, 3)]
  dumbbell = [pack(1, 2, 2), pack(2, 2, 3), pack(3, 3, 3)]
  (corridors, most) = each((theta, 1), (dumbbell, 2))
  (board, at) = loaded(corridors)
  var control = Control.new(1 << 20)
  expect control.most_loops(board, at.links) == most
}

test "control never promises more than the general search finds" (seed: u32) {
  var rng = random.new(seed), reference = Reference.new()
  for size in 2..12 {
    var game = random_tangle(edit rng, size)
    _ = take_all(edit game)
    if game.is_over() { continue }

    corridors = reduce(game).corridors
    gain = reference.gain(corridors, open_field_count(game))
    expect (bound_of(corridors, gain) else gain) == gain
    expect (bound_of(corridors, gain + 2) else gain) == gain
  }
}
