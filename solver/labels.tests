import random
import ../rules/game { Game }
import ../rules/grid { Grid }
import ../samples/small { random_map }
import ../tests/reference { reduce, take_all }

fn normalized(game: Game) -> List<Corridor> {
  var corridors = reduce(game).corridors, labeler = Labeler.new()
  labeler.normalize(edit corridors)
  corridors
}

test "a position and its mirror image become the same" {
  grid = Grid { rows: 2, columns: 3 }
  left = Game.replay(grid.map(), [grid.above(0, 0), grid.left_of(1, 1)])
  right = Game.replay(grid.map(), [grid.above(0, 2), grid.left_of(1, 2)])
  expect reduce(left).corridors != reduce(right).corridors
  expect normalized(left) == normalized(right)
}

test "no two junctions get the same label" (seed: u32) {
  var rng = random.new(seed), labeler = Labeler.new()
  for _ in 0..5 {
    var game = Game.new(random_map(edit rng, 30))
    _ = take_all(edit game)
    before = reduce(game).corridors
    var after = copy before
    labeler.normalize(edit after)

    if ends_used(before) == first_junction { continue }

    labels = labeler.labels[..ends_used(before)]
    expect labels.sorted() == List.filled_by(labels.size, label => label)
    expect labels[outside] == outside
    expect after
      == before.map(c => pack(length_of(c), labels[low_end(c)], labels[high_end(c)])).sorted()
  }
}
