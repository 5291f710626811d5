import random
import ../rules/field_map { FieldMap }
import ../rules/game { Game }
import ../rules/grid { Grid }
import ../tests/plain { Plain }
import ../tests/reference { reduce, take_all }
import ../tests/samples { each_position, random_map }

fn Search.expect_plain_gains(edit self, map: FieldMap) {
  plain = Plain.new(map.field_count, map.fences)
  each_position(map, game => {
    var rest = game
    _ = take_all(edit rest)
    reduced = reduce(rest)
    fields = map.field_count - rest.scores.first - rest.scores.second
    gain = @gain(reduced.corridors, fields)
    expect gain == plain.gain(rest.open_fences())
    if fields > 0 {
      fence = reduced.openings[@best_opening(reduced.corridors, fields, gain)]
      expect plain.gain_of_move(rest.open_fences(), fence) == gain
    }
  })
}

test "it agrees with a plain search in every position of a small grid" {
  var search = Search.new(1 << 30)
  search.expect_plain_gains(Grid { rows: 2, columns: 2 }.map())
}

test "it agrees with a plain search on any map, whatever it remembers of others" (seed: u32) {
  var rng = random.new(seed), search = Search.new(1 << 30)
  for _ in 0..3 { search.expect_plain_gains(random_map(edit rng, 9)) }
}

// These results are from the literature on Dots and Boxes.
test "the first player wins 2 by 2 by two, and loses 2 by 3 by two and 3 by 3 by three" {
  (rows, columns, gain) = each((2, 2, 2), (2, 3, -2), (3, 3, -3))
  var search = Search.new(1 << 30)
  corridors = reduce(Game.new(Grid { rows, columns }.map())).corridors
  expect search.gain(corridors, rows * columns) == gain
}
