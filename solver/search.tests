// These ask the general search through a Reference, which hands nothing to the quick one.
import random
import ../rules/field_map { FieldMap }
import ../rules/game { Game, open_field_count }
import ../rules/grid { Grid }
import ../samples/sketch { Sketch, one_of }
import ../samples/small { each_position, random_map }
import ../tests/oracle { Oracle }
import ../tests/plain { Plain }
import ../tests/reference { Reference, reduce, take_all }

fn Reference.expect_plain_gains(edit self, map: FieldMap) {
  plain = Plain.new(map.field_count, map.fences)
  each_position(map, game => {
    var rest = game
    _ = take_all(edit rest)
    reduced = reduce(rest)
    fields = open_field_count(rest)
    gain = @gain(reduced.corridors, fields)
    expect gain == plain.gain(rest.open_fences())
    if fields > 0 {
      fence = reduced.openings[@best_opening(reduced.corridors, fields, gain)]
      expect plain.gain_of_move(rest.open_fences(), fence) == gain
    }
  })
}

test "it agrees with a plain search in every position of a small grid" {
  var search = Reference.new()
  search.expect_plain_gains(Grid { rows: 2, columns: 2 }.map())
}

test "it agrees with a plain search on any map, whatever it remembers of others" (seed: u32) {
  var rng = random.new(seed), search = Reference.new()
  for _ in 0..3 { search.expect_plain_gains(random_map(edit rng, 9)) }
}

// Both searches cancel and merge them, so comparing the two wouldn't show a wrong rule.
test "it agrees with the oracle when there are many chains and loops" (seed: u32) {
  var rng = random.new(seed), sketch = Sketch.new(), search = Reference.new()
  sketch.add_tangle(edit rng, rng.between(1, 2), 4, [0, 1, 2, 3, 4, 7])
  for _ in 0..3 {
    sketch.add_chain(one_of(edit rng, [1, 2, 3, 4, 4, 5, 9]))
    sketch.add_loop(one_of(edit rng, [2, 3, 4, 7, 8, 8, 9]))
  }

  var game = sketch.game()
  var oracle = Oracle.new(game)
  _ = take_all(edit game)
  while rng.choice(game.open_fences()) is some(fence) {
    fields = open_field_count(game)
    expect search.gain(reduce(game).corridors, fields) == oracle.gain(game)
    game.draw(fence)
    _ = take_all(edit game)
  }
}

// These results are from the literature on Dots and Boxes.
test "the first player wins 2 by 2 by two, and loses 2 by 3 by two and 3 by 3 by three" {
  (rows, columns, gain) = each((2, 2, 2), (2, 3, -2), (3, 3, -3))
  var search = Reference.new()
  corridors = reduce(Game.new(Grid { rows, columns }.map())).corridors
  expect search.gain(corridors, rows * columns) == gain
}
