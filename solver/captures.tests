import random
import ../rules/field_map { FieldMap }
import ../samples/sketch { Sketch }
import ../samples/small { each_position, random_map }
import ../tests/plain { Plain }

fn declined(game: Game) -> Run? {
  var sheet = Sheet.new(game)
  taken = take_all(edit sheet)
  left = try refusal(game, sheet, taken)
  run = decline(edit sheet, taken, left)
  expect run.fields.size + left.fields == taken.fields.size
  run
}

test "an opened chain is declined by leaving two fields" {
  var sketch = Sketch.new()
  sketch.add_chain(4)
  var game = sketch.game()
  game.draw(0)
  expect declined(game) == Run { moves: [1, 2, 4], fields: [0, 1] }
  var sheet = Sheet.new(game)
  expect take_all(edit sheet) == Run { moves: [1, 2, 3, 4], fields: [0, 1, 2, 3] }
}

test "an opened loop is declined by leaving four, unless a chain can be declined instead" {
  var sketch = Sketch.new()
  sketch.add_loop(6)
  sketch.add_chain(3)
  var game = sketch.game()
  game.draw(0)
  expect declined(game)?.fields.size == 2
  game.draw(6)
  expect declined(game)?.fields.size == 6 + 1
}

test "a star of fields can't be declined" {
  game = Game.new(FieldMap.new(4, [:between(0, 1), :between(0, 2), :between(0, 3)]))
  expect declined(game) is none
}

test "one of the two plans is as good as any move" (seed: u32) {
  var rng = random.new(seed)
  map = random_map(edit rng, 8)
  plain = Plain.new(map.field_count, map.fences)
  each_position(map, game => {
    var rest = Sheet.new(game)
    taken = take_all(edit rest).fields.size
    later = plain.gain(rest.fences.filter(fence => rest.is_open[fence]))
    var best = taken + later
    if declined(game) is some(run) {
      best = max(best, run.fields.size - (taken - run.fields.size) - later)
    }

    expect best == plain.gain(game.open_fences())
  })
}
