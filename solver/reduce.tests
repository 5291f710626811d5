import random
import ../rules/game { Game }
import ../rules/grid { Grid }
import ../samples/sketch { Sketch }
import ../samples/small { each_position, random_map }
import ../tests/plain { Plain }
import ./captures { take_all }
import ./corridor { length_of }

test "chains and loops become one corridor each, and a chain of two is opened in the middle" {
  var sketch = Sketch.new()
  sketch.add_chain(2)
  sketch.add_loop(4)
  sketch.add_loop(2)
  reduced = reduce(Sheet.new(sketch.game()))
  expect reduced.corridors
    == [pack(2, outside, outside), pack(2, no_end, no_end), pack(4, no_end, no_end)]
  expect reduced.openings[0] == 1
}

test "corridors end at junctions" {
  var sketch = Sketch.new()
  junction = sketch.add_field()
  sketch.add_corridor(junction, none, 0)
  sketch.add_corridor(junction, junction, 3)
  expect reduce(Sheet.new(sketch.game())).corridors == [pack(0, outside, 2), pack(3, 2, 2)]
}

test "every open field is in one corridor or is a junction" (seed: u32) {
  var rng = random.new(seed)
  each_position(random_map(edit rng, 8), game => {
    var rest = Sheet.new(game)
    _ = take_all(edit rest)
    counts = List.filled_by(game.map.field_count, field => rest.open_count(field))
    expect reduce(rest).corridors.sum(length_of) == counts.count(count => count == 2)
  })
}

test "one of the corridors' openings is as good as any move" (seed: u32) {
  var rng = random.new(seed)
  map = random_map(edit rng, 9)
  plain = Plain.new(map.field_count, map.fences)
  each_position(map, game => {
    var rest = Sheet.new(game)
    _ = take_all(edit rest)
    open = rest.fences.filter(fence => rest.is_open[fence])
    best = reduce(rest).openings.map(fence => plain.gain_of_move(open, fence)).max()
    expect (best else 0) == plain.gain(open)
  })
}

test "there's a limit on corridors only if there are junctions" {
  var sketch = Sketch.new()
  sketch.add_chains(1, count: max_corridors + 1)
  expect reduce(Sheet.new(sketch.game())).corridors.size == max_corridors + 1
  expect reduce(Sheet.new(Game.new(Grid { rows: 45, columns: 45 }.map()))) fails TooTangled {
    corridors: 4140,
  }
}

test "the most junctions that the limit allows all get labels" {
  // A ladder that's joined into a ring has three corridors for each two junctions.
  rungs = max_corridors / 3
  var sketch = Sketch.new()
  for _ in 0..2 * rungs { _ = sketch.add_field() }
  for field in 0..2 * rungs { sketch.add_corridor(field, (field + 2) % (2 * rungs), 0) }
  for rung in 0..rungs { sketch.add_corridor(2 * rung, 2 * rung + 1, 0) }
  expect reduce(Sheet.new(sketch.game())).corridors.size == 3 * rungs
}
