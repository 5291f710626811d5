// Games at the edge of what fits the quick search, or its table. Most begin beyond it, and are
// handed over as they go on.
import fences { Game, Solver }
import random { Rng }
import ../quick/board { slot_count }
import ../quick/pieces { piece_count }
import ../quick/pool { max_fields, max_threes }
import ../rules/game { open_field_count }
import ../samples/sketch { Sketch }
import ./judge { expect_best_in_games, play_a_turn }
import ./oracle { Oracle }
import ./reference { Reference, reduce, take_all }

// Returns the slots and the fields that the search would be given.
fn size_of(game: Game) -> (Int, Int) {
  var rest = copy game
  _ = take_all(edit rest)
  fields = open_field_count(rest)
  (reduce(rest).corridors.sum(piece_count), fields)
}

// Plays a game out twice with one solver, so that it crosses a limit in both directions. Returns
// the sizes that it was asked about.
fn sizes_in_checked_games(start: Game, edit rng: Rng) -> List<(Int, Int)> {
  var solver = Solver.new(), oracle = Oracle.new(start), sizes = List<(Int, Int)>()
  for _ in 0..2 {
    var game = copy start
    while not game.is_over() {
      sizes.push(size_of(game))
      play_a_turn(edit solver, edit game, edit oracle, edit rng)
    }
  }

  sizes
}

test "a game is followed across the limit on corridors" {
  set_time_limit(120s)

  var rng = random.new(each(0..16)), sketch = Sketch.new()
  sketch.add_tangle(edit rng, 2, 5, [0, 1, 2, 3, 4])
  sketch.add_chain(rng.below(6))

  // These are alike, so that the oracle only has to count them.
  to = if rng.chance(0.5) { some(1) } else { none }
  for _ in 0..slot_count + 1 { sketch.add_corridor(0, to, 0) }

  sizes = sizes_in_checked_games(sketch.game(), edit rng)
  expect sizes[0].0 > slot_count and sizes.any(size => slot_count - 3 <= size.0 <= slot_count)
}

// Adds a chain or a loop that brings the map to this many fields.
fn fill(edit sketch: Sketch, edit rng: Rng, field_count: Int) {
  length = field_count - sketch.map().field_count
  if rng.chance(0.7) { sketch.add_chain(length) } else { sketch.add_loop(length) }
}

// The longest chain or loop that the quick search's table holds, and about its widest bound.
const table_fields = 255

test "a game is followed across the table's limit on fields" (seed: u32) {
  var rng = random.new(seed), sketch = Sketch.new()
  sketch.add_tangle(edit rng, rng.between(1, 3), 7, [0, 1, 1, 2, 2, 3, 20])
  sketch.add_chain(1)
  fill(edit sketch, edit rng, table_fields + rng.between(1, 60))
  sizes = sizes_in_checked_games(sketch.game(), edit rng)
  expect sizes[0].1 > table_fields and sizes.any(size => 0 < size.1 <= table_fields)
}

// One long corridor gives the widest margins, and so the widest bounds that a table has to hold.
test "the advice is perfect with margins on either side of the table's widest" (seed: u32) {
  var rng = random.new(seed), sketch = Sketch.new()
  sketch.add_tangle(edit rng, rng.between(1, 3), 6, [0, 1, 2, 2, 4, 12])
  for _ in 0..rng.below(3) { sketch.add_loop(rng.between(2, 9)) }
  field_count = table_fields + rng.between(-5, 40)
  if rng.chance(0.5) {
    fill(edit sketch, edit rng, field_count)
  } else {
    length = field_count - sketch.map().field_count
    sketch.add_corridor(0, if rng.chance(0.5) { some(0) } else { none }, length)
  }

  expect_best_in_games(sketch.game(), 2, edit rng)
}

// These are beyond the oracle. Short corridors go first, so the limit is crossed on the way.
fn follow_checked_advice(take game: Game) {
  var solver = Solver.new(), reference = Reference.new()
  while not game.is_over() {
    for fence in reference.check(edit solver, game).moves { game.draw(fence) }
  }
}

test "a game is followed across the limit on fields" {
  set_time_limit(120s)

  var rng = random.new(each(0..4)), sketch = Sketch.new()
  sketch.add_tangle(edit rng, rng.between(1, 3), 7, [0, 1, 1, 2, 2, 3, 20])
  sketch.add_chain(1)
  fill(edit sketch, edit rng, max_fields + rng.between(1, 3))
  follow_checked_advice(sketch.game())
}

test "a game is followed across the limit on chains of three" (seed: u32) {
  var rng = random.new(seed), sketch = Sketch.new()
  sketch.add_tangle(edit rng, rng.between(1, 3), 7, [0, 1, 1, 2, 2, 3, 20])
  sketch.add_chains(3, count: max_threes + rng.between(-3, 2))
  follow_checked_advice(sketch.game())
}
