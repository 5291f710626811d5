import random { Rng }
import ../rules/game { Game, open_field_count }
import ../samples/sketch { Sketch }
import ../samples/small { random_tangle }
import ../solver/corridor { first_junction, outside, pack }
import ../solver/reduce { reduce }
import ../tests/oracle { Oracle }
import ../tests/reference { Reference, take_all }
import ./board { slot_count }
import ./pool { max_fields, max_loops, max_threes }

// Plays at random, and compares the two searches on every turn.
fn Quick.expect_general_answers(edit self, take game: Game, edit rng: Rng) {
  var budget = Budget.new(), reference = Reference.new()
  _ = take_all(edit game)
  while rng.choice(game.open_fences()) is some(fence) {
    reduced = reduce(Sheet.new(game))
    fields = open_field_count(game)
    root = @load(Sheet.new(game), reduced, fields) else panic("it should fit")
    gain = reference.gain(reduced.corridors, fields)
    expect @gain(edit budget, root) == gain
    expect @best_opening(edit budget, root, gain)
      == reference.best_opening(reduced.corridors, fields, gain)
    game.draw(fence)
    _ = take_all(edit game)
  }
}

test "it agrees with the general search, whatever it remembers of other games" (seed: u32) {
  var rng = random.new(seed), quick = Quick.new(1 << 30)
  for _ in 0..3 {
    game = random_tangle(edit rng, 12)
    quick.expect_general_answers(game, edit rng)
  }
}

test "it agrees with the general search when it looks up small positions by shape" (seed: u32) {
  var rng = random.new(seed), quick = Quick.new(0)
  for _ in 0..1000 { quick.searcher.shapes.note(was_hit: true) }
  game = random_tangle(edit rng, 12)
  quick.expect_general_answers(game, edit rng)
}

// The gain only takes a few targets, so it could hide a bound that's wrong for another.
fn Quick.expect_true_bounds(edit self, game: Game, gain: Int, edit rng: Rng, first: [Int] = []) {
  reduced = reduce(Sheet.new(game))
  fields = open_field_count(game)
  root = @load(Sheet.new(game), reduced, fields) else panic("it should fit")
  var budget = Budget.new(), targets = [-6, -4, -2, 0, 0, 2, 2, 4, 6].map(step => step - gain)
  rng.shuffle(edit targets)
  for target in first + targets {
    question = Question {
      offer: Offer { fields: 0, decline_cost: 0 },
      next: root.position(),
      target,
    }

    bound = @ask_about_move(edit budget, question)
    expect if bound >= target { -gain >= bound } else { -gain <= bound }
  }
}

test "each bound is true, whether it's worked out or found by its pieces or its shape" (
  seed: u32,
  uses_shapes: Bool,
) {
  var rng = random.new(seed), quick = Quick.new(1 << 30)
  start = random_tangle(edit rng, 9)
  var oracle = Oracle.new(start)

  // A new game clears the table but not the shapes, so the later ones find what the first stored.
  for _ in 0..3 {
    var game = copy start
    _ = take_all(edit game)
    quick.source = :game(Origin.empty())
    while rng.choice(game.open_fences()) is some(fence) {
      for _ in 0..1000 { quick.searcher.shapes.note(was_hit: uses_shapes) }
      quick.expect_true_bounds(game, oracle.gain(game), edit rng)
      game.draw(fence)
      _ = take_all(edit game)
    }
  }
}

test "the shortest of three corridors between two junctions isn't always the best" {
  var sketch = Sketch.new(), rng = random.new(1), quick = Quick.new(1 << 30)
  (a, b) = (sketch.add_field(), sketch.add_field())
  for length in [0, each(0..3), each(1..4)] { sketch.add_corridor(a, b, length) }
  sketch.add_chain(each(0..3))
  sketch.add_chain(9)
  quick.expect_general_answers(sketch.game(), edit rng)
}

test "a board can be filled to its last slot and its last field" {
  var sketch = Sketch.new(), rng = random.new(1), quick = Quick.new(1 << 30)
  hub = sketch.add_field()
  for _ in 0..slot_count - 2 { sketch.add_corridor(hub, none, 0) }
  sketch.add_corridor(hub, hub, max_fields - 1)
  quick.expect_general_answers(sketch.game(), edit rng)

  if each(false, true) { sketch.add_chain(1) } else { sketch.add_corridor(hub, none, 0) }
  game = sketch.game()
  expect quick.load(Sheet.new(game), reduce(Sheet.new(game)), game.map.field_count) is none
}

// Its positions and targets lie on both sides of what the table can hold.
test "each bound is true when the gain is in the hundreds" (seed: u32) {
  var rng = random.new(seed), sketch = Sketch.new(), quick = Quick.new(1 << 30)
  sketch.add_tangle(edit rng, rng.between(2, 4), 9, [0, 1, 1, 2, 2, 3, 5, 9])
  for _ in 0..rng.between(1, 2) {
    length = if rng.chance(0.7) { rng.between(225, 265) } else { rng.between(100, 200) }
    if rng.chance(0.5) { sketch.add_chain(length) } else { sketch.add_loop(length) }
  }

  var game = sketch.game(), reference = Reference.new()
  _ = take_all(edit game)
  fields = open_field_count(game)
  gain = reference.gain(reduce(Sheet.new(game)).corridors, fields)

  // Low targets come first, so that their bounds are in the table for the later ones.
  quick.expect_true_bounds(
    game,
    gain,
    edit rng,
    first: [0, 2, 100, -100].map(near => near + gain % 2),
  )
}

// Each bare link leaves two new chains or loops, which is the most that its five slots can.
fn five_slots_for_each_two(length: Int, others: Int) -> Game {
  var sketch = Sketch.new()
  for _ in 0..slot_count / 5 {
    hubs = [sketch.add_field(), sketch.add_field()]
    sketch.add_corridor(hubs[0], hubs[1], 0)
    for hub in hubs {
      if length > 3 { sketch.add_corridor(hub, hub, length - 1) }
      for _ in 0..2 * Int(length == 3) { sketch.add_corridor(hub, none, 1) }
    }
  }

  for _ in 0..others {
    if length == 3 { sketch.add_chain(3) } else { sketch.add_loop(length) }
  }

  sketch.game()
}

test "a position is loaded only if its pool can count all that might come of it" {
  length = each(3..8)
  room = (if length == 3 { max_threes } else { max_loops[length - 4] }) - slot_count / 5 * 2
  others = each(room, room + 1)
  game = five_slots_for_each_two(length, others)
  (sheet, fields) = (Sheet.new(game), game.map.field_count)
  reduced = reduce(sheet)
  var quick = Quick.new(1 << 20)
  loaded = quick.load(sheet, reduced, fields)
  expect (loaded is none) == (others > room)

  root = loaded else return
  var at = root.position()
  while at.bare != 0 { at = quick.searcher.board.open(at, first_of(at.bare)) }
  var listed = List<Corridor>()
  at.key.pool.list(edit listed)
  expect at.live == 0 and listed.size * length == fields
}

test "positions that are handed over get true bounds, between the turns of a game" (seed: u32) {
  var rng = random.new(seed), quick = Quick.new(1 << 30), reference = Reference.new()
  var budget = Budget.new()
  games = List.filled_by(3, _ => random_tangle(edit rng, 9))
  for _ in 0..12 {
    var game = copy games[rng.below(games.size)]
    _ = take_all(edit game)
    if rng.chance(0.3) {
      quick.expect_general_answers(game, edit rng)
      continue
    }

    corridors = reduce(Sheet.new(game)).corridors
    fields = open_field_count(game)
    (gain, step) = (reference.gain(corridors, fields), 2 * rng.between(-2, 2))
    bound = quick.take_over(edit budget, corridors, fields, gain + step) else panic("it should fit")
    expect if step <= 0 { gain + step <= bound <= gain } else { gain <= bound < gain + step }
  }
}

test "a hand-over starts afresh after a game with junctions, but not after one with just chains" {
  var sketch = Sketch.new(), quick = Quick.new(1 << 20), budget = Budget.new()
  sketch.add_chain(5)
  has_junction = each(false, true)
  if has_junction {
    hub = sketch.add_field()
    for _ in 0..3 { sketch.add_corridor(hub, none, 1) }
  }

  star = List.filled(3, pack(0, outside, first_junction))
  _ = quick.take_over(edit budget, star, fields: 1, target: 1)
  sheet = Sheet.new(sketch.game())
  expect quick.load(sheet, reduce(sheet), sheet.outside) is not none

  budget.allow(0)
  if has_junction {
    expect quick.take_over(edit budget, star, fields: 1, target: 1) fails GaveUp {}
  } else {
    expect quick.take_over(edit budget, star, fields: 1, target: 1) == 1
  }
}
