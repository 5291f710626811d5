import random { Rng }
import ../rules/game { Game }
import ../solver/reduce { reduce }
import ../solver/search { Search }
import ../tests/oracle { Oracle }
import ../tests/reference { take_all }
import ../tests/samples { Sketch, random_tangle }

// Plays at random, and compares the two searches on every turn.
fn Quick.expect_general_answers(edit self, take game: Game, edit rng: Rng) {
  var budget = Budget.new(), general = Search.new(1 << 30)
  _ = take_all(edit game)
  while rng.choice(game.open_fences()) is some(fence) {
    reduced = reduce(Sheet.new(game))
    fields = game.map.field_count - game.scores.first - game.scores.second
    root = @load(Sheet.new(game), reduced, fields) else panic("it should fit")
    gain = general.gain(reduced.corridors, fields)
    expect @gain(edit budget, root) == gain
    expect @best_opening(edit budget, root, gain)
      == general.best_opening(reduced.corridors, fields, gain)
    game.draw(fence)
    _ = take_all(edit game)
  }
}

test "it agrees with the general search, whatever it remembers of other games" (seed: u32) {
  var rng = random.new(seed), quick = Quick.new(1 << 30)
  for _ in 0..3 {
    game = random_tangle(edit rng, 12)
    quick.expect_general_answers(game, edit rng)
  }
}

test "it agrees with the general search when it looks up small positions by shape" (seed: u32) {
  var rng = random.new(seed), quick = Quick.new(0)
  for _ in 0..1000 { quick.searcher.shapes.note(was_hit: true) }
  game = random_tangle(edit rng, 12)
  quick.expect_general_answers(game, edit rng)
}

// The gain only takes a few targets, so it could hide a bound that's wrong for another.
fn Quick.expect_true_bounds(edit self, game: Game, gain: Int, edit rng: Rng) {
  reduced = reduce(Sheet.new(game))
  fields = game.map.field_count - game.scores.first - game.scores.second
  root = @load(Sheet.new(game), reduced, fields) else panic("it should fit")
  var budget = Budget.new(), targets = [-6, -4, -2, 0, 0, 2, 2, 4, 6].map(step => step - gain)
  rng.shuffle(edit targets)
  for target in targets {
    question = Question {
      offer: Offer { fields: 0, decline_cost: 0 },
      next: root.position(),
      target,
    }

    bound = @ask(edit budget, question)
    expect if bound >= target { -gain >= bound } else { -gain <= bound }
  }
}

test "each bound is true, whether it's worked out or found by its pieces or its shape" (
  seed: u32,
  uses_shapes: Bool,
) {
  var rng = random.new(seed), quick = Quick.new(1 << 30)
  start = random_tangle(edit rng, 9)
  var oracle = Oracle.new(start)

  // A new game clears the table but not the shapes, so the later ones find what the first stored.
  for _ in 0..3 {
    var game = copy start
    _ = take_all(edit game)
    quick.origin = Origin.empty()
    while rng.choice(game.open_fences()) is some(fence) {
      for _ in 0..1000 { quick.searcher.shapes.note(was_hit: uses_shapes) }
      quick.expect_true_bounds(game, oracle.gain(game), edit rng)
      game.draw(fence)
      _ = take_all(edit game)
    }
  }
}

test "the shortest of three corridors between two junctions isn't always the best" {
  var sketch = Sketch.new(), rng = random.new(1), quick = Quick.new(1 << 30)
  (a, b) = (sketch.add_field(), sketch.add_field())
  for length in [0, each(0..3), each(1..4)] { sketch.add_corridor(a, b, length) }
  sketch.add_chain(each(0..3))
  sketch.add_chain(9)
  quick.expect_general_answers(sketch.game(), edit rng)
}

test "a board can be filled to its last slot and its last field" {
  var sketch = Sketch.new(), rng = random.new(1), quick = Quick.new(1 << 30)
  hub = sketch.add_field()
  for _ in 0..slot_count - 2 { sketch.add_corridor(hub, none, 0) }
  sketch.add_corridor(hub, hub, max_fields - 1)
  quick.expect_general_answers(sketch.game(), edit rng)

  if each(false, true) { sketch.add_chain(1) } else { sketch.add_corridor(hub, none, 0) }
  game = sketch.game()
  expect quick.load(Sheet.new(game), reduce(Sheet.new(game)), game.map.field_count) is none
}
