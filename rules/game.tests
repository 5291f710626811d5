import random
import ./grid { Grid }

// Two fields side by side. Fence 3 is between them.
fn domino() -> Game { Game.new(Grid { rows: 1, columns: 2 }.map()) }

test "a fence that closes nothing ends the turn" {
  var game = domino()
  expect game.draw(3).is_empty()
  expect game.turn == :second and game.scores == Scores { first: 0, second: 0 }
  expect game.open_fences() == [0, 1, 2, 4, 5, 6] and game.open_count(0) == 3
}

test "a fence that closes two fields scores both, and earns only one extra turn" {
  var game = Game.new(FieldMap.new(3, [:between(0, 1), :outer(2), :outer(2)]))
  expect game.draw(0) == [0, 1]
  expect game.turn == :first and game.scores == Scores { first: 2, second: 0 }
  expect game.draw(1).is_empty()
  expect game.turn == :second
  expect game.draw(2) == [2]
  expect game.is_over() and game.scores == Scores { first: 2, second: 1 }
}

test "a fence with the same field on both sides scores it once" {
  var game = Game.new(FieldMap.new(1, [:between(0, 0)]))
  expect game.draw(0) == [0] and game.scores.first == 1
}

test "a bad move is refused, and changes nothing" {
  var game = domino()
  game.draw(3)
  before = game
  expect game.draw(3) fails :already_drawn(3)
  expect game.draw(7) fails :no_such_fence(7)
  expect game.draw(-1) fails :no_such_fence(-1)
  expect game == before
}

test "the scores add up to the number of fields, in whatever order fences are drawn" (seed: u32) {
  var game = Game.new(Grid { rows: 6, columns: 7 }.map()), rng = random.new(seed)
  var order = game.open_fences()
  rng.shuffle(edit order)
  for fence in order {
    expect not game.is_over()
    game.draw(fence)
  }

  expect game.is_over() and game.scores.first + game.scores.second == 42
}
