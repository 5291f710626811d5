import random
import ./grid { Grid }

// Two fields side by side. Fence 3 is between them.
fn domino() -> Game { Game.new(Grid { rows: 1, columns: 2 }.map()) }

test "a fence that closes nothing ends the turn" {
  var game = domino()
  expect game.draw(3).is_empty()
  expect game.turn == :second and game.scores == Scores { first: 0, second: 0 }
  expect game.open_fences() == [0, 1, 2, 4, 5, 6] and game.open_count(0) == 3
}

test "a fence that closes two fields scores both, and earns only one extra turn" {
  var game = Game.new(FieldMap.new(3, [:between(0, 1), :outer(2), :outer(2)]))
  expect game.draw(0) == [0, 1]
  expect game.turn == :first and game.scores == Scores { first: 2, second: 0 }
  expect game.draw(1).is_empty()
  expect game.turn == :second
  expect game.draw(2) == [2]
  expect game.is_over() and game.scores == Scores { first: 2, second: 1 }
}

test "a fence with the same field on both sides scores it once" {
  var game = Game.new(FieldMap.new(1, [:between(0, 0)]))
  expect game.draw(0) == [0] and game.scores.first == 1
}

test "a bad move is refused, and changes nothing" {
  var game = domino()
  game.draw(3)
  before = game
  expect game.draw(3) fails :already_drawn(3)
  expect game.draw(7) fails :no_such_fence(7)
  expect game.draw(-1) fails :no_such_fence(-1)
  expect game == before
}

test "the scores add up to the number of fields, in whatever order fences are drawn" (seed: u32) {
  var game = Game.new(Grid { rows: 6, columns: 7 }.map()), rng = random.new(seed)
  var order = game.open_fences()
  rng.shuffle(edit order)
  for fence in order {
    expect not game.is_over()
    game.draw(fence)
  }

  expect game.is_over() and game.scores.first + game.scores.second == 42
}

test "a replay works out the scores and the turn" {
  game = Game.replay(domino().map.value, [0, 2, 3, 5])
  expect game.scores == Scores { first: 0, second: 1 } and game.turn == :second
  expect game.is_closed(0) and not game.is_closed(1)
}

test "a replay follows the turn through a fence that closes two fields" {
  map = FieldMap.new(4, [:outer(0), :between(0, 1), :outer(1), :between(2, 3), :outer(3)])
  game = Game.replay(map, [0, 2, 4, 1])
  expect game.scores == Scores { first: 0, second: 2 } and game.turn == :second
}

test "a closed field isn't counted as open, and puts whoever closed it in the lead" {
  game = Game.replay(Grid { rows: 1, columns: 3 }.map(), [0, 3, 4, 7])
  expect open_field_count(game) == 2
  expect lead_of(game, :first) == -1 and lead_of(game, :second) == 1
}

test "a game is resumed with the scores and the turn that are given" {
  scores = Scores { first: 1, second: 0 }
  turn = each(Player.all)
  game = Game.resume(domino().map.value, [5, 3, 2, 0], scores, turn)
  expect game.scores == scores and game.turn == turn and game.open_fences() == [1, 4, 6]
}

test "scores that don't share out the closed fields are refused" {
  (first, second) = each((0, 0), (1, 1), (2, -1), (-1, 2), (Int.max_value(), Int.max_value()))
  expect Game.resume(
    domino().map.value,
    [0, 2, 3, 5],
    Scores { first, second },
    :first,
  ) fails WrongScores { closed: 1 }
}

test "drawn fences that are repeated or off the map are refused" {
  map = domino().map.value
  expect Game.replay(map, [1, 2, 1]) fails :already_drawn(1)
  expect Game.resume(
    map,
    [9],
    Scores { first: 0, second: 0 },
    :first,
  ) fails MoveError.no_such_fence(9)
}

test "a refusal says what was wrong" {
  expect "{MoveError.no_such_fence(9)}" == "the map has no fence 9"
  expect "{MoveError.already_drawn(1)}" == "fence 1 is already drawn"
  expect "{WrongScores { closed: 3 }}".starts_with("the scores must add up to 3,")
}
