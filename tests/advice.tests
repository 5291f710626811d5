// Checks the solver's advice as a user would get it.
import fences { Advice, FieldMap, Game, Grid, Sacrifice, Scores, Solver }
import random
import ../rules/game { lead_of }
import ../samples/corridors { chain_of, game_of, loop_of }
import ../samples/small { each_position, random_map }
import ./plain { Plain }

fn solve(game: Game) -> Advice {
  var solver = Solver.new()
  solver.solve(game)
}

// Closes fields for as long as any fence does, and returns them in order.
fn take_greedily(edit game: Game) -> List<Int> {
  var taken = List<Int>()
  while game.open_fences().first_where(fence => closes_any(game, fence)) is some(fence) {
    taken.append(game.draw(fence))
  }

  taken.sorted()
}

fn closes_any(game: Game, fence: Int) -> Bool {
  var after = copy game
  not after.draw(fence).is_empty()
}

fn expect_perfect(advice: Advice, game: Game, plain: Plain) {
  expect advice.margin == lead_of(game, game.turn) + plain.gain(game.open_fences())
  expect (advice.best_move() is none) == game.is_over()
  if advice.best_move() is some(fence) {
    open = game.open_fences()
    expect open.has(fence) and plain.gain_of_move(open, fence) == plain.gain(open)
  }

  // The moves are one whole turn, and each is as good as any.
  var after = copy game
  for fence in advice.moves {
    open = after.open_fences()
    expect after.turn == game.turn and plain.gain_of_move(open, fence) == plain.gain(open)
    after.draw(fence)
  }

  expect after.is_over() or after.turn != game.turn
  expect take_greedily(edit after) == advice.gives_away

  var greedy = copy game
  on_offer = take_greedily(edit greedy)
  if advice.sacrifice is none and not advice.gives_away.is_empty() {
    expect_no_safe_move_as_good(greedy, plain)
  }

  advantage = advice.margin - (lead_of(greedy, greedy.turn) + plain.gain(greedy.open_fences()))
  expect (advice.sacrifice is not none) == (advantage > 0)
  if advice.sacrifice is some(sacrifice) {
    expect sacrifice.advantage == advantage and advice.moves.last() == sacrifice.fence
    expect sacrifice.fields == advice.gives_away and sacrifice.fields.size is 2 | 4
    expect sacrifice.fields.all(field => on_offer.has(field))

    // Control is kept: having taken the gift, the opponent is where greed would have left us.
    expect after.open_fences() == greedy.open_fences() and after.turn != game.turn
  }
}

fn expect_no_safe_move_as_good(game: Game, plain: Plain) {
  open = game.open_fences()
  for fence in open.filter(fence => plain.gain_of_move(open, fence) == plain.gain(open)) {
    var after = copy game
    after.draw(fence)
    expect not take_greedily(edit after).is_empty()
  }
}

fn expect_perfect_everywhere(edit solver: Solver, map: FieldMap) {
  plain = Plain.new(map.field_count, map.fences)
  each_position(map, game => expect_perfect(solver.solve(game), game, plain))
}

test "the advice is perfect in every position of a small grid" {
  var solver = Solver.new()
  expect_perfect_everywhere(edit solver, Grid { rows: 2, columns: 2 }.map())
}

test "the advice is perfect in every position of any map" (seed: u32) {
  var rng = random.new(seed), solver = Solver.new()
  expect_perfect_everywhere(edit solver, random_map(edit rng, 8))
}

test "the advice is perfect all through games on larger maps" (seed: u32) {
  var rng = random.new(seed), solver = Solver.new()
  map = random_map(edit rng, 13)
  plain = Plain.new(map.field_count, map.fences)
  for _ in 0..10 {
    var game = Game.new(map)
    while rng.choice(game.open_fences()) is some(fence) {
      expect_perfect(solver.solve(game), game, plain)
      game.draw(fence)
    }
  }
}

test "two fields of a chain are given up to win a longer one" {
  expect solve(game_of([chain_of(3), chain_of(5)], drawn: [0])) == Advice {
    moves: [1, 3],
    margin: 4,
    gives_away: [1, 2],
    sacrifice: Sacrifice { fence: 3, fields: [1, 2], advantage: 6 },
  }
}

test "four fields of a loop are given up only for more than four" {
  expect solve(game_of([loop_of(4), chain_of(5)], drawn: [0])).sacrifice
    == Sacrifice { fence: 2, fields: [0, 1, 2, 3], advantage: 2 }

  tied = solve(game_of([loop_of(4), chain_of(4)], drawn: [0]))
  expect tied.sacrifice is none and tied.margin == 0 and tied.gives_away == [4, 5, 6, 7]
}

test "a resumed game's margin counts the point for whoever has it" {
  map = game_of([chain_of(3), chain_of(5)]).map.value
  (first, margin) = each((1, 2), (0, 4))
  game = Game.resume(map, [0, 1], Scores { first, second: 1 - first }, :second)
  expect solve(game) == Advice {
    moves: [3],
    margin,
    gives_away: [1, 2],
    sacrifice: Sacrifice { fence: 3, fields: [1, 2], advantage: 6 },
  }
}

test "a fence with the same field on both sides is played like an outer one" {
  map = FieldMap.new(4, [
    :between(0, 0),
    :between(0, 1),
    :between(1, 2),
    :between(2, 2),
    :between(3, 3),
    :outer(3),
  ])

  expect solve(Game.new(map)) == Advice { moves: [4], margin: 2, gives_away: [3], sacrifice: none }
}

test "a finished game has a margin and no move" {
  map = FieldMap.new(3, [:outer(0), :between(1, 2)])
  game = Game.resume(map, [0, 1], Scores { first: 1, second: 2 }, :first)
  expect solve(game) == Advice { moves: [], margin: -1, gives_away: [], sacrifice: none }
  expect solve(Game.new(FieldMap.new(0, []))).margin == 0
}

test "a map can have far more fences than a word has bits" {
  advice = solve(game_of([chain_of(3000), chain_of(5000)], drawn: [0]))
  expect advice.margin == 8000 - 4 and advice.sacrifice?.fields == [2998, 2999]
}

test "the advice is perfect however little the solver can remember" (seed: u32) {
  var rng = random.new(seed), solver = Solver.new(memo_bytes: rng.between(0, 3000))
  expect_perfect_everywhere(edit solver, random_map(edit rng, 8))
}
