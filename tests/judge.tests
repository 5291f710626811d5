// Checks advice against the oracle. That the moves are one legal turn is proved, so this looks at
// what isn't: the margin, whether the moves get it, and the choice among equally good ones.
import random { Rng }
import ../rules/game { Game, lead_of }
import ../solver/corridor { length_of }
import ../solver/solver { Advice, Solver }
import ./oracle { Oracle }
import ./reference { reduce, take_all }

pub fn expect_best(advice: Advice, game: Game, edit oracle: Oracle) {
  expect advice.margin == margin_after(game, [], edit oracle)
  expect advice.margin == margin_after(game, advice.moves, edit oracle)

  var rest = copy game
  _ = take_all(edit rest)
  if advice.sacrifice is not none or rest.is_over() { return }

  reduced = reduce(rest)
  chosen = reduced.openings.find_where(fence => advice.moves.last() == fence)
    else panic("the last move isn't the middle of a corridor")
  for index, fence in reduced.openings {
    if length_of(reduced.corridors[index]) < length_of(reduced.corridors[chosen]) {
      expect margin_after(rest, [fence], edit oracle) < advice.margin
    }
  }
}

// Returns the final margin of the player to move, if both play perfectly after these moves.
fn margin_after(game: Game, moves: [Int], edit oracle: Oracle) -> Int {
  var after = copy game
  for fence in moves { after.draw(fence) }
  lead = lead_of(after, game.turn)
  if after.turn == game.turn { lead + oracle.gain(after) } else { lead - oracle.gain(after) }
}

// Checks the advice, and then either follows it or draws a fence at random.
pub fn play_a_turn(edit solver: Solver, edit game: Game, edit oracle: Oracle, edit rng: Rng) {
  advice = solver.solve(game)
  expect_best(advice, game, edit oracle)
  if rng.chance(0.5) and rng.choice(game.open_fences()) is some(fence) {
    // The oracle has only tried the first of any fences that are alike.
    alike = game.open_fences().filter(other => game.map.fences[other] == game.map.fences[fence])
    game.draw(alike[0])
  } else {
    for fence in advice.moves { game.draw(fence) }
  }
}

// The oracle's first answer covers every later position, so more games cost it little.
pub fn expect_best_in_games(start: Game, game_count: Int, edit rng: Rng) {
  var solver = Solver.new(), oracle = Oracle.new(start)
  for _ in 0..game_count {
    var game = copy start
    while not game.is_over() { play_a_turn(edit solver, edit game, edit oracle, edit rng) }
  }
}
