// Checks that a limit keeps an app from waiting, on optimized code.
import fences { Game, Grid, Guess, Solver, Suggestion }
import random { Rng }
import ../samples/openings { safe_opening }
import ./support/checks { check, check_wait, timed }
import ./support/played { played_down }
import ./support/reported { endgame_d }

// That's two seconds for a limit of 100,000.
const time_per_position = 20us

fn suggested(label: Str, game: Game, limit: Int = 100_000) -> Suggestion {
  var solver = Solver.new()
  (suggestion, took) = timed(() => solver.suggest(game, limit))
  check_wait(label, took, limit: time_per_position * limit)
  searched = solver.positions_searched()
  check(label, searched <= limit, "it counted {searched} positions")
  suggestion
}

fn check_guess(label: Str, game: Game, guess: Guess) {
  is_expected = suggested(label, game) == :guessed(guess, :gave_up)
  check(label, is_expected, "the suggestion isn't the expected guess")
}

fn check_reported_positions() {
  check_guess("empty", Game.new(Grid { rows: 40, columns: 40 }.map()), Guess {
    moves: [0],
    gives_away: [],
  })

  game = endgame_d()
  check("D", game.map.fences.size - game.open_fences().size == 9485, "this is another endgame")
  check_guess("D", game, Guess { moves: [59], gives_away: [59] })
}

// Returns a position from any stage of a game, on a grid of up to 100 by 100. Many have about as
// many corridors as the quick search takes, since its slowest positions are there.
fn random_position(edit rng: Rng) -> Game {
  largest = if rng.chance(0.3) { 100 } else { 30 }
  grid = Grid { rows: rng.between(8, largest), columns: rng.between(8, largest) }
  if rng.chance(0.2) {
    (map, drawn) = (grid.map(), rng.below(grid.rows * grid.columns))
    return Game.replay(map, safe_opening(edit rng, map, drawn))
  }

  most = if rng.chance(0.7) { rng.between(25, 90) } else { rng.between(90, 3000) }
  share = rng.float().powi(2)
  played_down(edit rng, grid, most, share)
}

fn check_random_positions() {
  var rng = random.new(1)
  for number in 0..50 {
    game = random_position(edit rng)
    _ = suggested("position {number}", game)
    if number % 10 == 0 { _ = suggested("position {number}", game, limit: 500_000) }
  }
}

fn main() {
  check_random_positions()
  check_reported_positions()
}
