// Checks that a limit keeps an app from waiting, on optimized code.
import fences { Game, Grid, Guess, Solver, Suggestion }
import ../bench/reported { endgame_d }

const limit = 100_000
const time_limit = 2s

fn suggested(label: Str, game: Game) -> Suggestion {
  var solver = Solver.new()
  start = Clock.monotonic()
  suggestion = solver.suggest(game, limit)
  took = Clock.monotonic() - start
  if took > time_limit or solver.positions_searched() > limit {
    Log.line("{label}: {solver.positions_searched()} positions in {took}")
    panic("a suggestion took too long")
  }

  suggestion
}

fn check_guess(label: Str, game: Game, guess: Guess) {
  if suggested(label, game) != :guessed(guess, :gave_up) {
    Log.line("{label}: another suggestion")
    panic("the suggestion isn't the expected guess")
  }
}

fn check_reported_positions() {
  check_guess("empty", Game.new(Grid { rows: 40, columns: 40 }.map()), Guess {
    moves: [0],
    gives_away: [],
  })

  game = endgame_d()
  if game.map.fences.size - game.open_fences().size != 9485 { panic("this isn't endgame D") }
  check_guess("D", game, Guess { moves: [59], gives_away: [59] })
}

fn main() { check_reported_positions() }
