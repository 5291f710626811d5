// Checks suggestions as a user would get them.
import fences {
  Advice, FieldMap, Game, GaveUp, Grid, Guess, Sacrifice, Solver, Suggestion, TooTangled,
}
import random
import ../samples/corridors { chain_of, game_of, loop_of }
import ../samples/small { small_endgame }

test "a suggestion is a guess when solving gives up" {
  var solver = Solver.new()
  game = Game.new(Grid { rows: 5, columns: 5 }.map())
  expect solver.suggest(game, max_positions: 1000, pick: 67)
    == :guessed(Guess { moves: [7], gives_away: [] }, :gave_up)
  expect solver.positions_searched() <= 1000
  expect solver.suggest(game, max_positions: 0).moves() == [0]
}

test "a suggestion is a guess when the position is too tangled" {
  var solver = Solver.new()
  game = Game.new(Grid { rows: 60, columns: 60 }.map())
  expect solver.suggest(game, max_positions: 1000, pick: 67)
    == :guessed(Guess { moves: [67], gives_away: [] }, :too_tangled)
}

test "a guessed suggestion draws a favourite, whichever way solving failed" {
  var solver = Solver.new()
  guess = Guess { moves: [28], gives_away: [] }
  small = Game.new(Grid { rows: 5, columns: 5 }.map())
  large = Game.new(Grid { rows: 60, columns: 60 }.map())
  expect solver.suggest(small, 1000, pick: 67, favourites: [28]) == :guessed(guess, :gave_up)
  expect solver.suggest(large, 1000, pick: 67, favourites: [28]) == :guessed(guess, :too_tangled)
}

test "an exact suggestion ignores the favourites" {
  game = game_of([chain_of(3), loop_of(4)])
  var with_favourite = Solver.new(), without = Solver.new()
  suggestion = with_favourite.suggest(game, 1_000_000, favourites: [1])
  expect suggestion == without.suggest(game, 1_000_000)
  expect suggestion is :exact(advice) and advice.moves == [7] and advice.margin == -1
}

test "a suggestion is the advice when solving succeeds, whatever the pick" {
  var solver = Solver.new()
  (limit, pick) = (each(1_000_000, Int.max_value()), each(0, 1, Int.max_value()))
  game = game_of([chain_of(3), chain_of(5)], drawn: [0])
  expect solver.suggest(game, limit, pick) == :exact(Advice {
    moves: [1, 3],
    margin: 4,
    gives_away: [1, 2],
    sacrifice: Sacrifice { fence: 3, fields: [1, 2], advantage: 6 },
  })
}

test "the moves and the fields given away read alike from advice and from a guess" {
  var solver = Solver.new()
  limit = each(0, 1_000_000)
  suggestion = solver.suggest(game_of([3, 5, 2].map(chain_of), drawn: [0]), limit)
  expect (suggestion is :exact(_)) == (limit > 0)
  expect suggestion.moves() == [1, 2, 3, 11] and suggestion.best_move() == 1
  expect suggestion.gives_away() == [8, 9]
}

test "a finished game is exact, even with a limit of 0" {
  var solver = Solver.new(memo_bytes: each(0, 1 << 20))
  game = Game.replay(FieldMap.new(2, [:between(0, 1)]), [0])
  suggestion = solver.suggest(game, max_positions: 0)
  expect suggestion == :exact(Advice { moves: [], margin: 2, gives_away: [], sacrifice: none })
  expect suggestion.best_move() is none
}

test "a finished game is exact, however large it was and whatever came before it" {
  var solver = Solver.new()
  _ = solver.suggest(Game.new(Grid { rows: 3, columns: 3 }.map()), max_positions: each(0, 50))
  map = Grid { rows: 60, columns: 60 }.map()
  game = Game.replay(map, Game.new(map).open_fences())
  expect solver.suggest(game, max_positions: 0) is :exact(_)
}

fn solve_or_guess(
  edit solver: Solver,
  game: Game,
  limit: Size,
  pick: Int,
  favourites: [Int],
) -> Suggestion {
  advice = solver.solve(game, limit) catch error {
    expect error is GaveUp(_)
    return :guessed(Guess.of(game, pick, favourites), :gave_up)
  }

  :exact(advice)
}

test "a solver that suggests keeps in step with one that solves" (seed: u32, is_large: Bool) {
  var rng = random.new(seed), suggesting = Solver.new(), solving = Solver.new()
  var game = small_endgame(edit rng, is_large)
  while not game.is_over() {
    (limit, pick) = ((1 << rng.below(8)) - 1, rng.below(100))
    favourites = List.filled_by(rng.below(4), _ => rng.between(-1, game.map.fences.size))
    searched_before = suggesting.positions_searched()
    suggestion = suggesting.suggest(game, limit, pick, favourites)
    expect suggestion == solve_or_guess(edit solving, game, limit, pick, favourites)
    expect suggesting.positions_searched() == solving.positions_searched()
    expect suggesting.positions_searched() - searched_before <= limit

    // Asking again shows whether it remembered as much.
    if rng.chance(0.5) { continue }
    for fence in suggestion.moves() { game.draw(fence) }
  }
}

test "two players can follow suggestions through a whole game" {
  set_time_limit(120s)

  limit = each(0, 100_000)
  var game = Game.new(Grid { rows: 5, columns: 5 }.map()), solver = Solver.new(), drawn = 0
  while not game.is_over() {
    player = game.turn
    for fence in solver.suggest(game, limit, pick: drawn).moves() {
      expect game.turn == player
      game.draw(fence)
      drawn += 1
    }

    expect game.is_over() or game.turn != player
  }

  expect drawn == 60 and game.scores.first + game.scores.second == 25
}
