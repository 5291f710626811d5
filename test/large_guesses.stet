// Times guesses on a 1000 by 1000 grid, in positions that make each part of a guess do its most
// work, with no favourites and with every fence as one.
import fences { FieldMap, Game, Grid, Guess, Solver }
import random { Rng }
import ../samples/openings { fewest_open, safe_opening }
import ./support/checks { check, check_wait, timed }

const side = 1000
const grid = Grid { rows: side, columns: side }

// Checks the first few turns from a position. The later ones have fields to take.
fn check_turns(label: Str, take game: Game) {
  var slowest = 0s
  for pick in 0..3 {
    (guess, took) = timed(() => Guess.of(game, pick))
    slowest = max(slowest, took)

    var solver = Solver.new()
    if solver.suggest(game, max_positions: 0, pick) is :guessed(suggested, _) {
      check(label, suggested == guess, "the suggestion is another guess")
    }

    slowest = max(slowest, time_with_every_favourite(label, game, pick))
    play_turn(label, edit game, guess)
  }

  check_wait(label, slowest)
}

fn play_turn(label: Str, edit game: Game, guess: Guess) {
  player = game.turn
  for fence in guess.moves { game.draw(fence) }
  check(label, game.turn != player or game.is_over(), "the turn isn't over")
}

// The fences that are drawn or would give a field away come first, so that as many as possible are
// passed over. They're shuffled, so that the cache doesn't help.
fn time_with_every_favourite(label: Str, game: Game, pick: Int) -> Duration {
  var rng = random.new(pick), favourites = List.filled_by(game.map.fences.size, fence => fence)
  rng.shuffle(edit favourites)
  favourites.sort_by_int(fence => rank(game, fence))

  (guess, took) = timed(() => Guess.of(game, pick, favourites))
  var after = copy game
  play_turn("{label}, with favourites", edit after, guess)
  took
}

// Returns 0 for a fence that's drawn, 1 for one that closes or offers a field, and otherwise 2.
fn rank(game: Game, fence: Int) -> Int {
  if not game.is_open(fence) { return 0 }
  if fewest_open(game, fence) <= 2 { 1 } else { 2 }
}

// Returns the game in which only these fences are open.
fn leaving(map: FieldMap, open: [Int]) -> Game {
  var is_open = List.filled(map.fences.size, false), game = Game.new(map)
  for fence in open { is_open[fence] = true }
  for fence, stays_open in is_open {
    if not stays_open { game.draw(fence) }
  }

  game
}

// Returns the fences of chains that wind up and down the grid, each through `width` columns.
fn snakes(width: Int) -> List<Int> {
  var open = List<Int>()
  for column in 0..side {
    for row in 1..side { open.push(grid.above(row, column)) }
    turning_row = if column % 2 == 0 { 0 } else { side - 1 }
    if column % width == 0 {
      open.extend([grid.above(0, column), grid.above(0, column + width - 1)])
    } else {
      open.push(grid.left_of(turning_row, column))
    }
  }

  open
}

fn small_loops() -> List<Int> {
  var open = List<Int>()
  for row in 0..side {
    for column in 0..side {
      if row % 2 == 1 { open.push(grid.above(row, column)) }
      if column % 2 == 1 { open.push(grid.left_of(row, column)) }
    }
  }

  open
}

fn drawn_at_random(edit rng: Rng, map: FieldMap, share: F64) -> Game {
  Game.replay(map, Game.new(map).open_fences().filter(_ => rng.chance(share)))
}

fn main() {
  map = grid.map()
  var rng = random.new(1)
  check_turns("empty", Game.new(map))
  check_turns("no safe move left", Game.replay(map, safe_opening(edit rng, map, none)))
  check_turns("one chain", leaving(map, snakes(side)))
  check_turns("two chains", leaving(map, snakes(side / 2)))
  check_turns("250,000 loops", leaving(map, small_loops()))
  for share in [0.3, 0.5, 0.7] {
    check_turns("{share} of the fences drawn", drawn_at_random(edit rng, map, share))
  }
}
