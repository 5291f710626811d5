// Positions that are too large to check one by one, or for a plain search to solve at all.
import fences { Game, Grid, Solver }
import random { Rng }
import ../rules/game { lead_of }
import ../samples/openings { safe_opening }
import ../samples/sketch { Sketch }
import ../samples/small { random_map, random_tangle }
import ../samples/tilings { Shape, random_tiling }
import ./plain { Plain }
import ./reference { Reference }

test "the margin is a plain search's all through games of 17 fences" {
  set_time_limit(120s)

  var rng = random.new(each(0..6)), solver = Solver.new()
  map = each(Grid { rows: 2, columns: 3 }.map(), random_map(edit rng, 17))
  plain = Plain.new(map.field_count, map.fences)
  for _ in 0..100 {
    var game = Game.new(map)
    while rng.choice(game.open_fences()) is some(fence) {
      expect solver.solve(game).margin == lead_of(game, game.turn) + plain.gain(game.open_fences())
      game.draw(fence)
    }
  }
}

// Returns a dozen corridors among a few junctions. Some are too long for the memo's narrow keys.
fn long_corridors(edit rng: Rng) -> Game {
  var sketch = Sketch.new()
  for _ in 0..4 { _ = sketch.add_field() }
  for at in 0..12 {
    length = if rng.chance(0.1) { rng.between(30, 80) } else { rng.below(6) }
    to = if rng.chance(0.3) { none } else { some(rng.below(4)) }
    sketch.add_corridor(if at < 10 { some(at % 4) } else { none }, to, length)
  }

  sketch.game()
}

test "the advice gets its margin against itself, and no less against mistakes" (
  seed: u32,
  makes_mistakes: Bool,
) {
  var rng = random.new(seed), solver = Solver.new()
  var game = long_corridors(edit rng)
  promised = solver.solve(game).margin
  while not game.is_over() {
    if game.turn == :second and makes_mistakes and rng.chance(0.3) {
      game.draw(rng.choice(game.open_fences()) else panic("the game isn't over"))
    } else {
      for fence in solver.solve(game).moves { game.draw(fence) }
    }
  }

  expect game.scores.first + game.scores.second == game.map.field_count
  expect lead_of(game, :first) >= promised
  expect makes_mistakes or lead_of(game, :first) == promised
}

// Takes turns among several games, so that the solver has to tell them apart.
fn check_interleaved_games(take games: List<Game>, edit rng: Rng) {
  var solver = Solver.new(), reference = Reference.new()
  while not games.all(game => game.is_over()) {
    edit game = games[rng.below(games.size)]
    advice = reference.check(edit solver, game)
    fence = (if rng.chance(0.3) { rng.choice(game.open_fences()) } else { advice.best_move() })
      else continue
    game.draw(fence)
  }
}

test "the advice is the reference solver's on random maps" (seed: u32) {
  var rng = random.new(seed)
  first = random_tangle(edit rng, 12)
  second = Game.new(random_map(edit rng, 16))
  check_interleaved_games([first, second], edit rng)
}

test "the advice is the reference solver's in an app's endgames" {
  set_time_limit(120s)

  var rng = random.new(each(0..3))
  shape = each(none, some(Shape.triangles), some(Shape.hexagons), some(Shape.irregular))
  map = if shape is some(kind) {
    random_tiling(edit rng, kind)
  } else {
    Grid { rows: 7, columns: 7 }.map()
  }

  game = Game.replay(map, safe_opening(edit rng, map, none))
  check_interleaved_games([game], edit rng)
}
