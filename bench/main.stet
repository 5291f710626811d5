// Times the solver on grids. Each line uses one new solver for all of its games.
import fences { Game, Grid, Solver }
import random { Rng }
import ../samples/openings { safe_opening }
import ./times { in_ms }

// Walls a grid off into chains and loops of random lengths, two rows at a time.
fn chains_and_loops(edit rng: Rng, grid: Grid) -> Game {
  var game = Game.new(grid.map())
  for row in 0..grid.rows by 2 {
    var start = 0
    while start < grid.columns {
      left = grid.columns - start
      end = start + (if left < 40 { left } else { rng.between(2, 30) })
      for column in start..end {
        game.draw(grid.above(row, column))
        if row + 2 == grid.rows { game.draw(grid.above(row + 2, column)) }
        is_turn = column == end - 1 or (column == start and start > 0)
        if not is_turn { game.draw(grid.above(row + 1, column)) }
      }

      for side in row..row + 2 { game.draw(grid.left_of(side, end)) }
      start = end
    }
  }

  game
}

fn time(label: Str, games: [Game]) {
  var solver = Solver.new(), margins = 0, slowest = 0s
  start = Clock.monotonic()
  for game in games {
    before = Clock.monotonic()
    margins += solver.solve(game).margin
    slowest = max(slowest, Clock.monotonic() - before)
  }

  mean = (Clock.monotonic() - start) / games.size
  positions = (solver.positions_searched() / games.size).with_commas().pad_start(11)
  times = "mean {in_ms(mean)}  slowest {in_ms(slowest)}"
  Console.print("{label.pad_end(36)} {times}  {positions} positions  total margin {margins}")
  _ = Stdout.flush()
}

fn time_openings(rows: Int, columns: Int, drawn: Int?, game_count: Int) {
  var rng = random.new(1)
  map = Grid { rows, columns }.map()
  games = List.filled_by(game_count, _ => Game.replay(map, safe_opening(edit rng, map, drawn)))
  stage = if drawn is some(count) { "{count} fences drawn" } else { "no safe move left" }
  time("{rows} by {columns}, {stage}", games)
}

fn main() {
  time_openings(5, 5, none, 1000)
  time_openings(8, 8, none, 100)
  time_openings(10, 10, none, 100)
  time_openings(5, 5, 26, 100)
  time_openings(5, 5, 22, 20)
  time_openings(3, 3, 0, 1)
  time_openings(3, 4, 0, 1)

  var rng = random.new(1)
  time("1000 by 1000, all chains and loops", [
    chains_and_loops(edit rng, Grid { rows: 1000, columns: 1000 }),
  ])
}
