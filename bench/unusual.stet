// Times maps that are unlike a game app's: tiny or lopsided ones, and ones with many like parts.
import fences { Fence, FieldMap, Game, Grid, Solver }
import ../samples/sketch { Sketch }

fn time(label: Str, map: FieldMap, rounds: Int = 1) {
  game = Game.new(map)
  start = Clock.monotonic()
  var margins = 0
  for _ in 0..rounds {
    var solver = Solver.new()
    margins += solver.solve(game).margin
  }

  Console.print(
    "{label.pad_end(32)} margin {margins / rounds} in {(Clock.monotonic() - start) / rounds}"
  )
}

// Pairs of square fields, with a fence between the two of each.
fn dominoes(count: Int) -> FieldMap {
  FieldMap.new(2 * count, List.filled_by(7 * count, number => {
    (left, side) = (number / 7 * 2, number % 7)
    if side == 6 { Fence.between(left, left + 1) } else { Fence.outer(left + side % 2) }
  }))
}

fn beside_chain(map: FieldMap, length: Int) -> FieldMap {
  var sketch = Sketch.beside(Game.new(map))
  sketch.add_chain(length)
  sketch.map()
}

fn main() {
  time("1 by 1, with a new solver", Grid { rows: 1, columns: 1 }.map(), 10_000)
  time("2 by 2, with a new solver", Grid { rows: 2, columns: 2 }.map(), 1000)
  time("1 by 12", Grid { rows: 1, columns: 12 }.map())
  time("2 by 6", Grid { rows: 2, columns: 6 }.map())
  time(
    "16 separate squares",
    FieldMap.new(16, List.filled_by(64, number => Fence.outer(number / 4))),
  )
  time("8 separate dominoes", dominoes(8))
  time("10 separate dominoes", dominoes(10))
  time("3 by 3 and a chain of 140", beside_chain(Grid { rows: 3, columns: 3 }.map(), 140))
  time("3 by 3 and a chain of 1,000", beside_chain(Grid { rows: 3, columns: 3 }.map(), 1000))
}
