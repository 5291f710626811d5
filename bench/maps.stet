// Maps whose fields aren't squares, and random openings on any map.
import fences { Fence, FieldMap, Game }
import random { Rng }

pub type Shape = triangles | hexagons | irregular

// Returns a map of 30 to 60 fields.
pub fn random_map(edit rng: Rng, shape: Shape) -> FieldMap {
  rows = rng.between(5, 6)
  columns = rng.between(6, 10)
  match shape {
    :triangles => triangles(rows, columns)
    :hexagons => hexagons(rows, columns)
    :irregular => irregular(edit rng, rows, columns)
  }
}

// The triangles of a row point up and down in turn.
fn triangles(rows: Int, columns: Int) -> FieldMap {
  tiling(rows, columns, (row, column) => {
    [(0, -1), (0, 1), (if (row + column) % 2 == 0 { 1 } else { -1 }, 0)]
  })
}

// Odd rows are half a field to the right.
fn hexagons(rows: Int, columns: Int) -> FieldMap {
  tiling(rows, columns, (row, _) => {
    shift = row % 2
    [(0, -1), (0, 1), (-1, shift - 1), (-1, shift), (1, shift - 1), (1, shift)]
  })
}

// Hexagons that have lost some of their borders, so that a field has from three to six.
fn irregular(edit rng: Rng, rows: Int, columns: Int) -> FieldMap {
  var game = Game.new(hexagons(rows, columns))
  for fence in game.open_fences() {
    if fewest_open(game, fence) > 3 and rng.chance(0.3) { game.draw(fence) }
  }

  FieldMap.new(rows * columns, game.open_fences().map(fence => game.map.fences[fence]))
}

// `steps` says how many rows and columns away each neighbor of a field is.
fn tiling(rows: Int, columns: Int, steps: fn(Int, Int) -> List<(Int, Int)>) -> FieldMap {
  var borders = List<Fence>()
  for field in 0..rows * columns {
    for (down, right) in steps(field / columns, field % columns) {
      (row, column) = (field / columns + down, field % columns + right)
      if not (0 <= row < rows and 0 <= column < columns) {
        borders.push(:outer(field))
      } else if row * columns + column > field {
        borders.push(:between(field, row * columns + column))
      }
    }
  }

  FieldMap.new(rows * columns, borders)
}

// Picks fences at random from those that give no field away, until it has `count` or none is left.
pub fn safe_opening(edit rng: Rng, map: FieldMap, count: Int?) -> List<Int> {
  var game = Game.new(map), drawn = List<Int>()
  var order = game.open_fences()
  rng.shuffle(edit order)
  for fence in order {
    if count != drawn.size and fewest_open(game, fence) > 2 {
      game.draw(fence)
      drawn.push(fence)
    }
  }

  drawn
}

// Returns the game with some separate chains added, after its own fields and fences.
pub fn with_chains(game: Game, length: Int, count: Int = 1) -> Game {
  var added = List<Fence>()
  for chain in 0..count {
    first = game.map.field_count + chain * length
    added.push(:outer(first))
    for field in first + 1..first + length { added.push(:between(field - 1, field)) }
    added.push(:outer(first + length - 1))
  }

  extended(game, count * length, added)
}

// The same for loops.
pub fn with_loops(game: Game, length: Int, count: Int = 1) -> Game {
  var added = List<Fence>()
  for ring in 0..count {
    first = game.map.field_count + ring * length
    for step in 0..length {
      added.push(:between(first + step, first + (step + 1) % length))
    }
  }

  extended(game, count * length, added)
}

// Returns the game with a separate junction added, which has corridors of these lengths to the
// outside.
pub fn with_star(game: Game, lengths: [Int]) -> Game {
  hub = game.map.field_count
  var added = List<Fence>(), next = hub + 1
  for length in lengths {
    var previous = hub
    for field in next..next + length {
      added.push(:between(previous, field))
      previous = field
    }

    added.push(:outer(previous))
    next += length
  }

  extended(game, next - hub, added)
}

fn extended(game: Game, field_count: Int, added: [Fence]) -> Game {
  map = FieldMap.new(game.map.field_count + field_count, game.map.fences + added)
  numbers = List.filled_by(game.map.fences.size, fence => fence)
  Game.resume(map, numbers.filter(fence => not game.is_open(fence)), game.scores, game.turn)
}

pub fn fewest_open(game: Game, fence: Int) -> Int {
  (first, second) = game.map.fences[fence].fields()
  min(game.open_count(first), game.open_count(second else first))
}
