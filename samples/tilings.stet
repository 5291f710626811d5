// Maps whose fields aren't squares.
import fences { Fence, FieldMap, Game }
import random { Rng }
import ./openings { fewest_open }

pub type Shape = triangles | hexagons | irregular

// Returns a map of 30 to 60 fields.
pub fn random_tiling(edit rng: Rng, shape: Shape) -> FieldMap {
  rows = rng.between(5, 6)
  columns = rng.between(6, 10)
  match shape {
    :triangles => triangles(rows, columns)
    :hexagons => hexagons(rows, columns)
    :irregular => irregular(edit rng, rows, columns)
  }
}

// The triangles of a row point up and down in turn.
fn triangles(rows: Int, columns: Int) -> FieldMap {
  tiling(rows, columns, (row, column) => {
    [(0, -1), (0, 1), (if (row + column) % 2 == 0 { 1 } else { -1 }, 0)]
  })
}

// Odd rows are half a field to the right.
fn hexagons(rows: Int, columns: Int) -> FieldMap {
  tiling(rows, columns, (row, _) => {
    shift = row % 2
    [(0, -1), (0, 1), (-1, shift - 1), (-1, shift), (1, shift - 1), (1, shift)]
  })
}

// Hexagons that have lost some of their borders, so that a field has from three to six.
fn irregular(edit rng: Rng, rows: Int, columns: Int) -> FieldMap {
  var game = Game.new(hexagons(rows, columns))
  for fence in game.open_fences() {
    if fewest_open(game, fence) > 3 and rng.chance(0.3) { game.draw(fence) }
  }

  FieldMap.new(rows * columns, game.open_fences().map(fence => game.map.fences[fence]))
}

// `steps` says how many rows and columns away each neighbor of a field is.
fn tiling(rows: Int, columns: Int, steps: fn(Int, Int) -> List<(Int, Int)>) -> FieldMap {
  var borders = List<Fence>()
  for field in 0..rows * columns {
    for (down, right) in steps(field / columns, field % columns) {
      (row, column) = (field / columns + down, field % columns + right)
      if not (0 <= row < rows and 0 <= column < columns) {
        borders.push(:outer(field))
      } else if row * columns + column > field {
        borders.push(:between(field, row * columns + column))
      }
    }
  }

  FieldMap.new(rows * columns, borders)
}
