test "each field is bordered by just the four fences around it" {
  grid = Grid { rows: each(1..=4), columns: each(1..=4) }
  map = grid.map()
  expect map.field_count == grid.rows * grid.columns
  expect map.fences.size == 2 * map.field_count + grid.rows + grid.columns

  for row in 0..grid.rows {
    for column in 0..grid.columns {
      around = [
        grid.above(row, column),
        grid.left_of(row, column),
        grid.left_of(row, column + 1),
        grid.above(row + 1, column),
      ]

      for number, fence in map.fences {
        expect fence.borders(grid.field(row, column)) == around.has(number)
      }
    }
  }
}
