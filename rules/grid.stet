// The map of Dots and Boxes: a rectangle of square fields.
import ./field_map { Fence, FieldMap }

pub type GridLength = Int where it >= 1

// Fields are numbered in reading order. So are fences: the tops of the first row, then its upright
// fences, then the tops of the second row, and so on.
pub data Grid { rows: GridLength, columns: GridLength }

pub fn Grid.field(self, row: Int, column: Int) -> Int {
  require 0 <= row < @rows, 0 <= column < @columns

  row * @columns + column
}

// Returns the fence above a field. Row `rows` stands for the bottom edge of the grid.
pub fn Grid.above(self, row: Int, column: Int) -> Int {
  require 0 <= row <= @rows, 0 <= column < @columns

  row * (2 * @columns + 1) + column
}

// Returns the fence to the left of a field. Column `columns` stands for the right edge of the grid.
pub fn Grid.left_of(self, row: Int, column: Int) -> Int {
  require 0 <= row < @rows, 0 <= column <= @columns

  @above(row, 0) + @columns + column
}

pub fn Grid.map(self) -> FieldMap {
  var fences = List<Fence>()
  for row in 0..@rows {
    for column in 0..@columns {
      field = @field(row, column)
      fences.push(if row == 0 { :outer(field) } else { :between(field - @columns, field) })
    }

    for column in 0..@columns {
      field = @field(row, column)
      fences.push(if column == 0 { :outer(field) } else { :between(field - 1, field) })
    }

    fences.push(:outer(@field(row, @columns - 1)))
  }

  for column in 0..@columns { fences.push(:outer(@field(@rows - 1, column))) }
  FieldMap.new(@rows * @columns, fences) catch error { panic("a grid's map is wrong: {error}") }
}
