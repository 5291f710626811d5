// A scratch copy of a game's open fences, on which they can be drawn and rubbed out. The outside is
// one more field here, which never closes, so that every fence has two sides.
import ../rules/game { Game }

pub type Sheet {
  pub readonly outside: Size,
  // The fences that are open in the game, in increasing order.
  pub readonly fences: List<Int>,
  pub readonly sides: List<(Int, Int)>,
  pub readonly is_open: List<Bool>,
  fields: List<Field>,
}

// `exits` is the XOR of the open fences' numbers. That finds the way out of a field that has only
// one or two, without a list for each field.
data Field { open_count: Int = 0, exits: Int = 0 }

pub fn Sheet.new(game: Game) -> Sheet {
  (outside, fences) = (game.map.field_count, game.open_fences())
  var sides = List.filled(game.map.fences.size, (0, 0))
  var is_open = List.filled(game.map.fences.size, false)
  var fields = List.filled(outside + 1, Field {})
  fields[outside].open_count = 3
  for fence in fences {
    (first, second) = game.map.fences[fence].fields()
    sides[fence] = (first, second else outside)
    is_open[fence] = true
    for side in [first, second else outside] {
      fields[side].open_count += 1
      fields[side].exits ^= fence
    }
  }

  Sheet { outside, fences, sides, is_open, fields }
}

pub inline fn Sheet.open_count(self, field: Int) -> Int { @fields[field].open_count }

// Returns the open fence of a field that has just one.
pub inline fn Sheet.only_exit(self, field: Int) -> Int { @fields[field].exits }

// Returns the other open fence of a field that has just two.
pub inline fn Sheet.other_exit(self, field: Int, entrance: Int) -> Int {
  @fields[field].exits ^ entrance
}

pub inline fn Sheet.across(self, fence: Int, field: Int) -> Int {
  @sides[fence].0 ^ @sides[fence].1 ^ field
}

// Draws a fence, and adds the fields that it closes to a list.
pub inline fn Sheet.draw(edit self, fence: Int, edit closed: List<Int>) {
  if not replace(edit @is_open[fence], false) { panic("the solver chose a fence that's drawn") }
  (first, second) = @sides[fence]
  for side in [first, second] {
    edit field = @fields[side]
    field.open_count -= 1
    field.exits ^= fence
    if field.open_count == 0 { closed.push(side) }
  }
}

pub fn Sheet.rub_out(edit self, fence: Int) {
  @is_open[fence] = true
  (first, second) = @sides[fence]
  for side in [first, second] {
    @fields[side].open_count += 1
    @fields[side].exits ^= fence
  }
}
