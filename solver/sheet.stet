// A scratch copy of a game's open fences, on which they can be drawn and rubbed out. The outside is
// one more field here, which never closes, so that every fence has two sides.
part proofs/sheet

import ../rules/field_map { FieldMap }
import ../rules/game { Game }
import ../rules/layout { Layout }

pub type Sheet {
  pub readonly outside: Size,
  // The fences that are open in the game, in increasing order.
  pub readonly fences: List<Int>,
  pub readonly sides: List<(Int, Int)>,
  pub readonly is_open: List<Bool>,
  fields: List<Field>,
  map: ProofOnly<FieldMap>,
}
  claim @outside == @map.field_count and @fields.size == @outside + 1
  claim @is_open.size == @map.fences.size and @sides.size == @map.fences.size
  claim every fence, is_open in @is_open { not is_open or @fences.has(fence) }
  claim every fence in @fences {
    0 <= fence < @sides.size and @sides[fence] == Layout { map: @map, open: @is_open }.sides(fence)
  }
  claim are_tallied(@fields, Layout { map: @map, open: @is_open })

pub spec fn Sheet.layout(self) -> Layout { Layout { map: @map, open: @is_open } }

// The game's layout, before anything was drawn on the sheet.
pub spec fn Sheet.start(self) -> Layout {
  opaque

  claim identical(result.map, @map)
  claim every fence: Int { result.is_open(fence) == @fences.has(fence) }

  Layout { map: @map, open: range_list(0, @is_open.size).map(fence => @fences.has(fence)) }
}

// `exits` is the XOR of the open fences' numbers. That finds the way out of a field that has only
// one or two, without a list for each field.
data Field { open_count: Int = 0, exits: Int = 0 }

pub fn Sheet.new(game: Game) -> Sheet {
  claim identical(result.layout(), game.layout()) and identical(result.start(), game.layout())
  claim result.fences.size == game.open_fences().size

  (outside, fences) = (game.map.field_count, game.open_fences())
  var sides = List.filled(game.map.fences.size, (0, 0))
  var is_open = List.filled(game.map.fences.size, false)
  var fields = List.filled(outside + 1, Field {})
  fields[outside].open_count = 3
  for at, fence in fences {
    spec so_far = Layout { map: game.map, open: is_open }

    invariant is_open.size == game.map.fences.size and sides.size == is_open.size
    invariant every other, was_seen in is_open { was_seen == fences[..at].has(other) }
    invariant every other in fences[..at] { sides[other] == so_far.sides(other) }
    invariant are_tallied(fields, so_far)

    spec earlier = fields
    (first, second) = game.map.fences[fence].fields()
    sides[fence] = (first, second else outside)
    is_open[fence] = true
    for side in [first, second else outside] {
      fields[side].open_count += 1
      fields[side].exits ^= fence
    }

    proof tallies_change(fields, earlier, Layout { map: game.map, open: is_open }, fence)
  }

  Sheet { outside, fences, sides, is_open, fields, map: proof_only(game.map) }
}

pub inline fn Sheet.open_count(self, field: Int) -> Int {
  claim 0 <= field <= @outside
  claim if field == @outside { result >= 3 } else { result == @layout().open_count(field) }

  @fields[field].open_count
}

// Returns the open fence of a field that has just one.
pub inline fn Sheet.only_exit(self, field: Int) -> Int {
  proved require @layout().open_count(field) == 1
  claim @layout().is_exit(result, field)

  proof one_exit(@layout(), field, @is_open.size)
  @fields[field].exits
}

// Returns the other open fence of a field that has just two.
pub inline fn Sheet.other_exit(self, field: Int, entrance: Int) -> Int {
  claim if @layout().open_count(field) == 2 and @layout().is_exit(entrance, field) {
    result != entrance and @layout().is_exit(result, field)
  }

  proof {
    tally_after_drawing(@layout(), entrance, field, @is_open.size)
    one_exit(@layout().draw(entrance), field, @is_open.size)
  }

  @fields[field].exits ^ entrance
}

pub inline fn Sheet.across(self, fence: Int, field: Int) -> Int {
  claim if field == @sides[fence].0 { result == @sides[fence].1 }
  claim if field == @sides[fence].1 { result == @sides[fence].0 }

  @sides[fence].0 ^ @sides[fence].1 ^ field
}

// Draws a fence, and adds the fields that it closes to a list.
pub inline fn Sheet.draw(edit self, fence: Int, edit closed: List<Int>) {
  spec before = (old self).layout()

  proved require before.is_open(fence)
  claim identical(@layout(), before.draw(fence))
  claim identical(@start(), (old self).start())
  claim closed == old closed + before.closed_by(fence)

  @is_open[fence] = false
  (first, second) = @sides[fence]
  for side in [first, second] {
    edit field = @fields[side]
    field.open_count -= 1
    field.exits ^= fence
    if field.open_count == 0 { closed.push(side) }
  }

  proof tallies_change(old @fields, @fields, before, fence)
}

pub fn Sheet.rub_out(edit self, fence: Int) {
  proved require @start().is_open(fence) and not @layout().is_open(fence)
  claim every other: Int {
    @layout().is_open(other) == (other == fence or (old self).layout().is_open(other))
  }

  claim identical(@start(), (old self).start())

  @is_open[fence] = true
  (first, second) = @sides[fence]
  for side in [first, second] {
    @fields[side].open_count += 1
    @fields[side].exits ^= fence
  }

  proof tallies_change(@fields, old @fields, Layout { map: @map, open: @is_open }, fence)
}
