// The rules again, in words for claims to use. Nothing here runs, so it's written to be obvious.
import ./field_map { FieldMap }

// A map, and for each of its fences, whether it's still open.
pub spec data Layout { map: FieldMap, open: List<Bool> } where open.size == map.fences.size

// The layout in which nothing is drawn.
pub spec fn Layout.blank(map: FieldMap) -> Layout {
  Layout { map, open: map.fences.map(_ => true) }
}

pub spec fn Layout.is_open(self, fence: Int) -> Bool { 0 <= fence < @open.size and @open[fence] }

pub spec fn Layout.is_over(self) -> Bool {
  every fence: Int { not @is_open(fence) }
}

// Returns whether a fence is open and borders a field.
pub spec fn Layout.is_exit(self, fence: Int, field: Int) -> Bool {
  @is_open(fence) and @map.fences[fence].borders(field)
}

// The outside has the number after the last field. No fence borders it, so it never closes.
pub spec fn Layout.outside(self) -> Int { @map.field_count }

// Returns what's on the two sides of a fence. One that borders just one field leads to the outside.
pub spec fn Layout.sides(self, fence: Int) -> (Int, Int) {
  require 0 <= fence < @open.size
  claim 0 <= result.0 < @outside() and 0 <= result.1 <= @outside() and result.0 != result.1
  claim every field: Int {
    @map.fences[fence].borders(field)
      == (field != @outside() and (field == result.0 or field == result.1))
  }

  (first, second) = @map.fences[fence].fields()
  (first, second else @outside())
}

// Returns whether a fence is open, and has a field or the outside on one of its sides.
pub spec fn Layout.leads_to(self, fence: Int, side: Int) -> Bool {
  @is_open(fence) and (@sides(fence).0 == side or @sides(fence).1 == side)
}

pub spec fn Layout.open_count(self, field: Int) -> Int {
  opaque

  claim result >= 0
  claim (result == 0) == every fence: Int { not @is_exit(fence, field) }

  range_list(0, @open.size).count(fence => @is_exit(fence, field))
}

pub spec fn Layout.closed_count(self) -> Int {
  opaque

  range_list(0, @map.field_count).count(field => @open_count(field) == 0)
}

pub spec fn Layout.draw(self, fence: Int) -> Layout {
  opaque

  claim identical(result.map, @map)
  claim every other: Int {
    result.is_open(other) == (other != fence and @is_open(other))
  }

  if @is_open(fence) { Layout { ..self, open: @open.with_item_at(fence, false) } } else { self }
}

pub spec fn Layout.after(self, moves: [Int]) -> Layout {
  claim identical(result.map, @map)
  claim every fence: Int {
    result.is_open(fence) == (@is_open(fence) and not moves.has(fence))
  }

  last = moves.last() else return self
  @after(moves[..moves.size - 1]).draw(last)
}

// Returns the number of fields that drawing a fence would close.
pub spec fn Layout.closes(self, fence: Int) -> Int {
  opaque

  @draw(fence).closed_count() - @closed_count()
}

// Returns the fields that drawing an open fence would close.
pub spec fn Layout.closed_by(self, fence: Int) -> [Int] {
  require @is_open(fence)

  (first, second) = @sides(fence)
  (if @open_count(first) == 1 { [first] } else { [] })
    + (if @open_count(second) == 1 { [second] } else { [] })
}

// Returns whether each of the moves, in turn, is open and closes a field.
pub spec fn Layout.are_captures(self, moves: [Int]) -> Bool {
  last = moves.last() else return true
  earlier = moves[..moves.size - 1]
  @are_captures(earlier) and @after(earlier).is_open(last) and @after(earlier).closes(last) > 0
}

// Returns whether the moves are one whole turn: fences that each close a field, and then one that
// closes none, unless no fence is left.
pub spec fn Layout.is_one_turn(self, moves: [Int]) -> Bool {
  if @are_captures(moves) { return @after(moves).is_over() }
  (earlier, last) = (moves[..moves.size - 1], moves[moves.size - 1])
  @are_captures(earlier) and @after(earlier).is_open(last) and @after(earlier).closes(last) == 0
}

// Returns whether these are the fields that are closed in a later layout but not in this one.
pub spec fn Layout.are_closed_by(self, fields: [Int], later: Layout) -> Bool {
  fields.size == later.closed_count() - @closed_count()
    and (every field in fields { @open_count(field) > 0 and later.open_count(field) == 0 })
    and every field in 0..@outside() {
      if @open_count(field) > 0 and later.open_count(field) == 0 { fields.has(field) }
    }
}

pub proof fn counts_after_drawing(layout: Layout, fence: Int, field: Int) {
  about layout.draw(fence).open_count(field)
  claim layout.draw(fence).open_count(field)
    == layout.open_count(field) - Int(layout.is_exit(fence, field))

  if layout.is_open(fence) {
    count_differs_at(
      range_list(0, layout.open.size),
      fence,
      other => layout.draw(fence).is_exit(other, field),
      other => layout.is_exit(other, field),
    )
  }
}

pub proof fn counts_only_fall(layout: Layout, moves: [Int], field: Int) {
  about layout.after(moves).open_count(field)
  claim layout.after(moves).open_count(field) <= layout.open_count(field)
}

pub proof fn closes_at_sides(layout: Layout, fence: Int) {
  about layout.closes(fence)

  require layout.is_open(fence)

  claim layout.closes(fence)
    == Int(layout.open_count(layout.sides(fence).0) == 1)
      + Int(layout.open_count(layout.sides(fence).1) == 1)

  (first, second) = layout.sides(fence)
  fields = range_list(0, layout.map.field_count)
  after = layout.draw(fence)
  unfold layout.closes(fence)
  unfold layout.closed_count()
  unfold after.closed_count()
  count_differs_at(
    fields,
    first,
    field => layout.open_count(field) == 0,
    field => (if field == first { after } else { layout }).open_count(field) == 0,
  )

  if second != layout.outside() {
    count_differs_at(
      fields,
      second,
      field => (if field == first { after } else { layout }).open_count(field) == 0,
      field => after.open_count(field) == 0,
    )
  }
}

pub proof fn same_fences(a: Layout, b: Layout) {
  require identical(a.map, b.map), every fence: Int { a.is_open(fence) == b.is_open(fence) }
  claim identical(a, b)
}

pub proof fn over_when_all_closed(layout: Layout) {
  claim layout.closed_count() <= layout.outside()
  claim layout.is_over() == (layout.closed_count() == layout.outside())

  prove every fence in 0..layout.open.size {
    if layout.is_open(fence) { layout.closed_count() < layout.outside() }
  } by {
    field = layout.sides(fence).0
    prove layout.is_exit(fence, field) and range_list(0, layout.outside())[field] == field
  }
}
