// What's left once every field that can be taken has been. It's the same in whatever order they're
// taken: the largest part of the layout in which no field has just one open fence.
import ../rules/layout { Layout }

// Returns whether there's no field to take.
pub spec fn is_settled(layout: Layout) -> Bool {
  every field: Int { layout.open_count(field) != 1 }
}

// Returns whether drawing some fences of `whole` could lead to `part`.
pub spec fn is_part_of(part: Layout, whole: Layout) -> Bool {
  identical(part.map, whole.map)
    and every fence: Int { whole.is_open(fence) or not part.is_open(fence) }
}

pub spec fn open_total(layout: Layout) -> Int {
  opaque

  claim result >= 0

  layout.open.count(is_open => is_open)
}

pub proof fn drawing_leaves_fewer(layout: Layout, fence: Int) {
  about open_total(layout.draw(fence))

  require layout.is_open(fence)

  claim open_total(layout.draw(fence)) == open_total(layout) - 1
}

// Returns an open fence of a field.
pub spec fn exit_of(layout: Layout, field: Int) -> Int {
  opaque

  require layout.open_count(field) > 0
  claim layout.is_exit(result, field)

  range_list(0, layout.open.size).first_where(fence => layout.is_exit(fence, field)) else never
}

// Returns a fence that closes a field, if there is one.
pub spec fn a_capture(layout: Layout) -> Int? {
  opaque

  claim (result is none) == is_settled(layout)
  claim if result is some(fence) { layout.is_open(fence) and layout.closes(fence) > 0 }

  field = try range_list(0, layout.outside()).first_where(field => layout.open_count(field) == 1)
  exit_of(layout, field)
}

pub spec fn after_taking_all(layout: Layout) -> Layout {
  opaque

  decreases open_total(layout)
  claim is_settled(result) and is_part_of(result, layout)

  fence = a_capture(layout) else return layout
  after_taking_all(layout.draw(fence))
}

pub proof fn a_part_has_fewer(part: Layout, whole: Layout) {
  require is_part_of(part, whole)
  claim every field: Int { part.open_count(field) <= whole.open_count(field) }
}

pub proof fn a_settled_part_has_no_capture(part: Layout, whole: Layout, fence: Int) {
  require is_part_of(part, whole), is_settled(part), part.is_open(fence)
  claim whole.closes(fence) == 0

  a_part_has_fewer(part, whole)
  prove part.is_exit(fence, part.sides(fence).0)
}

pub proof fn a_settled_part_is_never_taken(part: Layout, whole: Layout) {
  require is_part_of(part, whole), is_settled(part)
  decreases open_total(whole)
  claim is_part_of(part, after_taking_all(whole))

  if a_capture(whole) is some(fence) {
    if part.is_open(fence) { a_settled_part_has_no_capture(part, whole, fence) }
    a_settled_part_is_never_taken(part, whole.draw(fence))
  }
}

// Drawing fences that would have been taken anyway makes no difference to what's left.
pub proof fn same_rest(part: Layout, whole: Layout) {
  require is_part_of(after_taking_all(whole), part), is_part_of(part, whole)
  claim identical(after_taking_all(part), after_taking_all(whole))
  claim if is_settled(part) { identical(part, after_taking_all(whole)) }

  a_settled_part_is_never_taken(after_taking_all(whole), part)
  a_settled_part_is_never_taken(after_taking_all(part), whole)
}

pub proof fn captures_leave_the_rest(start: Layout, moves: [Int]) {
  require start.are_captures(moves)
  claim is_part_of(after_taking_all(start), start.after(moves))

  if moves.last() is some(last) {
    earlier = moves[..moves.size - 1]
    captures_leave_the_rest(start, earlier)
    if after_taking_all(start).is_open(last) {
      a_settled_part_has_no_capture(after_taking_all(start), start.after(earlier), last)
    }
  }
}
