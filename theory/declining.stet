// The ways to decline fields that could be taken, and what the cheapest of them leaves.
import ../rules/layout { Layout }
import ./taking {
  a_capture, a_part_has_fewer, a_settled_part_is_never_taken, after_taking_all, exit_of, is_part_of,
  is_settled, open_total, same_rest,
}

// Returns whether a fence closes nothing, and yet would be drawn in taking everything.
pub spec fn can_decline_with(layout: Layout, fence: Int) -> Bool {
  layout.is_open(fence)
    and layout.closes(fence) == 0
    and not after_taking_all(layout).is_open(fence)
}

// Returns whether a side is a field that would be closed once everything was taken.
pub spec fn ends_closed(layout: Layout, side: Int) -> Bool {
  side != layout.outside() and after_taking_all(layout).open_count(side) == 0
}

// Declining leaves a pair of fields on each side of the fence that would have been taken.
pub spec fn cost_of(layout: Layout, fence: Int) -> Int {
  require layout.is_open(fence)

  (first, second) = layout.sides(fence)
  2 * (Int(ends_closed(layout, first)) + Int(ends_closed(layout, second)))
}

pub spec fn cannot_decline(layout: Layout) -> Bool {
  every fence: Int { not can_decline_with(layout, fence) }
}

pub spec fn costs_at_least(layout: Layout, cost: Int) -> Bool {
  every fence: Int {
    if can_decline_with(layout, fence) { cost_of(layout, fence) >= cost }
  }
}

pub spec fn is_cheapest(layout: Layout, fence: Int) -> Bool {
  can_decline_with(layout, fence) and costs_at_least(layout, cost_of(layout, fence))
}

pub spec fn across(layout: Layout, fence: Int, side: Int) -> Int {
  require layout.is_open(fence)

  if layout.sides(fence).0 == side { layout.sides(fence).1 } else { layout.sides(fence).0 }
}

// A fence is only taken by closing one of its sides.
pub proof fn a_side_ends_closed(start: Layout, fence: Int) {
  require start.is_open(fence), not after_taking_all(start).is_open(fence)
  decreases open_total(start)
  claim ends_closed(start, start.sides(fence).0) or ends_closed(start, start.sides(fence).1)

  if a_capture(start) is some(first) {
    if first == fence {
      a_part_has_fewer(after_taking_all(start), start.draw(fence))
    } else {
      a_side_ends_closed(start.draw(first), fence)
    }
  }
}

// If just one field can be taken, it starts a chain, whose last fence declines two.
pub proof fn a_lone_chain_costs_two(start: Layout, part: Layout, field: Int) {
  require is_part_of(part, start), start.open_count(field) >= 2, part.open_count(field) == 1
  require is_part_of(after_taking_all(start), part)
  require every other: Int { other == field or part.open_count(other) != 1 }
  decreases open_total(part)
  claim not costs_at_least(start, 4)

  fence = exit_of(part, field)
  next = across(part, fence, field)
  a_part_has_fewer(part, start)
  a_part_has_fewer(after_taking_all(start), part)
  prove not after_taking_all(start).is_exit(fence, field)
  if part.open_count(next) == 2 {
    a_lone_chain_costs_two(start, part.draw(fence), next)
  } else {
    prove is_settled(part.draw(fence))
    same_rest(part.draw(fence), start)
    prove next == start.outside() or part.is_exit(fence, next)
    prove can_decline_with(start, fence) and cost_of(start, fence) == 2
  }
}

// Returns whether `inner` is the fence to spare on one side of the fence that declines. If that
// side stays open there's nothing to spare, and it's the same fence.
pub spec fn is_inner(start: Layout, fence: Int, side: Int, inner: Int) -> Bool {
  if ends_closed(start, side) {
    inner != fence and start.is_exit(inner, side)
  } else {
    inner == fence
  }
}

// Returns whether all that the opponent can do with the fields on offer is take them.
pub spec fn is_gift(start: Layout, left: Layout, fields: Int) -> Bool {
  identical(after_taking_all(left), after_taking_all(start))
    and after_taking_all(start).closed_count() - left.closed_count() == fields
    and cannot_decline(left)
}

// A part that has a fence which will be taken has a field to take, which here is among `ends`.
proof fn one_can_be_taken(start: Layout, part: Layout, fence: Int, ends: [Int]) {
  require is_part_of(part, start), part.is_open(fence), not after_taking_all(start).is_open(fence)
  require every field: Int { ends.has(field) or part.open_count(field) != 1 }
  claim ends.any(field => part.open_count(field) == 1)

  if is_settled(part) { a_settled_part_is_never_taken(part, start) }
}

// `at` is what's left after taking all that can be, without drawing the three spared fences. They
// form a path. If two fields on it had other fences too, the stretch between them could never be
// taken, and if one had, there would be a cheaper way to decline.
pub proof fn only_pairs_are_left(start: Layout, at: Layout, fence: Int, left: Int, right: Int) {
  require is_cheapest(start, fence)
  require is_inner(start, fence, start.sides(fence).0, left)
  require is_inner(start, fence, start.sides(fence).1, right)
  require is_part_of(after_taking_all(start), at), is_part_of(at, start)
  require at.is_open(fence), at.is_open(left), at.is_open(right)
  require every field: Int {
    at.open_count(field) != 1
      or at.is_exit(fence, field)
      or at.is_exit(left, field)
      or at.is_exit(right, field)
  }

  claim at.closes(fence) == 0 and is_gift(start, at.draw(fence), cost_of(start, fence))

  (a, b) = start.sides(fence)
  a_side_ends_closed(start, fence)
  if left == fence {
    one_pair_is_left(start, at, fence, b, right)
  } else if right == fence {
    one_pair_is_left(start, at, fence, a, left)
  } else {
    two_pairs_are_left(start, at, fence, left, right)
  }
}

proof fn one_pair_is_left(start: Layout, at: Layout, fence: Int, near: Int, inner: Int) {
  require is_part_of(after_taking_all(start), at), is_part_of(at, start)
  require at.is_exit(fence, near), at.is_exit(inner, near), inner != fence
  require ends_closed(start, near), not ends_closed(start, across(at, fence, near))
  require every field: Int {
    at.open_count(field) != 1 or at.is_exit(fence, field) or at.is_exit(inner, field)
  }

  claim at.closes(fence) == 0 and is_gift(start, at.draw(fence), 2)

  (stem, far) = (across(at, fence, near), across(at, inner, near))
  (rest, bare) = (after_taking_all(start), at.draw(fence).draw(inner))
  prove not rest.is_exit(fence, near) and not rest.is_exit(inner, near)
  a_part_has_fewer(rest, bare)
  prove stem == at.outside() or bare.open_count(stem) >= 2
  ends = [near, far]
  one_can_be_taken(start, at, fence, ends)
  prove at.open_count(far) == 1
  one_can_be_taken(start, at.draw(inner), fence, ends)
  prove at.open_count(near) == 2
  prove is_settled(bare)
  same_rest(bare, start)
  same_rest(at.draw(fence), start)
  prove at.draw(fence).closes(inner) == 2
  unfold at.draw(fence).closes(inner)
}

proof fn two_pairs_are_left(start: Layout, at: Layout, fence: Int, left: Int, right: Int) {
  require is_part_of(after_taking_all(start), at), is_part_of(at, start), costs_at_least(start, 4)
  require at.is_open(fence), left != fence, right != fence
  require at.is_exit(left, at.sides(fence).0), ends_closed(start, at.sides(fence).0)
  require at.is_exit(right, at.sides(fence).1), ends_closed(start, at.sides(fence).1)
  require every field: Int {
    at.open_count(field) != 1
      or at.is_exit(fence, field)
      or at.is_exit(left, field)
      or at.is_exit(right, field)
  }

  claim at.closes(fence) == 0 and is_gift(start, at.draw(fence), 4)

  (b, c) = at.sides(fence)
  (a, d) = (across(at, left, b), across(at, right, c))
  (rest, gift) = (after_taking_all(start), at.draw(fence))
  bare = gift.draw(left).draw(right)
  ends = [a, b, c, d]
  prove not rest.is_exit(fence, b) and not rest.is_exit(left, b) and not rest.is_exit(right, c)
  a_part_has_fewer(at, start)
  a_part_has_fewer(rest, bare)
  prove gift.open_count(b) >= 1 and gift.open_count(c) >= 1
  prove ends_closed(start, a) by {
    prove if not ends_closed(start, a) { can_decline_with(start, left) }
  }

  prove ends_closed(start, d) by {
    prove if not ends_closed(start, d) { can_decline_with(start, right) }
  }

  one_can_be_taken(start, at, fence, ends)
  one_can_be_taken(start, at.draw(left), fence, ends)
  one_can_be_taken(start, at.draw(right), fence, ends)
  prove left != right and a != c and d != b and a != d
  one_can_be_taken(start, at.draw(left).draw(right), fence, ends)
  one_can_be_taken(start, gift.draw(right), left, ends)
  one_can_be_taken(start, gift.draw(left), right, ends)
  prove Int(bare.open_count(a) > 0)
      + Int(bare.open_count(b) > 0)
      + Int(bare.open_count(c) > 0)
      + Int(bare.open_count(d) > 0)
    <= 1
  prove every field: Int {
    field == a or field == b or field == c or field == d or bare.open_count(field) != 1
  }

  prove every field: Int { bare.open_count(field) != 1 } by {
    a_lone_chain_costs_two(start, bare, field)
  }

  same_rest(bare, start)
  same_rest(gift, start)
  prove gift.closes(left) == 2 and gift.closes(right) == 2 and gift.draw(left).closes(right) == 2
}
