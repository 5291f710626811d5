// When there's nothing to take, it's enough to try one fence of each corridor: the middle one.
import ../rules/layout { Layout, same_fences }
import ./declining {
  a_lone_chain_costs_two, a_side_ends_closed, across, can_decline_with, cost_of, ends_closed,
  is_cheapest,
}
import ./offers {
  a_capture_adds_no_plan, gain_by_declining, no_other_plan, take_all_or_decline, taking_is_possible,
}
import ./minimax { gain, gain_of_move }
import ./taking { a_part_has_fewer, after_taking_all, exit_of, is_settled }

// Returns whether these are the only two open fences of some field.
pub spec fn are_linked(layout: Layout, a: Int, b: Int) -> Bool {
  a != b and any field: Int {
    layout.open_count(field) == 2 and layout.is_exit(a, field) and layout.is_exit(b, field)
  }
}

// Returns whether a corridor goes on at both sides of a fence.
pub spec fn is_midway(layout: Layout, fence: Int) -> Bool {
  layout.is_open(fence)
    and layout.open_count(layout.sides(fence).0) == 2
    and layout.open_count(layout.sides(fence).1) == 2
}

// Each fence is linked to the next, and only the first and the last can be at an end.
pub spec fn is_walk(layout: Layout, fences: [Int]) -> Bool {
  opaque

  (every fence in fences { layout.is_open(fence) })
    and (every at in 1..fences.size { are_linked(layout, fences[at - 1], fences[at]) })
    and every at in 1..fences.size - 1 { is_midway(layout, fences[at]) }
}

// With just two fences, the second counts as the middle one, so it mustn't be nearer to an end.
pub spec fn is_corridor(layout: Layout, fences: [Int]) -> Bool {
  is_walk(layout, fences)
    and (fences.size != 2 or is_midway(layout, fences[1]) or not is_midway(layout, fences[0]))
}

// Returns whether a walk crosses its first fence into `into`, and its last into `end`.
pub spec fn leads_from(layout: Layout, into: Int, fences: [Int], end: Int) -> Bool {
  last = fences.last() else return false
  is_walk(layout, fences)
    and layout.leads_to(last, end)
    and if fences.size == 1 {
      end == into
    } else {
      layout.open_count(into) == 2
        and layout.open_count(across(layout, last, end)) == 2
        and (fences.size > 2 or end != into)
    }
}

pub proof fn one_more_step(layout: Layout, into: Int, fences: [Int], end: Int, next: Int) {
  require leads_from(layout, into, fences, end), layout.open_count(end) == 2
  require layout.is_exit(next, end), fences.last() != next
  claim leads_from(layout, into, fences + [next], across(layout, next, end))
}

// Two walks that set out from one fence make a longer one.
pub proof fn walks_join(layout: Layout, back: [Int], on: [Int]) {
  require is_walk(layout, back), is_walk(layout, on), back.size > 0, on.first() == back[0]
  require back.size == 1 or on.size == 1 or is_midway(layout, back[0])
  claim is_walk(layout, back.reversed() + on[1..])
}

pub proof fn the_middle_is_best(layout: Layout, fences: [Int], at: Int) {
  spec middle = fences.size / 2

  require is_settled(layout), is_corridor(layout, fences), 0 <= at < fences.size
  decreases (at - middle).abs()

  claim gain_of_move(layout, fences[at]) <= gain_of_move(layout, fences[middle])

  if at != middle {
    nearer = if at < middle { at + 1 } else { at - 1 }
    the_middle_is_best(layout, fences, nearer)
    prove are_linked(layout, fences[at], fences[nearer])
    field = layout.sides(fences[at])
    shared = if layout.open_count(field.0) == 2 and layout.is_exit(fences[nearer], field.0) {
      field.0
    } else {
      field.1
    }

    further_in_is_no_worse(layout, fences[at], shared, fences[nearer])
  }
}

// Both fences give away the same fields, and the inner one leaves no cheaper way to decline them.
proof fn further_in_is_no_worse(layout: Layout, outer: Int, shared: Int, inner: Int) {
  require is_settled(layout), layout.open_count(shared) == 2, outer != inner
  require layout.is_exit(outer, shared), layout.is_exit(inner, shared)
  require is_midway(layout, inner) or not is_midway(layout, outer)
  claim gain_of_move(layout, outer) <= gain_of_move(layout, inner)

  (by_outer, by_inner) = (layout.draw(outer), layout.draw(inner))
  same_offer(layout, outer, shared, inner)
  taking_is_possible(by_outer)
  prove every fence: Int {
    if can_decline_with(by_inner, fence) {
      gain_by_declining(by_inner, cost_of(by_inner, fence)) <= gain(by_outer)
    }
  } by {
    as_cheap_from_outside(layout, outer, shared, inner, fence)
    declining_is_open(by_outer, cost_of(by_inner, fence))
  }

  no_other_plan(by_inner, gain(by_outer))
}

proof fn same_offer(layout: Layout, a: Int, shared: Int, b: Int) {
  require is_settled(layout), layout.open_count(shared) == 2, a != b
  require layout.is_exit(a, shared), layout.is_exit(b, shared)
  claim layout.closes(a) == 0 and layout.closes(b) == 0
  claim layout.draw(a).closed_count() == layout.draw(b).closed_count()
  claim identical(after_taking_all(layout.draw(a)), after_taking_all(layout.draw(b)))

  a_capture_adds_no_plan(layout.draw(a), b)
  a_capture_adds_no_plan(layout.draw(b), a)
  same_fences(layout.draw(a).draw(b), layout.draw(b).draw(a))
}

spec fn can_decline_for(layout: Layout, most: Int) -> Bool {
  any fence: Int {
    can_decline_with(layout, fence) and cost_of(layout, fence) <= most
  }
}

proof fn declining_is_open(layout: Layout, most: Int) {
  require can_decline_for(layout, most)
  claim gain(layout) >= gain_by_declining(layout, most)

  prove every fence: Int {
    if can_decline_with(layout, fence) and cost_of(layout, fence) <= most {
      gain(layout) >= gain_by_declining(layout, most)
    }
  } by {
    if is_cheapest(layout, fence) {
      take_all_or_decline(layout, fence)
    } else {
      prove every other: Int {
        if can_decline_with(layout, other) { cost_of(layout, other) >= 2 }
      } by {
        a_side_ends_closed(layout, other)
      }

      prove every other: Int {
        if can_decline_with(layout, other) and cost_of(layout, other) == 2 {
          gain(layout) >= gain_by_declining(layout, most)
        }
      } by {
        take_all_or_decline(layout, other)
      }
    }
  }
}

// A way to decline after `inner` is still there after `outer`, unless `outer` has made it a
// capture. Then there's one at the corridor's other end.
proof fn as_cheap_from_outside(layout: Layout, outer: Int, shared: Int, inner: Int, fence: Int) {
  require is_settled(layout), layout.open_count(shared) == 2, outer != inner
  require layout.is_exit(outer, shared), layout.is_exit(inner, shared)
  require is_midway(layout, inner) or not is_midway(layout, outer)
  require can_decline_with(layout.draw(inner), fence)
  claim can_decline_for(layout.draw(outer), cost_of(layout.draw(inner), fence))

  (by_outer, by_inner) = (layout.draw(outer), layout.draw(inner))
  (before, beyond) = (across(layout, outer, shared), across(layout, inner, shared))
  rest = after_taking_all(by_outer)
  same_offer(layout, outer, shared, inner)
  prove fence != outer and fence != inner
  if by_outer.closes(fence) == 0 {
    prove can_decline_with(by_outer, fence) and cost_of(by_outer, fence) == cost_of(by_inner, fence)
  } else {
    prove layout.open_count(before) == 2 and layout.is_exit(fence, before)
    prove layout.open_count(beyond) == 2 and beyond != before and not layout.is_exit(fence, beyond)
    a_part_has_fewer(rest, by_outer)
    a_part_has_fewer(rest, by_inner)
    prove ends_closed(by_outer, before)
      and ends_closed(by_outer, beyond)
      and ends_closed(by_outer, shared)
    if cost_of(by_inner, fence) == 4 {
      onward = exit_of(by_inner, beyond)
      prove not rest.is_exit(onward, beyond)
      prove onward != outer and onward != fence
      prove by_outer.draw(inner).draw(onward).open_count(shared) >= 0
      prove by_outer.draw(fence).draw(onward).open_count(before) >= 0
      prove not layout.is_exit(onward, before) and not layout.is_exit(onward, shared)
      prove by_outer.closes(onward) == 0
      prove can_decline_with(by_outer, onward)
    } else {
      chain = by_outer.draw(inner).draw(fence)
      a_part_has_fewer(rest, chain)
      a_lone_chain_costs_two(by_outer, chain, beyond)
      prove every other: Int {
        if can_decline_with(by_outer, other) { cost_of(by_outer, other) != 3 }
      }
    }
  }
}
