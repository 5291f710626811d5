// When fields are on offer, only two plans can be best: take them all, or take all but the few that
// are cheapest to decline. So the plain search's gain follows from that of what would be left.
import ../rules/layout { Layout, same_fences }
import ./declining {
  across, can_decline_with, cannot_decline, cost_of, costs_at_least, ends_closed, is_cheapest,
  is_inner, only_pairs_are_left,
}
import ./minimax { a_best_move, gain, gain_of_move, no_move_does_better }
import ./taking {
  a_capture, a_part_has_fewer, a_settled_part_has_no_capture, after_taking_all, exit_of, is_part_of,
  open_total, same_rest,
}

pub spec fn fields_on_offer(layout: Layout) -> Int {
  after_taking_all(layout).closed_count() - layout.closed_count()
}

pub spec fn gain_by_taking(layout: Layout) -> Int {
  fields_on_offer(layout) + gain(after_taking_all(layout))
}

// The opponent gets the declined fields, and then has to move in what's left.
pub spec fn gain_by_declining(layout: Layout, cost: Int) -> Int {
  fields_on_offer(layout) - 2 * cost - gain(after_taking_all(layout))
}

pub proof fn take_all_unless_declining(layout: Layout) {
  require cannot_decline(layout)
  claim gain(layout) == gain_by_taking(layout)

  taking_is_possible(layout)
  no_other_plan(layout, gain_by_taking(layout))
}

pub proof fn take_all_or_decline(layout: Layout, fence: Int) {
  spec best = max(gain_by_taking(layout), gain_by_declining(layout, cost_of(layout, fence)))

  require is_cheapest(layout, fence)

  claim gain(layout) == best

  taking_is_possible(layout)
  (first, second) = layout.sides(fence)
  declining_is_possible(
    layout,
    layout,
    fence,
    an_inner(layout, fence, first),
    an_inner(layout, fence, second),
  )
  no_other_plan(layout, best)
}

spec fn an_inner(layout: Layout, fence: Int, side: Int) -> Int {
  require can_decline_with(layout, fence), layout.leads_to(fence, side)
  claim is_inner(layout, fence, side, result)

  if not ends_closed(layout, side) { return fence }
  prove layout.is_exit(fence, side)
  exit_of(layout.draw(fence), side)
}

pub proof fn taking_is_possible(layout: Layout) {
  decreases open_total(layout)
  claim gain(layout) >= gain_by_taking(layout)

  if a_capture(layout) is some(fence) {
    taking_is_possible(layout.draw(fence))
    no_move_does_better(layout, fence)
  }
}

proof fn declining_is_possible(start: Layout, at: Layout, fence: Int, left: Int, right: Int) {
  require is_cheapest(start, fence)
  require is_inner(start, fence, start.sides(fence).0, left)
  require is_inner(start, fence, start.sides(fence).1, right)
  require is_part_of(after_taking_all(start), at), is_part_of(at, start)
  require at.is_open(fence), at.is_open(left), at.is_open(right)
  decreases open_total(at)
  claim at.closed_count() - start.closed_count() + gain(at)
    >= gain_by_declining(start, cost_of(start, fence))

  takeable = range_list(0, at.outside()).first_where(field => {
    at.open_count(field) == 1
      and not (at.is_exit(fence, field) or at.is_exit(left, field) or at.is_exit(right, field))
  })

  if takeable is some(field) {
    next = exit_of(at, field)
    prove at.closes(next) > 0
    if after_taking_all(start).is_open(next) {
      a_settled_part_has_no_capture(after_taking_all(start), at, next)
    }

    declining_is_possible(start, at.draw(next), fence, left, right)
    no_move_does_better(at, next)
  } else {
    only_pairs_are_left(start, at, fence, left, right)
    no_other_plan(at.draw(fence), gain_by_taking(at.draw(fence)))
    no_move_does_better(at, fence)
  }
}

pub proof fn no_other_plan(layout: Layout, bound: Int) {
  require gain_by_taking(layout) <= bound
  require every fence: Int {
    if can_decline_with(layout, fence) {
      gain_by_declining(layout, cost_of(layout, fence)) <= bound
    }
  }

  decreases open_total(layout)
  claim gain(layout) <= bound

  if a_capture(layout) is some(capture) and a_best_move(layout) is some(best) {
    first = if layout.closes(best) > 0 { best } else { capture }
    a_capture_adds_no_plan(layout, first)
    no_other_plan(layout.draw(first), bound - layout.closes(first))
    if layout.closes(best) == 0 {
      if layout.draw(capture).closes(best) == 0 {
        take_first(layout, capture, best)
      } else {
        declining_early(layout, capture, best)
      }
    }
  }
}

pub proof fn a_capture_adds_no_plan(layout: Layout, capture: Int) {
  spec next = layout.draw(capture)

  require layout.is_open(capture), layout.closes(capture) > 0

  claim identical(after_taking_all(next), after_taking_all(layout))
  claim fields_on_offer(next) == fields_on_offer(layout) - layout.closes(capture)
  claim every fence: Int {
    if can_decline_with(next, fence) {
      can_decline_with(layout, fence) and cost_of(layout, fence) == cost_of(next, fence)
    }
  } by {
    prove next.is_exit(fence, next.sides(fence).0)
    prove next.sides(fence).1 == next.outside() or next.is_exit(fence, next.sides(fence).1)
  }

  rest = after_taking_all(layout)
  if rest.is_open(capture) { a_settled_part_has_no_capture(rest, layout, capture) }
  same_rest(next, layout)
}

// If a move would still close nothing after a capture, it's better to make the capture first.
proof fn take_first(layout: Layout, capture: Int, move: Int) {
  require layout.is_open(capture), layout.closes(capture) > 0
  require layout.is_open(move), layout.closes(move) == 0, layout.draw(capture).closes(move) == 0
  claim gain_of_move(layout, move) <= gain_of_move(layout, capture)

  no_move_does_better(layout.draw(move), capture)
  no_move_does_better(layout.draw(capture), move)
  same_fences(layout.draw(move).draw(capture), layout.draw(capture).draw(move))
}

// Declining before the other fields are taken gives them all away, which is no better.
proof fn declining_early(layout: Layout, capture: Int, move: Int) {
  require layout.is_open(capture), layout.closes(capture) > 0
  require layout.is_open(move), layout.closes(move) == 0, layout.draw(capture).closes(move) > 0
  claim any fence: Int {
    can_decline_with(layout, fence)
      and gain_of_move(layout, move) <= gain_by_declining(layout, cost_of(layout, fence))
  }

  rest = after_taking_all(layout)
  a_capture_adds_no_plan(layout, capture)
  if rest.is_open(move) {
    a_settled_part_has_no_capture(rest, layout.draw(capture), move)
  }

  prove can_decline_with(layout, move)
  same_rest(layout.draw(move), layout)
  taking_is_possible(layout.draw(move))
  unfold layout.closes(move)
  prove gain_of_move(layout, move) <= -gain_by_taking(layout)

  b = if layout.leads_to(capture, layout.sides(move).0) {
    layout.sides(move).0
  } else {
    layout.sides(move).1
  }

  (a, c) = (across(layout, capture, b), across(layout, move, b))
  prove layout.open_count(a) == 1 and layout.open_count(b) == 2 and layout.is_exit(capture, b)
  a_part_has_fewer(rest, layout.draw(capture).draw(move))
  these_are_on_offer(layout, [a, b])
  if costs_at_least(layout, 4) {
    prove layout.is_exit(move, c)
    onward = exit_of(layout.draw(capture).draw(move), c)
    d = across(layout, onward, c)
    prove not rest.is_exit(onward, c)
    prove ends_closed(layout, d) by {
      a_part_has_fewer(rest, layout)
      prove if not ends_closed(layout, d) { can_decline_with(layout, onward) }
    }

    prove layout.draw(capture).draw(move).is_exit(onward, d)
    these_are_on_offer(layout, [a, b, c, d])
  }
}

proof fn these_are_on_offer(layout: Layout, fields: [Int]) {
  require fields.all_distinct(field => field)
  require every field in fields { layout.open_count(field) > 0 and ends_closed(layout, field) }
  claim fields.size <= fields_on_offer(layout)

  (rest, all) = (after_taking_all(layout), range_list(0, layout.outside()))
  a_part_has_fewer(rest, layout)
  on_offer = all.filter(field => layout.open_count(field) > 0 and rest.open_count(field) == 0)
  unfold rest.closed_count()
  unfold layout.closed_count()
  prove on_offer.size == fields_on_offer(layout)
  prove every field in fields { on_offer.has(field) } by {
    prove 0 <= field < layout.outside() and all[field] == field
  }

  pigeonhole(fields, field => field, on_offer)
}
