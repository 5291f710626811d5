// Why a sheet's counts and XORs stay right as fences are drawn and rubbed out.
part of sheet

spec fn are_tallied(fields: [Field], layout: Layout) -> Bool {
  fields.size == layout.outside() + 1 and every side, field in fields {
    field.open_count == ways(layout, side, layout.open.size) + 3 * Int(side == layout.outside())
      and field.exits == exits(layout, side, layout.open.size)
  }
}

// Counts the fences below `end` that lead to a field or to the outside.
spec fn ways(layout: Layout, side: Int, end: Int) -> Int {
  claim result >= 0
  claim if 0 <= side < layout.outside() and end >= 0 {
    result == range_list(0, end).count(fence => layout.is_exit(fence, side))
  }

  if end <= 0 {
    0
  } else {
    ways(layout, side, end - 1) + Int(layout.leads_to(end - 1, side))
  }
}

// The XOR of the same fences.
spec fn exits(layout: Layout, side: Int, end: Int) -> Int {
  claim 0 <= result < 1 << 62

  if end <= 0 { return 0 }
  earlier = exits(layout, side, end - 1)
  if layout.leads_to(end - 1, side) { earlier ^ (end - 1) } else { earlier }
}

proof fn tally_after_drawing(layout: Layout, fence: Int, side: Int, end: Int) {
  spec is_counted = layout.leads_to(fence, side) and fence < end

  claim ways(layout.draw(fence), side, end) == ways(layout, side, end) - Int(is_counted)
  claim exits(layout.draw(fence), side, end)
    == if is_counted { exits(layout, side, end) ^ fence } else { exits(layout, side, end) }

  if end > 0 {
    tally_after_drawing(layout, fence, side, end - 1)
    if is_counted and end <= layout.open.size {
      xor_laws(exits(layout, side, end - 1), fence, end - 1)
    }
  }
}

proof fn tallies_change(with_it: [Field], without: [Field], layout: Layout, fence: Int) {
  require layout.is_open(fence), with_it.size == without.size
  require every side, field in with_it {
    if layout.leads_to(fence, side) {
      without[side].open_count == field.open_count - 1
        and without[side].exits == field.exits ^ fence
    } else {
      without[side] == field
    }
  }

  claim are_tallied(with_it, layout) == are_tallied(without, layout.draw(fence))

  prove every side, field in with_it {
    (field.open_count - ways(layout, side, layout.open.size)
        == without[side].open_count - ways(layout.draw(fence), side, layout.open.size))
      and (field.exits == exits(layout, side, layout.open.size))
        == (without[side].exits == exits(layout.draw(fence), side, layout.open.size))
  } by {
    tally_after_drawing(layout, fence, side, layout.open.size)
    xor_laws(field.exits, fence, 0)
    xor_laws(exits(layout, side, layout.open.size), fence, 0)
  }
}

proof fn one_exit(layout: Layout, side: Int, end: Int) {
  claim if ways(layout, side, end) == 0 { exits(layout, side, end) == 0 }
  claim if ways(layout, side, end) == 1 { layout.leads_to(exits(layout, side, end), side) }

  if end > 0 { one_exit(layout, side, end - 1) }
}

proof fn xor_laws(a: Int, b: Int, c: Int) {
  require Int.min_value() <= a <= Int.max_value(), 0 <= b < 1 << 62, 0 <= c < 1 << 62
  claim (a ^ b) ^ c == (a ^ c) ^ b and (a ^ b) ^ b == a by bits
}
