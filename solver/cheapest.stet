// Finds the fences that give the least away, when there's nothing to take. It walks each corridor
// once, since trying each fence would walk a long corridor once for every fence in it.
import ../rules/layout { Layout }
import ../theory/taking { is_settled }
import ./reduce { Path, find_paths }
import ./sheet { Sheet }

pub data Cheapest {
  // The fences that give away the fewest fields, in increasing order. If some of those keep
  // control, it leaves out the rest.
  fences: List<Int>,
  // If they give up control then so does every other fence. They give away at least three fields,
  // and any more than that can always be declined.
  gives_up_control: Bool,
}

pub spec fn gives_nothing(layout: Layout, fence: Int) -> Bool {
  opaque

  layout.is_open(fence) and is_settled(layout.draw(fence))
}

pub spec fn can_give_nothing(layout: Layout) -> Bool {
  opaque

  any fence: Int { gives_nothing(layout, fence) }
}

pub fn find_cheapest(sheet: Sheet) -> Cheapest {
  spec layout = sheet.layout()

  proved require is_settled(layout)
  claim every fence in result.fences { layout.is_open(fence) }
  claim if can_give_nothing(layout) {
    not result.gives_up_control and every fence in result.fences { gives_nothing(layout, fence) }
  }

  safe = sheet.fences.filter(fence => is_safe(sheet, fence))
  if not safe.is_empty() { return Cheapest { fences: safe, gives_up_control: false } }

  prove every fence: Int { not gives_nothing(layout, fence) } by {
    prove if layout.is_open(fence) { sheet.fences.has(fence) and not is_safe(sheet, fence) }
  }

  prove not can_give_nothing(layout)
  (paths, trail) = find_paths(sheet)
  var fewest = Int.max_value(), keeping = List<Int>(), giving_up = List<Int>()
  for path in paths {
    if has_stem(sheet, path) { continue }

    fences = trail[path.range.0..path.range.1]
    is_loop = path.ends is none
    fields = if is_loop { fences.size } else { fences.size - 1 }
    if fields > fewest { continue }
    if fields < fewest {
      fewest = fields
      keeping.clear()
      giving_up.clear()
    }

    for at, fence in fences {
      if gives_up_control(is_loop, fields, at) {
        giving_up.push(fence)
      } else {
        keeping.push(fence)
      }
    }
  }

  if keeping.is_empty() {
    return Cheapest { fences: giving_up.sorted(), gives_up_control: true }
  }

  Cheapest { fences: keeping.sorted(), gives_up_control: false }
}

pub fn is_safe(sheet: Sheet, fence: Int) -> Bool {
  proved require is_settled(sheet.layout()) and sheet.fences.has(fence)
  claim result == gives_nothing(sheet.layout(), fence)

  (first, second) = sheet.sides[fence]
  proof {
    layout = sheet.layout()
    if layout.is_open(fence) {
      prove layout.draw(fence).open_count(first) == layout.open_count(first) - 1
      prove second == sheet.outside
        or layout.draw(fence).open_count(second) == layout.open_count(second) - 1
    }
  }

  sheet.is_open[fence] and sheet.open_count(first) > 2 and sheet.open_count(second) > 2
}

// Returns whether a corridor comes back to a junction that has just one other way out, its stem.
// Opening it gives away the junction and the stem too, which can be declined, so opening the stem
// is always better. Any other corridor gives away only its own fields.
fn has_stem(sheet: Sheet, path: Path) -> Bool {
  path.ends is some((a, b)) and a == b and sheet.open_count(a) == 3
}

// Returns whether the opponent could decline once a corridor's fence number `at` is drawn.
fn gives_up_control(is_loop: Bool, fields: Int, at: Int) -> Bool {
  if is_loop { fields >= 4 } else { fields >= 3 or (fields == 2 and at != 1) }
}
