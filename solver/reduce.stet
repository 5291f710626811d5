// Contracts a game's open fences into corridors.
import ../rules/layout { Layout }
import ../theory/corridors {
  is_corridor, leads_from, one_more_step, the_middle_is_best, walks_join,
}
import ../theory/minimax { a_best_move, gain, gain_of_move }
import ../theory/taking { is_settled }
import ./corridor { Corridor, End, first_junction, no_end, outside, pack }
import ./sheet { Sheet }

// The search's memory can grow with the square of the corridors, and a junction's label has to fit
// in an End. Far smaller positions are usually out of reach anyway.
pub const max_corridors = 4096

// The position has junctions, and more corridors than the search can go through.
pub data TooTangled { corridors: Int }

pub TooTangled is Shown {
  fn text(self) -> Text {
    "the position has {@corridors} corridors, and with junctions the limit is {max_corridors}"
  }
}

// The corridors are sorted, and drawing `openings[i]` is the best way to open `corridors[i]`.
pub type Reduced {
  pub readonly corridors: List<Corridor>,
  pub readonly openings: List<Int>,
  // Each corridor's fences are a range of `trail`.
  ranges: List<(Int, Int)>,
  trail: List<Int>,
}

pub fn Reduced.fences_of(self, index: Int) -> [Int] { @trail[@ranges[index].0..@ranges[index].1] }

// A corridor on the map. An end is a junction's field or the outside, and a loop has none.
pub data Path { range: (Int, Int), ends: (Int, Int)? }

spec fn are_open(sheet: Sheet, fences: [Int]) -> Bool {
  every fence in fences { sheet.layout().is_open(fence) }
}

spec fn achieves_gain(layout: Layout, fence: Int) -> Bool {
  opaque

  layout.is_open(fence) and gain_of_move(layout, fence) == gain(layout)
}

spec fn middle_of(path: Path, trail: [Int]) -> Int {
  require 0 <= path.range.0 < path.range.1 <= trail.size

  trail[(path.range.0 + path.range.1) / 2]
}

// No field may be left with just one open fence.
pub fn reduce(sheet: Sheet) -> Reduced fails TooTangled {
  spec layout = sheet.layout()

  claim if fails { sheet.fences.size > max_corridors }
  claim if succeeds { are_open(sheet, result.openings) }

  // Trying one fence of each corridor finds the plain search's gain.
  claim if succeeds and is_settled(layout) and not layout.is_over() {
    any fence in result.openings { achieves_gain(layout, fence) }
  }

  (paths, trail) = find_paths(sheet)
  if paths.size > max_corridors
      and paths.any(path => path.ends is some((a, b)) and min(a, b) != sheet.outside) {
    fail TooTangled { corridors: paths.size }
  }

  // Junctions are labeled in the order that they're met.
  var labels = List.filled(sheet.outside + 1, u16(outside)), next_label: End = first_junction
  var moves = List<(Corridor, Int, Int)>()
  moves.reserve(paths.size)
  for index, path in paths {
    invariant moves.size == index
    invariant every at, move in moves { move.1 == middle_of(paths[at], trail) }

    (start, end) = path.range
    var corridor = pack(end - start, no_end, no_end)
    if path.ends is some((a, b)) {
      for field in [a, b] {
        if field != sheet.outside and labels[field] == outside {
          labels[field] = u16(next_label)
          next_label += 1
        }
      }

      corridor = pack(end - start - 1, labels[a], labels[b])
    }

    moves.push((corridor, trail[(start + end) / 2], index))
  }

  moves.sort()
  Reduced {
    corridors: moves.map(move => move.0),
    openings: moves.map(move => move.1),
    ranges: moves.map(move => paths[move.2].range),
    trail,
  }
}

// Returns each corridor once, and the trail of fences that their ranges refer to.
pub fn find_paths(sheet: Sheet) -> (List<Path>, List<Int>) {
  spec layout = sheet.layout()

  claim are_open(sheet, result.1) and result.0.size <= sheet.fences.size
  claim every path in result.0 { 0 <= path.range.0 < path.range.1 <= result.1.size }
  claim if is_settled(layout) and not layout.is_over() {
    any path in result.0 { achieves_gain(layout, middle_of(path, result.1)) }
  }

  var is_left = copy sheet.is_open, paths = List<Path>(), trail = List<Int>()
  paths.reserve(16)
  trail.reserve(sheet.fences.size)
  for at, fence in sheet.fences {
    invariant every path in paths { 0 <= path.range.0 < path.range.1 <= trail.size }
    invariant every other in sheet.fences[..at] { not is_left[other] }
    invariant if is_settled(layout) and a_best_move(layout) is some(best) and not is_left[best] {
      any path in paths { achieves_gain(layout, middle_of(path, trail)) }
    }

    if not is_left[fence] { continue }

    spec was_left = is_left
    path = trace_path(sheet, fence, edit trail)
    for done, crossed in trail[path.range.0..] {
      invariant every other, is_still_left in is_left {
        is_still_left == (was_left[other] and not trail[path.range.0..][..done].has(other))
      }

      is_left[crossed] = false
    }

    paths.push(path)
  }

  (paths, trail)
}

// Adds the corridor that a fence is in to the trail, from one end to the other.
inline fn trace_path(sheet: Sheet, fence: Int, edit trail: List<Int>) -> Path {
  spec layout = sheet.layout()

  proved require layout.is_open(fence) and are_open(sheet, trail)
  claim are_open(sheet, trail) and (old trail).is_prefix_of(trail)
  claim result.range == ((old trail).size, trail.size) and trail[result.range.0..].has(fence)
  claim if is_settled(layout) {
    every other in trail[result.range.0..] {
      gain_of_move(layout, other) <= gain_of_move(layout, middle_of(result, trail))
    }
  }

  start = trail.size
  trail.push(fence)
  (first, second) = sheet.sides[fence]
  a = follow(sheet, fence, first, edit trail)
  spec one_way = trail[start..]
  trail[start..].reverse()
  spec turning = trail.size - 1
  ends = if sheet.open_count(a) == 2 {
    none
  } else {
    some((a, follow(sheet, fence, second, edit trail)))
  }

  proof {
    fences = trail[start..]
    prove fences == one_way.reversed() + trail[turning..][1..]
    walks_join(layout, one_way, trail[turning..])
    prove fences[turning - start] == fence
    prove is_corridor(layout, fences)
    if is_settled(layout) {
      prove every at, other in fences {
        gain_of_move(layout, other) <= gain_of_move(layout, fences[fences.size / 2])
      } by {
        the_middle_is_best(layout, fences, at)
      }
    }
  }

  Path { range: (start, trail.size), ends }
}

// Walks from a fence into a field, adding each other fence that it crosses. Returns where it stops:
// the outside, a junction, or the last field of a loop.
inline fn follow(sheet: Sheet, from: Int, into: Int, edit trail: List<Int>) -> Int {
  spec layout = sheet.layout()
  spec start = (old trail).size - 1

  proved require layout.leads_to(from, into) and are_open(sheet, trail) and trail.last() == from
  claim are_open(sheet, trail) and (old trail).is_prefix_of(trail)
  claim leads_from(layout, into, trail[start..], result)
  claim if layout.open_count(result) == 2 {
    trail.size > start + 1 and layout.is_exit(from, result)
  }

  var fence = from, field = into
  while sheet.open_count(field) == 2 {
    invariant are_open(sheet, trail) and (old trail).is_prefix_of(trail) and trail.last() == fence
    invariant leads_from(layout, into, trail[start..], field)

    spec (walked, entered) = (trail[start..], field)
    fence = sheet.other_exit(field, fence)
    if fence == from { break }

    trail.push(fence)
    field = sheet.across(fence, field)
    proof {
      one_more_step(layout, into, walked, entered, fence)
      prove trail[start..] == walked + [fence]
    }
  }

  field
}
