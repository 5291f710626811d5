// Contracts a game's open fences into corridors.
import ./corridor { Corridor, End, first_junction, no_end, outside, pack }
import ./sheet { Sheet }

// The search goes one call deeper for each corridor, and a junction's label has to fit in an End.
// Far smaller positions are usually out of reach anyway.
pub const max_corridors = 4096

// The position has junctions, and more corridors than the search can go through.
pub data TooTangled { corridors: Int }

pub TooTangled is Shown {
  fn text(self) -> Text {
    "the position has {@corridors} corridors, and with junctions the limit is {max_corridors}"
  }
}

// The corridors are sorted, and drawing `openings[i]` is the best way to open `corridors[i]`.
pub type Reduced {
  pub readonly corridors: List<Corridor>,
  pub readonly openings: List<Int>,
  // Each corridor's fences are a range of `trail`.
  ranges: List<(Int, Int)>,
  trail: List<Int>,
}

pub fn Reduced.fences_of(self, index: Int) -> [Int] { @trail[@ranges[index].0..@ranges[index].1] }

// A corridor on the map. An end is a junction's field or the outside, and a loop has none.
type Path { range: (Int, Int), ends: (Int, Int)? }

spec fn are_open(sheet: Sheet, fences: [Int]) -> Bool {
  every fence in fences { sheet.layout().is_open(fence) }
}

// No field may be left with just one open fence.
pub fn reduce(sheet: Sheet) -> Reduced fails TooTangled {
  claim if succeeds { are_open(sheet, result.openings) }

  (paths, trail) = find_paths(sheet)
  if paths.size > max_corridors
      and paths.any(path => path.ends is some((a, b)) and min(a, b) != sheet.outside) {
    fail TooTangled { corridors: paths.size }
  }

  // Junctions are labeled in the order that they're met.
  var labels = List.filled(sheet.outside + 1, u16(outside)), next_label: End = first_junction
  var moves = List<(Corridor, Int, Int)>()
  moves.reserve(paths.size)
  for index, path in paths {
    invariant every move in moves { sheet.layout().is_open(move.1) }

    (start, end) = path.range
    var corridor = pack(end - start, no_end, no_end)
    if path.ends is some((a, b)) {
      for field in [a, b] {
        if field != sheet.outside and labels[field] == outside {
          labels[field] = u16(next_label)
          next_label += 1
        }
      }

      corridor = pack(end - start - 1, labels[a], labels[b])
    }

    moves.push((corridor, trail[(start + end) / 2], index))
  }

  moves.sort()
  Reduced {
    corridors: moves.map(move => move.0),
    openings: moves.map(move => move.1),
    ranges: moves.map(move => paths[move.2].range),
    trail,
  }
}

fn find_paths(sheet: Sheet) -> (List<Path>, List<Int>) {
  claim are_open(sheet, result.1)

  var is_left = copy sheet.is_open, paths = List<Path>(), trail = List<Int>()
  paths.reserve(16)
  trail.reserve(sheet.fences.size)
  for fence in sheet.fences {
    invariant are_open(sheet, trail) and is_left.size == sheet.is_open.size
    invariant every other, is_open in sheet.is_open { is_open or not is_left[other] }

    if not is_left[fence] { continue }

    start = trail.size
    trail.push(fence)
    (first, second) = sheet.sides[fence]
    a = follow(sheet, fence, first, edit trail)
    trail[start..].reverse()
    ends = if sheet.open_count(a) == 2 {
      none
    } else {
      some((a, follow(sheet, fence, second, edit trail)))
    }

    for crossed in trail[start..] { is_left[crossed] = false }
    paths.push(Path { range: (start, trail.size), ends })
  }

  (paths, trail)
}

// Walks from a fence into a field, adding each other fence that it crosses. Returns where it stops:
// the outside, a junction, or the last field of a loop.
inline fn follow(sheet: Sheet, from: Int, into: Int, edit trail: List<Int>) -> Int {
  proved require sheet.layout().leads_to(from, into) and are_open(sheet, trail)
  claim are_open(sheet, trail)

  var fence = from, field = into
  while sheet.open_count(field) == 2 {
    invariant sheet.layout().leads_to(fence, field) and are_open(sheet, trail)

    fence = sheet.other_exit(field, fence)
    if fence == from { break }

    trail.push(fence)
    field = sheet.across(fence, field)
  }

  field
}
