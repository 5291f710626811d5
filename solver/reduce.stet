// Contracts a game's open fences into corridors.
import ../rules/game { Game }
import ./corridor { Corridor, End, first_junction, no_end, outside, pack }
import ./exits { Exits, across }

// The search goes one call deeper for each corridor, and a junction's label has to fit in an End.
// Far smaller positions are usually out of reach anyway.
pub const max_corridors = 4096

// The position has junctions, and more corridors than the search can go through.
pub data TooTangled { corridors: Int }

pub TooTangled is Shown {
  fn text(self) -> Text {
    "the position has {@corridors} corridors, and with junctions the limit is {max_corridors}"
  }
}

// The corridors are sorted, and drawing `openings[i]` is the best way to open `corridors[i]`.
// `corridor_of` has that index for each open fence.
pub data Reduced { corridors: List<Corridor>, openings: List<Int>, corridor_of: List<Int> }

// A corridor on the map. An end is a junction's field, or none for the outside.
type Path { length: Int, ends: (Int?, Int?), is_loop: Bool, opening: Int }

// No field may be left with just one open fence.
pub fn reduce(game: Game) -> Reduced fails TooTangled {
  var corridor_of = List.filled(game.map.fences.size, -1)
  paths = find_paths(game, edit corridor_of)
  if paths.size > max_corridors and paths.any(path => path.ends != (none, none)) {
    fail TooTangled { corridors: paths.size }
  }

  var labels = Map<Int, End>(), moves = List<(Corridor, Int)>()
  for path in paths {
    a = if path.is_loop { no_end } else { label_of(edit labels, path.ends.0) }
    b = if path.is_loop { no_end } else { label_of(edit labels, path.ends.1) }
    moves.push((pack(path.length, a, b), path.opening))
  }

  moves.sort()
  var places = List.filled(paths.size, 0)
  for place, move in moves { places[corridor_of[move.1]] = place }
  for fence in game.open_fences() { corridor_of[fence] = places[corridor_of[fence]] }
  Reduced { corridors: moves.map(move => move.0), openings: moves.map(move => move.1), corridor_of }
}

fn label_of(edit labels: Map<Int, End>, end: Int?) -> End {
  junction = end else return outside
  unused = first_junction + labels.size
  labels.get_or_insert(junction, unused)
}

fn find_paths(game: Game, edit path_of: [Int]) -> List<Path> {
  exits = Exits.new(game)
  var paths = List<Path>()
  for start in game.open_fences() {
    if path_of[start] >= 0 { continue }

    (first, second) = game.map.fences[start].fields()
    var fences: List<Int> = [start]
    a = follow(game, exits, first, edit fences)
    is_loop = a is some(field) and game.open_count(field) == 2
    fences.reverse()
    b = if is_loop { none } else { follow(game, exits, second, edit fences) }
    for fence in fences { path_of[fence] = paths.size }
    paths.push(Path {
      length: if is_loop { fences.size } else { fences.size - 1 },
      ends: if is_loop { (none, none) } else { (a, b) },
      is_loop,
      opening: fences[fences.size / 2],
    })
  }

  paths
}

// Walks on from the last of the fences into a field, adding each fence that it crosses. Returns
// where it stops: the outside, a junction, or the last field of a loop.
fn follow(game: Game, exits: Exits, into: Int?, edit fences: List<Int>) -> Int? {
  var at = into
  while at is some(field) and game.open_count(field) == 2 {
    exit = exits.other(field, fences[fences.size - 1])
    if exit == fences[0] { break }

    fences.push(exit)
    at = across(game, exit, field)
  }

  at
}
