// The reference solver, to compare whole answers with where the oracle would take too long. It uses
// the package's own general search, with its merging and its formula, but hands nothing to the
// quick one. So it can't show a fault in the general search. The rest is its own code, which draws
// each fence on a real Game.
import ../rules/game { Game }
import ../solver/budget { Budget, GaveUp }
import ../solver/corridor { Corridor, End, first_junction, no_end, outside, pack }
import ../solver/search { Helper, Search }
import ../solver/solver { Advice, Sacrifice, Solver }

pub type Reference { search: Search }

pub fn Reference.new() -> Reference { Reference { search: Search.new(1 << 30) } }

type NoHelp {}

NoHelp is Helper {
  fn take_over(
    edit self,
    edit _budget: Budget,
    _corridors: [Corridor],
    _fields: Int,
    _target: Int,
  ) -> Int? fails GaveUp {
    none
  }
}

pub fn Reference.gain(edit self, corridors: [Corridor], fields: Int) -> Int {
  var budget = Budget.new(), helper = NoHelp {}
  @search.gain(edit budget, corridors, fields, edit helper)
}

pub fn Reference.best_opening(edit self, corridors: [Corridor], fields: Int, gain: Int) -> Int {
  var budget = Budget.new(), helper = NoHelp {}
  @search.best_opening(edit budget, corridors, fields, gain, edit helper)
}

// Checks that a solver gives the same advice as this one, and returns it.
pub fn Reference.check(edit self, edit solver: Solver, game: Game) -> ignorable Advice {
  advice = solver.solve(game)
  expect advice == @advise(game)
  advice
}

fn Reference.advise(edit self, game: Game) -> Advice {
  var rest = copy game
  var taken = take_all(edit rest)
  reduced = reduce(rest)
  fields_left = game.map.field_count - rest.scores.first - rest.scores.second
  later = @gain(reduced.corridors, fields_left)

  lead = game.scores.of(game.turn) - game.scores.of(game.turn.opponent())
  greedy_margin = lead + taken.fields.size + later
  if decline(game) is some(run) {
    left = taken.fields.size - run.fields.size
    margin = lead + run.fields.size - left - later
    if margin > greedy_margin {
      fields = on_offer_after(game, run.moves)
      fence = run.moves[run.moves.size - 1]
      sacrifice = Sacrifice { fence, fields, advantage: margin - greedy_margin }
      return Advice { moves: run.moves, margin, gives_away: fields, sacrifice }
    }
  }

  if not rest.is_over() {
    opening = @best_opening(reduced.corridors, fields_left, later)
    taken.moves.push(reduced.openings[opening])
  }

  gives_away = on_offer_after(game, taken.moves)
  Advice { moves: taken.moves, margin: greedy_margin, gives_away, sacrifice: none }
}

fn on_offer_after(game: Game, moves: [Int]) -> List<Int> {
  var after = copy game
  for fence in moves { draw_open(edit after, fence) }
  take_all(edit after).fields.sorted()
}

// Fences in the order that they're drawn, and the fields that they close.
pub data Run { moves: List<Int>, fields: List<Int> }

// Closes fields for as long as it can, without drawing any of the spared fences.
pub fn take_all(edit game: Game, spared: [Int] = []) -> Run {
  var exits = Exits.new(game), run = Run { moves: [], fields: [] }
  for start in 0..game.map.field_count {
    var next: Int? = start
    while next is some(field) and game.open_count(field) == 1 {
      fence = exits.only(field)
      if spared.has(fence) { break }

      run.moves.push(fence)
      run.fields.append(draw_open(edit game, fence))
      exits.toggle(game, fence)
      next = across(game, fence, field)
    }
  }

  run
}

// Returns the turn that takes all but two fields, or else all but four, and ends with a fence that
// closes nothing. There's none if every fence around those fields would close one.
pub fn decline(game: Game) -> Run? {
  var rest = game
  taken = take_all(edit rest).moves
  quiet = taken.filter(fence => closes_nothing(game, fence))

  // The last fence cuts off a pair of fields on each side of it that would otherwise be taken.
  last = try quiet.min_by(fence => closed_sides(rest, fence).size)
  var spared: List<Int> = [last]
  for field in closed_sides(rest, last) {
    within_pair =
      taken.first_where(fence => fence != last and game.map.fences[fence].borders(field))
    spared.push(within_pair else panic("a quiet fence isn't the last of its field"))
  }

  var declined = game
  var run = take_all(edit declined, spared)
  run.moves.push(last)
  run
}

// Draws a fence that the solver found to be open.
fn draw_open(edit game: Game, fence: Int) -> ignorable List<Int> {
  game.draw(fence) catch error { panic("the solver chose a bad move: {error}") }
}

fn closes_nothing(game: Game, fence: Int) -> Bool {
  sides(game, fence).all(field => game.open_count(field) > 1)
}

fn closed_sides(game: Game, fence: Int) -> List<Int> {
  sides(game, fence).filter(field => game.is_closed(field))
}

fn sides(game: Game, fence: Int) -> List<Int> {
  (first, second) = game.map.fences[fence].fields()
  if second is some(field) { [first, field] } else { [first] }
}

// The corridors are sorted, and drawing `openings[i]` is the best way to open `corridors[i]`.
pub data Reduced { corridors: List<Corridor>, openings: List<Int> }

// A corridor on the map. An end is a junction's field, or none for the outside.
type Path { length: Int, ends: (Int?, Int?), is_loop: Bool, opening: Int }

// No field may be left with just one open fence.
pub fn reduce(game: Game) -> Reduced {
  paths = find_paths(game)
  var labels = Map<Int, End>(), moves = List<(Corridor, Int)>()
  for path in paths {
    a = if path.is_loop { no_end } else { label_of(edit labels, path.ends.0) }
    b = if path.is_loop { no_end } else { label_of(edit labels, path.ends.1) }
    moves.push((pack(path.length, a, b), path.opening))
  }

  moves.sort()
  Reduced { corridors: moves.map(move => move.0), openings: moves.map(move => move.1) }
}

fn label_of(edit labels: Map<Int, End>, end: Int?) -> End {
  junction = end else return outside
  unused = first_junction + labels.size
  labels.get_or_insert(junction, unused)
}

fn find_paths(game: Game) -> List<Path> {
  exits = Exits.new(game)
  var is_seen = List.filled(game.map.fences.size, false), paths = List<Path>()
  for start in game.open_fences() {
    if is_seen[start] { continue }

    (first, second) = game.map.fences[start].fields()
    var fences: List<Int> = [start]
    a = follow(game, exits, first, edit fences)
    is_loop = a is some(field) and game.open_count(field) == 2
    fences.reverse()
    b = if is_loop { none } else { follow(game, exits, second, edit fences) }
    for fence in fences { is_seen[fence] = true }
    paths.push(Path {
      length: if is_loop { fences.size } else { fences.size - 1 },
      ends: if is_loop { (none, none) } else { (a, b) },
      is_loop,
      opening: fences[fences.size / 2],
    })
  }

  paths
}

// Walks on from the last of the fences into a field, adding each fence that it crosses. Returns
// where it stops: the outside, a junction, or the last field of a loop.
fn follow(game: Game, exits: Exits, into: Int?, edit fences: List<Int>) -> Int? {
  var at = into
  while at is some(field) and game.open_count(field) == 2 {
    exit = exits.other(field, fences[fences.size - 1])
    if exit == fences[0] { break }

    fences.push(exit)
    at = across(game, exit, field)
  }

  at
}

// Each field has the XOR of its open fences' numbers.
type Exits { combined: List<Int> }

fn Exits.new(game: Game) -> Exits {
  var exits = Exits { combined: List.filled(game.map.field_count, 0) }
  for fence in game.open_fences() { exits.toggle(game, fence) }
  exits
}

// Adds a fence, or removes one that has been drawn.
fn Exits.toggle(edit self, game: Game, fence: Int) {
  (first, second) = game.map.fences[fence].fields()
  @combined[first] ^= fence
  if second is some(field) { @combined[field] ^= fence }
}

// Returns the open fence of a field that has just one.
fn Exits.only(self, field: Int) -> Int { @combined[field] }

// Returns the other open fence of a field that has just two.
fn Exits.other(self, field: Int, entrance: Int) -> Int { @combined[field] ^ entrance }

// Returns the field across a fence from this one, or none if that's the outside.
fn across(game: Game, fence: Int, field: Int) -> Int? {
  (first, second) = game.map.fences[fence].fields()
  if first == field { second } else { some(first) }
}
