// Builds a map out of corridors. Fields and fences are numbered in the order that they're added.
import fences { Fence, FieldMap, Game }
import random { Rng }

pub type Sketch { field_count: Size = 0, fences: List<Fence> = [] }

pub fn Sketch.new() -> Sketch { Sketch {} }

pub fn Sketch.add_field(edit self) -> Int {
  @field_count += 1
  @field_count - 1
}

// Adds a corridor of new fields between two that exist. An end that's none is the outside.
pub fn Sketch.add_corridor(edit self, from: Int?, to: Int?, length: Int) {
  var previous = from
  for _ in 0..length {
    field = @add_field()
    @add_fence(previous, field)
    previous = field
  }

  if to is some(field) {
    @add_fence(previous, field)
  } else if previous is some(field) {
    @add_fence(none, field)
  }
}

pub fn Sketch.add_chain(edit self, length: Int) { @add_corridor(none, none, length) }

pub fn Sketch.add_loop(edit self, length: Int) {
  field = @add_field()
  @add_corridor(field, field, length - 1)
}

// Adds corridors among some new junctions, from each of them in turn.
pub fn Sketch.add_tangle(edit self, edit rng: Rng, hub_count: Int, count: Int, lengths: [Int]) {
  hubs = List.filled_by(hub_count, _ => @add_field())
  outer_share = rng.float() * 0.8
  for at in 0..count {
    to = if rng.chance(outer_share) { none } else { rng.choice(hubs) }
    @add_corridor(hubs[at % hub_count], to, one_of(edit rng, lengths))
  }
}

pub fn one_of(edit rng: Rng, numbers: [Int]) -> Int { numbers[rng.below(numbers.size)] }

fn Sketch.add_fence(edit self, from: Int?, to: Int) {
  @fences.push(if from is some(field) { :between(field, to) } else { :outer(to) })
}

pub fn Sketch.fence_count(self) -> Int { @fences.size }

pub fn Sketch.shuffle_fences(edit self, edit rng: Rng) { rng.shuffle(edit @fences) }

pub fn Sketch.map(self) -> FieldMap { FieldMap.new(@field_count, @fences) }

pub fn Sketch.game(self) -> Game { Game.new(@map()) }

// Returns the game with some separate chains added, after its own fields and fences.
pub fn with_chains(game: Game, length: Int, count: Int = 1) -> Game {
  var added = List<Fence>()
  for chain in 0..count {
    first = game.map.field_count + chain * length
    added.push(:outer(first))
    for field in first + 1..first + length { added.push(:between(field - 1, field)) }
    added.push(:outer(first + length - 1))
  }

  extended(game, count * length, added)
}

// The same for loops.
pub fn with_loops(game: Game, length: Int, count: Int = 1) -> Game {
  var added = List<Fence>()
  for ring in 0..count {
    first = game.map.field_count + ring * length
    for step in 0..length {
      added.push(:between(first + step, first + (step + 1) % length))
    }
  }

  extended(game, count * length, added)
}

// Returns the game with a separate junction added, which has corridors of these lengths to the
// outside.
pub fn with_star(game: Game, lengths: [Int]) -> Game {
  hub = game.map.field_count
  var added = List<Fence>(), next = hub + 1
  for length in lengths {
    var previous = hub
    for field in next..next + length {
      added.push(:between(previous, field))
      previous = field
    }

    added.push(:outer(previous))
    next += length
  }

  extended(game, next - hub, added)
}

fn extended(game: Game, field_count: Int, added: [Fence]) -> Game {
  map = FieldMap.new(game.map.field_count + field_count, game.map.fences + added)
  numbers = List.filled_by(game.map.fences.size, fence => fence)
  Game.resume(map, numbers.filter(fence => not game.is_open(fence)), game.scores, game.turn)
}
