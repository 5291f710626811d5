// Builds a map out of corridors. Fields and fences are numbered in the order that they're added.
import fences { Fence, FieldMap, Game, Player, Scores }
import random { Rng }

pub type Sketch {
  field_count: Size = 0,
  fences: List<Fence> = [],
  drawn: List<Int> = [],
  scores: Scores = Scores { first: 0, second: 0 },
  turn: Player = :first,
}

pub fn Sketch.new() -> Sketch { Sketch {} }

// Starts from a game as it stands, so that more can be added beside it.
pub fn Sketch.beside(game: Game) -> Sketch {
  numbers = List.filled_by(game.map.fences.size, fence => fence)
  Sketch {
    field_count: game.map.field_count,
    fences: game.map.fences,
    drawn: numbers.filter(fence => not game.is_open(fence)),
    scores: game.scores,
    turn: game.turn,
  }
}

pub fn Sketch.add_field(edit self) -> Int {
  @field_count += 1
  @field_count - 1
}

// Adds a corridor of new fields between two that exist. An end that's none is the outside.
pub fn Sketch.add_corridor(edit self, from: Int?, to: Int?, length: Int) {
  var previous = from
  for _ in 0..length {
    field = @add_field()
    @add_fence(previous, field)
    previous = field
  }

  if to is some(field) {
    @add_fence(previous, field)
  } else if previous is some(field) {
    @add_fence(none, field)
  }
}

pub fn Sketch.add_chain(edit self, length: Int) { @add_corridor(none, none, length) }

pub fn Sketch.add_chains(edit self, length: Int, count: Int) {
  for _ in 0..count { @add_chain(length) }
}

pub fn Sketch.add_loop(edit self, length: Int) {
  field = @add_field()
  @add_corridor(field, field, length - 1)
}

pub fn Sketch.add_loops(edit self, length: Int, count: Int) {
  for _ in 0..count { @add_loop(length) }
}

// Adds corridors among some new junctions, from each of them in turn.
pub fn Sketch.add_tangle(edit self, edit rng: Rng, hub_count: Int, count: Int, lengths: [Int]) {
  hubs = List.filled_by(hub_count, _ => @add_field())
  outer_share = rng.float() * 0.8
  for at in 0..count {
    to = if rng.chance(outer_share) { none } else { rng.choice(hubs) }
    @add_corridor(hubs[at % hub_count], to, one_of(edit rng, lengths))
  }
}

pub fn one_of(edit rng: Rng, numbers: [Int]) -> Int { numbers[rng.below(numbers.size)] }

fn Sketch.add_fence(edit self, from: Int?, to: Int) {
  @fences.push(if from is some(field) { :between(field, to) } else { :outer(to) })
}

pub fn Sketch.fence_count(self) -> Int { @fences.size }

pub fn Sketch.shuffle_fences(edit self, edit rng: Rng) {
  require @drawn.is_empty()

  rng.shuffle(edit @fences)
}

pub fn Sketch.map(self) -> FieldMap { FieldMap.new(@field_count, @fences) }

pub fn Sketch.game(self) -> Game { Game.resume(@map(), @drawn, @scores, @turn) }
