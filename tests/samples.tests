// Maps and positions for the tests to share.
import random { Rng }
import ../rules/field_map { Fence, FieldMap }
import ../rules/game { Game }

// Builds a map out of corridors.
pub type Sketch { field_count: Size = 0, fences: List<Fence> = [] }

pub fn Sketch.new() -> Sketch { Sketch {} }

pub fn Sketch.add_field(edit self) -> Int {
  @field_count += 1
  @field_count - 1
}

// Adds a corridor of new fields between two that exist. An end that's none is the outside.
pub fn Sketch.add_corridor(edit self, from: Int?, to: Int?, length: Int) {
  var previous = from
  for _ in 0..length {
    field = @add_field()
    @add_fence(previous, field)
    previous = field
  }

  if to is some(field) {
    @add_fence(previous, field)
  } else if previous is some(field) {
    @add_fence(none, field)
  }
}

pub fn Sketch.add_chain(edit self, length: Int) { @add_corridor(none, none, length) }

pub fn Sketch.add_loop(edit self, length: Int) {
  field = @add_field()
  @add_corridor(field, field, length - 1)
}

// Adds corridors among some new junctions, from each of them in turn.
pub fn Sketch.add_tangle(edit self, edit rng: Rng, hub_count: Int, count: Int, lengths: [Int]) {
  hubs = List.filled_by(hub_count, _ => @add_field())
  outer_share = rng.float() * 0.8
  for at in 0..count {
    to = if rng.chance(outer_share) { none } else { rng.choice(hubs) }
    @add_corridor(hubs[at % hub_count], to, one_of(edit rng, lengths))
  }
}

pub fn one_of(edit rng: Rng, numbers: [Int]) -> Int { numbers[rng.below(numbers.size)] }

fn Sketch.add_fence(edit self, from: Int?, to: Int) {
  @fences.push(if from is some(field) { :between(field, to) } else { :outer(to) })
}

pub fn Sketch.fence_count(self) -> Int { @fences.size }

pub fn Sketch.game(self) -> Game { Game.new(FieldMap.new(@field_count, @fences)) }

// Returns a map of corridors between a few fields and the outside, with its fences in any order.
// It may have loops, dead ends, and several fences between the same two fields.
pub fn random_map(edit rng: Rng, fence_count: Int) -> FieldMap {
  var sketch = Sketch.new()
  hub_count = rng.between(1, 5)
  longest = rng.between(0, 4)
  for _ in 0..hub_count { _ = sketch.add_field() }
  for hub in 0..hub_count { sketch.add_fence(random_end(edit rng, hub_count), hub) }
  while sketch.fences.size < fence_count {
    length = min(rng.between(0, longest), fence_count - sketch.fences.size - 1)
    sketch.add_corridor(random_end(edit rng, hub_count), random_end(edit rng, hub_count), length)
  }

  rng.shuffle(edit sketch.fences)
  FieldMap.new(sketch.field_count, sketch.fences)
}

// Returns a game of this many corridors, most of them between junctions. Some games have only short
// ones, and some have many long ones.
pub fn random_tangle(edit rng: Rng, corridor_count: Int) -> Game {
  var sketch = Sketch.new()
  hub_count = rng.between(1, corridor_count / 2)
  (longest, outer_share) = (rng.between(0, 7), rng.float() * 0.7)
  for _ in 0..hub_count { _ = sketch.add_field() }
  for at in 0..corridor_count {
    length = rng.between(0, longest)
    if at >= hub_count and rng.chance(0.15) {
      if rng.chance(0.3) { sketch.add_loop(length + 2) } else { sketch.add_chain(3 * length) }
    } else {
      to = if rng.chance(outer_share) { none } else { some(rng.below(hub_count)) }
      sketch.add_corridor(at % hub_count, to, length)
    }
  }

  sketch.game()
}

fn random_end(edit rng: Rng, hub_count: Int) -> Int? {
  if rng.chance(0.25) { none } else { some(rng.below(hub_count)) }
}

// Calls visit with each position that the map has.
pub fn each_position(map: FieldMap, visit: fn(Game)) {
  fences = List.filled_by(map.fences.size, fence => fence)
  for drawn in 0..1 << fences.size {
    visit(Game.replay(map, fences.filter(fence => (drawn >> fence) & 1 == 1)))
  }
}
