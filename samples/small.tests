// Random maps and games that are small enough for a slow model to check.
import random { Rng }
import ../rules/field_map { FieldMap }
import ../rules/game { Game }
import ./sketch { Sketch }

// Returns a map of corridors between a few fields and the outside, with its fences in any order.
// It may have loops, dead ends, and several fences between the same two fields.
pub fn random_map(edit rng: Rng, fence_count: Int) -> FieldMap {
  var sketch = Sketch.new()
  hub_count = rng.between(1, 5)
  longest = rng.between(0, 4)
  for _ in 0..hub_count { _ = sketch.add_field() }
  for hub in 0..hub_count { sketch.add_corridor(random_end(edit rng, hub_count), hub, 0) }
  while sketch.fence_count() < fence_count {
    length = min(rng.between(0, longest), fence_count - sketch.fence_count() - 1)
    sketch.add_corridor(random_end(edit rng, hub_count), random_end(edit rng, hub_count), length)
  }

  sketch.shuffle_fences(edit rng)
  sketch.map()
}

// Returns a game of this many corridors, most of them between junctions. Some games have only short
// ones, and some have many long ones.
pub fn random_tangle(edit rng: Rng, corridor_count: Int) -> Game {
  var sketch = Sketch.new()
  hub_count = rng.between(1, corridor_count / 2)
  (longest, outer_share) = (rng.between(0, 7), rng.float() * 0.7)
  for _ in 0..hub_count { _ = sketch.add_field() }
  for at in 0..corridor_count {
    length = rng.between(0, longest)
    if at >= hub_count and rng.chance(0.15) {
      if rng.chance(0.3) { sketch.add_loop(length + 2) } else { sketch.add_chain(3 * length) }
    } else {
      to = if rng.chance(outer_share) { none } else { some(rng.below(hub_count)) }
      sketch.add_corridor(at % hub_count, to, length)
    }
  }

  sketch.game()
}

// Returns a game of eight corridors at junctions, and perhaps a chain. A large one's chain is too
// long for the quick search's table.
pub fn small_endgame(edit rng: Rng, is_large: Bool) -> Game {
  var sketch = Sketch.new()
  sketch.add_tangle(edit rng, rng.between(2, 3), 8, [0, 0, 1, 1, 2, 3, 5])
  sketch.add_chain(if is_large { 300 } else { rng.below(6) })
  sketch.game()
}

fn random_end(edit rng: Rng, hub_count: Int) -> Int? {
  if rng.chance(0.25) { none } else { some(rng.below(hub_count)) }
}

// Calls visit with each position that the map has.
pub fn each_position(map: FieldMap, visit: fn(Game)) {
  fences = List.filled_by(map.fences.size, fence => fence)
  for drawn in 0..1 << fences.size {
    visit(Game.replay(map, fences.filter(fence => (drawn >> fence) & 1 == 1)))
  }
}
