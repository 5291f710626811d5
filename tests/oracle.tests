import random
import ../samples/small { each_position, random_map }
import ./plain { Plain }

// The proofs and tests/plain.tests each state the plain search, so this checks one by the other.
test "the oracle agrees with the plain search in every position" (seed: u32) {
  var rng = random.new(seed)
  map = random_map(edit rng, 8)
  plain = Plain.new(map.field_count, map.fences)
  var oracle = Oracle.new(Game.new(map))
  each_position(map, game => { expect oracle.gain(game) == plain.gain(game.open_fences()) })
}
