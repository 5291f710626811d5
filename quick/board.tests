import random { Rng }
import ../rules/game { Game }
import ../samples/small { random_map }
import ../solver/opening { open }
import ../tests/reference { reduce, take_all }

fn Board.expect_holds(self, at: Position, corridors: [Corridor]) {
  var listed = List<Corridor>(), pooled = Position {}
  @list(at, edit listed)
  expect listed.sorted() == corridors.filter(corridor => not is_independent(corridor)).sorted()
  for corridor in corridors.filter(is_independent) { pooled.add_to_pool(corridor) }

  for slot in 0..slot_count {
    if at.live & only(slot) != 0 {
      pooled.add(only(slot), @passages[slot])
      pooled.key.pieces |= @passages[slot].pieces
    }
  }

  junctions = Set.of(listed.map(high_end) + listed.map(low_end).filter(end => end != outside))
  pooled.lasting_worth += listed.sum(length_of)
    + junctions.size
    - 4 * (listed.size - junctions.size)
  expect at == pooled
}

// Tries each move, and follows one of them to the end of the game.
fn Board.expect_plain_moves(edit self, at: Position, corridors: [Corridor], edit rng: Rng) {
  slots = List.filled_by(slot_count, slot => slot).filter(slot => at.live & only(slot) != 0)
  followed = rng.choice(slots)
  for slot in slots {
    Passage { length, near, far, .. } = @passages[slot]
    index = corridors.find(pack(length, near, far)) else panic("it isn't in the list")
    var out = copy corridors
    (offer, size) = open(corridors, index, edit out)
    expect @offer(at, slot) == offer

    // A loop can only form from a ring or from corridors with the same ends, and so can a chain
    // through both ends.
    others = at.live ^ only(slot)
    (at_near, at_far) = (@at_end(near, others), @at_end(far, others))
    is_plain = at_near & at_far == 0 and (at_near | at_far) & at.rings == 0
    key = if near == far { none } else { some(@key_after(at, slot)) }

    next = @open(at, slot)
    if key is some(foreseen) {
      expect foreseen == next.key or (not is_plain and foreseen.pieces != next.key.pieces)
    }

    @expect_holds(next, out[..size])
    if followed == slot { @expect_plain_moves(next, out[..size], edit rng) }
    @undo(slot)
    @expect_holds(at, corridors)
  }
}

test "a move on the board has the same effect as in a list of corridors" (seed: u32) {
  var rng = random.new(seed), board = Board.new()
  for fence_count in [8, 16, 32] {
    var game = Game.new(random_map(edit rng, fence_count))
    _ = take_all(edit game)
    corridors = reduce(game).corridors
    var at = board.load(corridors, List.filled_by(corridors.size, index => u64(3) << (2 * index)))
    for corridor in corridors.filter(is_independent) { at.add_to_pool(corridor) }
    board.expect_holds(at, corridors)
    board.expect_plain_moves(at, corridors, edit rng)
  }
}
