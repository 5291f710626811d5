import random
import ../samples/corridors { chain_of, gain_by_table, loop_of }
import ../samples/sketch { one_of }
import ./corridor { length_of }

test "equal short offers cancel, long ones merge, and the rest are left alone" {
  rest = [
    pack(1, outside, 2),
    pack(1, outside, 2),
    pack(9, 2, 2),
    chain_of(3),
    chain_of(3),
    loop_of(7),
  ]
  var corridors = rest + [1, 1, 1, 2, 4, 6].map(chain_of) + [2, 3, 8, 9].map(loop_of)
  expect shrink(edit corridors) == 2 + 4 + 4 + 8
  expect corridors.sorted()
    == (rest[..] + [chain_of(1), loop_of(3), chain_of(6), loop_of(9)]).sorted()
}

test "shrinking dozens of chains and loops keeps their gain" (seed: u32) {
  var rng = random.new(seed)

  // A few lengths recur, so that some endgames are close and some are one-sided.
  lengths = List.filled_by(4, _ => rng.between(1, 10))
  before = List.filled_by(rng.below(40), _ => {
    length = one_of(edit rng, lengths)
    if rng.chance(0.5) { chain_of(length) } else { loop_of(length + 1) }
  })

  var after = copy before
  fewer = shrink(edit after)
  expect fewer == before.sum(length_of) - after.sum(length_of)
  expect gain_by_table(after) == gain_by_table(before)
}
