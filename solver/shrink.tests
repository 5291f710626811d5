import random
import ../samples/sketch { one_of }
import ./chains { Chains }
import ./corridor { length_of }

fn chain(length: Int) -> Corridor { pack(length, outside, outside) }
fn ring(length: Int) -> Corridor { pack(length, no_end, no_end) }

fn gain_of(corridors: [Corridor]) -> Int {
  var chains = Chains.new()
  _ = chains.load(corridors.sorted())
  chains.gain()
}

test "equal short offers cancel, long ones merge, and the rest are left alone" {
  rest = [pack(1, outside, 2), pack(1, outside, 2), pack(9, 2, 2), chain(3), chain(3), ring(7)]
  var corridors = rest + [1, 1, 1, 2, 4, 6].map(chain) + [2, 3, 8, 9].map(ring)
  expect shrink(edit corridors) == 2 + 4 + 4 + 8
  expect corridors.sorted() == (rest[..] + [chain(1), ring(3), chain(6), ring(9)]).sorted()
}

test "shrinking dozens of chains and loops keeps their gain" (seed: u32) {
  var rng = random.new(seed)

  // A few lengths recur, so that some endgames are close and some are one-sided.
  lengths = List.filled_by(4, _ => rng.between(1, 10))
  before = List.filled_by(rng.below(40), _ => {
    length = one_of(edit rng, lengths)
    if rng.chance(0.5) { chain(length) } else { ring(length + 1) }
  })

  var after = copy before
  fewer = shrink(edit after)
  expect fewer == before.sum(length_of) - after.sum(length_of)
  expect gain_of(after) == gain_of(before)
}
