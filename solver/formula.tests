import random
import ../samples/sketch { one_of }
import ./chains { Chains }
import ./corridor { no_end, outside, pack }

fn chain(length: Int) -> Corridor { pack(length, outside, outside) }
fn ring(length: Int) -> Corridor { pack(length, no_end, no_end) }

fn expect_the_tables_gain(corridors: [Corridor]) {
  var chains = Chains.new()
  _ = chains.load(corridors.sorted())
  expect gain_by_formula(corridors) == chains.gain()
}

test "it agrees with the table on every small endgame" {
  short = List.filled(each(0..3), chain(1)) + List.filled(each(0..2), ring(2))
  for threes in 0..6 {
    for fours in 0..6 {
      for sixes in 0..5 {
        many =
          List.filled(threes, chain(3)) + List.filled(fours, ring(4)) + List.filled(sixes, ring(6))
        for long_chain in 3..14 {
          for long_loop in 6..14 by 2 {
            var corridors = short + many
            if long_chain > 3 { corridors.push(chain(long_chain)) }
            if long_loop > 6 { corridors.push(ring(long_loop)) }
            expect_the_tables_gain(corridors)
          }
        }
      }
    }
  }
}

test "it agrees with the table on a hundred chains and even loops" (seed: u32) {
  var rng = random.new(seed)

  // A few lengths recur, so that some endgames are close and some are one-sided.
  lengths = List.filled_by(4, _ => rng.between(1, 6))
  expect_the_tables_gain(List.filled_by(rng.below(100), _ => {
    length = one_of(edit rng, lengths)
    if rng.chance(0.5) { chain(length) } else { ring(2 * length) }
  }))
}

test "it leaves an endgame with an odd loop to the table" {
  expect gain_by_formula([chain(3), ring(4), ring(each(3, 5, 7, 9))]) is none
}
