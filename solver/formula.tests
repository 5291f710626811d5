import random
import ../samples/corridors { chain_of, gain_by_table, loop_of }
import ../samples/sketch { one_of }

fn expect_the_tables_gain(corridors: [Corridor]) {
  expect gain_by_formula(corridors) == gain_by_table(corridors)
}

test "it agrees with the table on every small endgame" {
  short = List.filled(each(0..3), chain_of(1)) + List.filled(each(0..2), loop_of(2))
  for threes in 0..6 {
    for fours in 0..6 {
      for sixes in 0..5 {
        many = List.filled(threes, chain_of(3))
          + List.filled(fours, loop_of(4))
          + List.filled(sixes, loop_of(6))
        for long_chain in 3..14 {
          for long_loop in 6..14 by 2 {
            var corridors = short + many
            if long_chain > 3 { corridors.push(chain_of(long_chain)) }
            if long_loop > 6 { corridors.push(loop_of(long_loop)) }
            expect_the_tables_gain(corridors)
          }
        }
      }
    }
  }
}

test "it agrees with the table on a hundred chains and even loops" (seed: u32) {
  var rng = random.new(seed)

  // A few lengths recur, so that some endgames are close and some are one-sided.
  lengths = List.filled_by(4, _ => rng.between(1, 6))
  expect_the_tables_gain(List.filled_by(rng.below(100), _ => {
    length = one_of(edit rng, lengths)
    if rng.chance(0.5) { chain_of(length) } else { loop_of(2 * length) }
  }))
}

test "it leaves an endgame with an odd loop to the table" {
  expect gain_by_formula([chain_of(3), loop_of(4), loop_of(each(3, 5, 7, 9))]) is none
}
