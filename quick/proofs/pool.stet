// Why adding to one of a pool's parts leaves the others alone.
part of pool

proof fn what_a_step_does(pool: Pool, length: Int) {
  spec step = chain_steps[length]
  spec added = step.added[Int(pool.bits & long_chain_mask != 0)]

  require 0 <= length < low_limit

  claim added % 8 == 0
  claim Pool { bits: pool.bits ^ step.flipped }.parts().plus(Pool { bits: added }.parts())
    == pool.parts().with_chain(length)

  prove step.flipped == if length < 3 { length } else { 0 }
  prove step.added[0] == if length < 3 { 0 } else if length == 3 { 8 } else { 512 * length }
  prove step.added[1] == if length < 3 { 0 } else if length == 3 { 8 } else { 512 * (length - 4) }
  flipping(pool.bits, step.flipped)
  prove (pool.bits & long_chain_mask != 0) == (pool.parts().long_chain > 0) by bits
}

proof fn flipping(bits: u64, flipped: u64) {
  spec parts = Pool { bits }.parts()

  require flipped < 3

  claim Pool { bits: bits ^ flipped }.parts() == Parts {
    ..parts,
    ones: if flipped == 1 { 1 - parts.ones } else { parts.ones },
    twos: if flipped == 2 { 1 - parts.twos } else { parts.twos },
  } by bits
}

proof fn nothing_carries(bits: u64, added: u64) {
  spec sum = Pool { bits }.parts().plus(Pool { bits: added }.parts())

  require added % 8 == 0, added < 1 << chain_top_at, sum.threes < 64, sum.long_loop <= max_fields
  require Pool { bits }.long_chain() % low_limit + Pool { bits: added }.long_chain() < low_limit
  require sum.fours < 64, sum.fives < 32, sum.sixes < 32, sum.sevens < 32

  claim bits + added < 1 << 64 and not carries(bits, added) by bits
}

proof fn room_for_a_chain(pool: Pool, length: Int) {
  require length >= 1, pool.parts().fields() + length <= max_fields
  require length != 3 or pool.parts().threes < max_threes
  claim pool.with_chain(length) returns _

  step = chain_steps[length % low_limit]
  what_a_step_does(pool, length % low_limit)
  if length < 4 {
    nothing_carries(pool.bits ^ step.flipped, step.added[Int(pool.bits & long_chain_mask != 0)])
  }
}

proof fn room_for_a_loop(pool: Pool, length: Int) {
  require length >= 1, pool.parts().fields() + length <= max_fields
  require not (4 <= length < 8) or pool.parts().loops_of(length) < max_loops[length - 4]
  claim pool.with_loop(length) returns _

  if 4 <= length < 8 { nothing_carries(pool.bits, u64(1) << loops_at[length - 4]) }
  if length >= 8 {
    nothing_carries(
      pool.bits,
      u64(if pool.long_loop() > 0 { length - 8 } else { length }) << long_loop_at,
    )
  }
}
