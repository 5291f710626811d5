import ../solver/chains { Chains }
import ../solver/corridor { Corridor, is_loop, length_of, no_end, outside, pack }

fn gain_of(pool: Pool, edit known: Map<u64, Int>) -> Int {
  if known.get(pool.bits) is some(gain) { return gain }

  var gains = List<Int>()
  for opening in [pool.open_short(), pool.open_chain(), pool.open_loop()] {
    if opening is some((offer, left)) { gains.push(-offer.gain(gain_of(left, edit known))) }
  }

  known[pool.bits] = gains.max() else 0
  gains.max() else 0
}

fn expect_same_gain(corridors: [Corridor]) {
  var pool = Pool {}, chains = Chains.new(), known = Map<u64, Int>()
  for corridor in corridors {
    length = length_of(corridor)
    pool = if is_loop(corridor) { pool.with_loop(length) } else { pool.with_chain(length) }
  }

  _ = chains.load(corridors.sorted())
  expect pool.bits >> pool_bits == 0 and gain_of(pool, edit known) == chains.gain()

  var listed = List<Corridor>()
  pool.list(edit listed)
  _ = chains.load(listed.sorted())
  expect chains.gain() == gain_of(pool, edit known)
}

fn chain_or_loop(length: Int, is_closed: Bool) -> Corridor {
  if is_closed and length > 1 {
    pack(length, no_end, no_end)
  } else {
    pack(length, outside, outside)
  }
}

type Length = Int where 1 <= it <= 11

test "a pool has the gain of the chains and loops that went into it" (parts: List<(Length, Bool)>) {
  expect_same_gain(parts.first_items(max_fields / 11).map(part => chain_or_loop(part.0, part.1)))
}

test "a pool has room for the most fields, in pieces of any one length" {
  for length in 1..=max_fields {
    for is_closed in [false, true] {
      expect_same_gain(List.filled(max_fields / length, chain_or_loop(length, is_closed)))
    }
  }
}

test "short chains cancel out, and long ones merge" {
  expect Pool {}.with_chain(2).with_loop(2) == Pool {}
  expect Pool {}.with_chain(5).with_chain(6) == Pool {}.with_chain(7)
  expect Pool {}.with_loop(8).with_loop(10) == Pool {}.with_loop(10)
}
