import ../samples/corridors { chain_of, gain_by_table, loop_of }
import ../solver/corridor { Corridor, is_loop, length_of }
import ./table { pool_bits }

// However a pool of this many fields is made up, no count is full and it fits an entry of the
// table. One more would allow 32 loops of five.
const few_fields = 159

fn gain_of(pool: Pool, edit known: Map<u64, Int>) -> Int {
  if known.get(pool.bits) is some(gain) { return gain }

  var gains = List<Int>()
  for opening in [pool.open_short(), pool.open_chain(), pool.open_loop()] {
    if opening is some((offer, left)) { gains.push(-offer.gain(gain_of(left, edit known))) }
  }

  known[pool.bits] = gains.max() else 0
  gains.max() else 0
}

fn expect_same_gain(corridors: [Corridor]) {
  var pool = Pool {}, known = Map<u64, Int>()
  for corridor in corridors {
    length = length_of(corridor)
    pool = if is_loop(corridor) { pool.with_loop(length) } else { pool.with_chain(length) }
  }

  expect gain_of(pool, edit known) == gain_by_table(corridors)
  expect pool.bits >> pool_bits == 0 or corridors.sum(length_of) > few_fields

  var listed = List<Corridor>()
  pool.list(edit listed)
  expect gain_by_table(listed) == gain_of(pool, edit known)
}

fn chain_or_loop(length: Int, is_closed: Bool) -> Corridor {
  if is_closed and length > 1 { loop_of(length) } else { chain_of(length) }
}

type Length = Int where 1 <= it <= 11

test "a pool has the gain of the chains and loops that went into it" (parts: List<(Length, Bool)>) {
  expect_same_gain(parts.first_items(few_fields / 11).map(part => chain_or_loop(part.0, part.1)))
}

test "a small pool keeps its gain and fits a table entry, in parts of any one length" {
  for length in 1..=few_fields {
    for is_closed in [false, true] {
      expect_same_gain(List.filled(few_fields / length, chain_or_loop(length, is_closed)))
    }
  }
}

type LongLength = Int where 4 <= it <= 600

test "a pool has the gain of chains and loops of hundreds of fields" (
  parts: List<(LongLength, Bool)>,
) {
  expect_same_gain(parts.first_items(20).map(part => chain_or_loop(part.0, part.1)))
}

test "a long chain outgrows its byte without touching counts that are full" {
  var corridors = List.filled(max_threes, chain_of(3))
  for at, count in max_loops { corridors.grow_by(count, loop_of(4 + at)) }
  for length in [255, each(4, 5, 260)] { corridors.push(chain_of(length)) }
  expect_same_gain(corridors)
}

test "a pool has room for the most fields in one chain or loop, or in two" {
  (first, is_closed) = (each(max_fields, 256, 255), each(false, true))
  lengths = [first, max_fields - first].filter(length => length > 0)
  expect_same_gain(lengths.map(length => chain_or_loop(length, is_closed)))
}

test "short chains cancel out, and long ones merge" {
  expect Pool {}.with_chain(2).with_loop(2) == Pool {}
  expect Pool {}.with_chain(5).with_chain(6) == Pool {}.with_chain(7)
  expect Pool {}.with_loop(8).with_loop(10) == Pool {}.with_loop(10)
}
