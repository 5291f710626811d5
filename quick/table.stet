// Remembers the bounds of positions that are made of the same pieces. An entry holds its whole key,
// so it's never mistaken for another. Each key belongs in one bucket, which is one line of the
// processor's cache, and a full bucket forgets its smallest position.
import ../solver/memo { Bounds }
import ./board { Key }
import ./pool { Pool }

const ways = 4
const bucket_bytes = 16 * ways

// An item of `rest` has the pool, then the high bound, and then the low one.
data Bucket { pieces: [u64; ways] = [0; ways], rest: [u64; ways] = [finished; ways] }

spec fn Bucket.key_at(self, way: Int) -> Key {
  require 0 <= way < ways

  Key { pieces: @pieces[way], pool: Pool { bits: @rest[way] >> pool_at } }
}

spec fn has_only(bucket: Bucket, history: [Told]) -> Bool {
  every way in 0..ways {
    are_own(bucket.key_at(way), unpacked(bucket.rest[way]), history)
  }
}

const bound_bits = 9
const bound_mask = u64((1 << bound_bits) - 1)
const pool_at = 2 * bound_bits
const bias = 1 << (bound_bits - 1)

// The widest bound that an entry holds. A key with no entry gets bounds this wide or wider, which
// say nothing, since its true gain may be far beyond them.
pub const max_bound = bias - 1

type Bound = Int where -max_bound <= it <= max_bound

// An entry has room for a pool of this many bits.
pub const pool_bits = 64 - pool_at

// An unused entry says that the empty position has a gain of 0, which is true.
const finished = u64((bias << bound_bits) + bias)
const unknown = u64((bias + max_bound) << bound_bits)

// This is just under a power of two, so that a large table doesn't spill into one more huge page.
const least_buckets = 15

// The table doubles once it has been given `room` more keys.
pub type Table { buckets: List<Bucket>, room: Int, max_bytes: Size, told: ProofOnly<List<Told>> }
  claim every bucket in @buckets { has_only(bucket, @told) }

// A bound that the table has been given since it was last cleared.
pub data Told { key: Key, bound: Int, is_low: Bool }

pub spec fn Table.history(self) -> [Told] { @told }

// Returns whether each of a key's bounds was given for that same key, or else says nothing.
pub spec fn are_own(key: Key, bounds: Bounds, history: [Told]) -> Bool {
  is_own(Told { key, bound: bounds.low, is_low: true }, history)
    and is_own(Told { key, bound: bounds.high, is_low: false }, history)
}

spec fn is_own(told: Told, history: [Told]) -> Bool {
  history.has(told)
    or told.bound == (if told.is_low { -bias } else { max_bound })
    or (told.key == Key {} and told.bound == 0)
}

pub fn Table.new(max_bytes: Size) -> Table {
  claim result.history().is_empty()

  var table = Table { buckets: [], room: 0, max_bytes, told: proof_only([]) }
  table.clear()
  table
}

// It starts small again, so that a short search has little to clear, and stays in the cache.
pub fn Table.clear(edit self) {
  claim @history().is_empty()

  @told = proof_only([])
  @buckets.clear()
  @buckets.grow_to(least_buckets, Bucket {})
  @room = room_in(@buckets.size)
}

// A table that's too large for the processor's caches is left to fill up, since working out a small
// position again costs little more than fetching it.
const cached_bytes = 15 << 19
const reserving_bytes = 120 << 10

fn room_in(bucket_count: Int) -> Int {
  entry_count = ways * bucket_count
  if bucket_count * bucket_bytes < cached_bytes { entry_count / 4 } else { 4 * entry_count }
}

pub inline fn Table.prefetch(self, key: Key) {
  @buckets.prefetch(@place_of(key.pieces, key.pool.bits))
}

pub inline fn Table.find(self, key: Key) -> Bounds {
  claim are_own(key, result, @history())

  bucket = @buckets[@place_of(key.pieces, key.pool.bits)]
  found = bucket.ways_with(key)

  // This is read either way, since a branch here would be mispredicted half of the time.
  stored = bucket.rest[found.trailing_zeros() % ways]
  unpacked(if found != 0 { stored } else { unknown })
}

inline fn unpacked(rest: u64) -> Bounds {
  Bounds { low: Int(rest & bound_mask) - bias, high: Int((rest >> bound_bits) & bound_mask) - bias }
}

// Replaces one of a key's bounds, and keeps the other.
pub inline fn Table.tighten(edit self, key: Key, bound: Bound, is_low: Bool) {
  claim @history() == (old self).history() + [Told { key, bound, is_low }]
  claim bound == if is_low { @find(key).low } else { @find(key).high }

  if @room == 0 { @grow() }
  edit bucket = @buckets[@place_of(key.pieces, key.pool.bits)]
  spec before = bucket
  found = bucket.ways_with(key)
  @room -= Int(found == 0)

  smallest = bucket.smallest()
  way = if found != 0 { found.trailing_zeros() % ways } else { smallest }
  (stored, fresh) = (bucket.rest[way], (key.pool.bits << pool_at) | unknown)
  bucket.pieces[way] = key.pieces
  bucket.rest[way] = with_bound(if found != 0 { stored } else { fresh }, bound, is_low)
  proof {
    told = Told { key, bound, is_low }
    prove has_only(before, @told)
    prove bucket.key_at(way) == key
    prove are_own(key, unpacked(if found != 0 { stored } else { fresh }), @told)
    prove are_own(key, unpacked(bucket.rest[way]), @told + [told])
    prove every other in 0..ways { other >= way or bucket.key_at(other) != key }
  }

  @told = proof_only(@told + [Told { key, bound, is_low }])
}

inline fn with_bound(rest: u64, bound: Bound, is_low: Bool) -> u64 {
  claim result >> pool_at == rest >> pool_at by bits
  claim unpacked(result).low == if is_low { bound } else { unpacked(rest).low } by bits
  claim unpacked(result).high == if is_low { unpacked(rest).high } else { bound } by bits

  at = if is_low { 0 } else { bound_bits }
  (rest & ~(bound_mask << at)) | (u64(bound + bias) << at)
}

// Returns a bit for each entry that has the key.
inline fn Bucket.ways_with(self, key: Key) -> u32 {
  claim (result == 0) == every way in 0..ways { @key_at(way) != key }
  claim if result != 0 {
    result.trailing_zeros() < ways
      and @key_at(result.trailing_zeros()) == key
      and every way in 0..result.trailing_zeros() { @key_at(way) != key }
  }

  var found: u32 = 0
  for way in 0..ways {
    differences = (@pieces[way] ^ key.pieces) | ((@rest[way] >> pool_at) ^ key.pool.bits)
    found |= if differences == 0 { u32(1) << way } else { 0 }
  }

  found
}

// Returns the entry with the fewest pieces, which is an unused one if there is one.
inline fn Bucket.smallest(self) -> Int {
  (a, b) = (@pieces[0].count_ones() * ways, @pieces[1].count_ones() * ways + 1)
  (c, d) = (@pieces[2].count_ones() * ways + 2, @pieces[3].count_ones() * ways + 3)
  min(min(a, b), min(c, d)) % ways
}

inline fn Table.place_of(self, pieces: u64, pool: u64) -> Int {
  Int(
    (pieces *% 0x9e37_79b9_7f4a_7c15 +% pool *% 0xd6e8_feb8_6659_fd93).mul_high(u64(@buckets.size))
  )
}

// An entry's place is its hash's share of the table, so it moves to twice as far, or one more.
simd fn Table.grow(edit self) {
  claim @history() == (old self).history()

  size = @buckets.size
  @room = room_in(2 * size)
  if 2 * size * bucket_bytes > @max_bytes { return }

  // Room that's reserved costs nothing until it's used, whereas each move leaves a block behind.
  if size * bucket_bytes == reserving_bytes {
    @buckets.reserve_exact(min(cached_bytes, @max_bytes) / bucket_bytes - size)
  }

  @buckets.grow_to(2 * size, Bucket {})
  for place in reverse 0..size {
    invariant every bucket in @buckets { has_only(bucket, @told) }

    Bucket { pieces, rest } = copy @buckets[place]
    @buckets[2 * place] = Bucket {}
    @buckets[2 * place + 1] = Bucket {}
    for way in 0..ways {
      edit half = @buckets[2 * place + @place_of(pieces[way], rest[way] >> pool_at) % 2]
      half.pieces[way] = pieces[way]
      half.rest[way] = rest[way]
    }
  }
}
