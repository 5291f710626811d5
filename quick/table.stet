// Remembers the bounds of positions that are made of the same pieces. Each key has just one place,
// and pushes out whatever was there. An entry holds its whole key, so it's never mistaken for
// another.
import hint
import ../solver/memo { Bounds }
import ./board { Key }

// `rest` has the pool, then the high bound, and then the low one.
data Entry { pieces: u64 = 0, rest: u64 = finished }

const bound_bits = 9
const bias = 1 << (bound_bits - 1)

// A bound that says nothing is this far from 0, or further.
pub const unbounded = bias - 1

// An unused entry says that the empty position has a gain of 0, which is true.
const finished = u64((bias << bound_bits) + bias)
const unknown = u64((bias + unbounded) << bound_bits)

const entry_bytes = 16
const least_bits = 8

// It has 2^bits entries, and doubles when `stores_left` runs out.
pub type Table { entries: List<Entry>, bits: Bits, stores_left: Int, max_bytes: Size }

type Bits = Int where 1 <= it < 56

pub fn Table.new(max_bytes: Size) -> Table {
  var table = Table { entries: [], bits: least_bits, stores_left: 0, max_bytes }
  table.clear()
  table
}

pub fn Table.clear(edit self) {
  @entries.clear()
  @entries.grow_to(1 << least_bits, Entry {})
  @bits = least_bits
  @stores_left = stores_before_growing(@entries.size)
}

fn stores_before_growing(size: Int) -> Int {
  if size >= 1 << 19 { 1 << 40 } else { size / 4 }
}

pub inline fn Table.find(self, key: Key) -> Bounds {
  entry = @entries[@place_of(key.pieces, key.pool.bits)]
  differences = (entry.pieces ^ key.pieces) | ((entry.rest >> (2 * bound_bits)) ^ key.pool.bits)
  rest = if differences == 0 { entry.rest } else { unknown }
  Bounds {
    low: Int(rest % (1 << bound_bits)) - bias,
    high: Int((rest >> bound_bits) % (1 << bound_bits)) - bias,
  }
}

pub inline fn Table.store(edit self, key: Key, bounds: Bounds) {
  if @stores_left == 0 { @grow() }
  @stores_left -= 1
  packed = u64(((bounds.high + bias) << bound_bits) + bounds.low + bias)
  @entries[@place_of(key.pieces, key.pool.bits)] = Entry {
    pieces: key.pieces,
    rest: (key.pool.bits << (2 * bound_bits)) | packed,
  }
}

inline fn Table.place_of(self, pieces: u64, pool: u64) -> Int {
  Int((pieces *% 0x9e37_79b9_7f4a_7c15 +% pool *% 0xd6e8_feb8_6659_fd93) >> (64 - @bits))
}

// An entry's place is the top bits of a hash, so it moves to twice its old place, or one more.
fn Table.grow(edit self) {
  hint.no_inline()
  size = @entries.size
  if 2 * size * entry_bytes <= @max_bytes {
    @entries.grow_to(2 * size, Entry {})
    @bits += 1
    for place in reverse 0..size {
      entry = replace(edit @entries[place], Entry {})
      @entries[2 * place + @place_of(entry.pieces, entry.rest >> (2 * bound_bits)) % 2] = entry
    }
  }

  @stores_left = stores_before_growing(@entries.size)
}
