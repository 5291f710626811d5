// A set of a map's fences, as a bitmask of as many words as the map needs.

// Fence n is bit n % 64 of word n / 64. The bits past the last fence are all 0.
pub type FenceSet { words: List<u64> }

pub FenceSet is Equal

// Returns the set of the fences 0..count.
pub fn FenceSet.full(count: Size) -> FenceSet {
  claim every fence: Int { result.has(fence) == (0 <= fence < count) }

  FenceSet {
    words: List.filled_by(count.ceil_div(64), word => low_bits(min(count - 64 * word, 64))),
  }
}

pub fn FenceSet.has(self, fence: Int) -> Bool {
  0 <= fence and fence / 64 < @words.size and is_set(@words[fence / 64], fence % 64)
}

pub fn FenceSet.remove(edit self, fence: Int) {
  require @has(fence)
  claim every other: Int { @has(other) == (other != fence and (old self).has(other)) }

  @words[fence / 64] = without_bit(@words[fence / 64], fence % 64)
}

pub fn FenceSet.is_empty(self) -> Bool {
  claim result == every fence: Int { not @has(fence) }

  for word in @words {
    if word != 0 { return false }
  }

  true
}

// Returns the fences in increasing order.
pub fn FenceSet.list(self) -> List<Int> {
  var fences = List<Int>()
  fences.reserve(@words.sum(word => word.count_ones()))
  for at, word in @words {
    var left = word
    while left != 0 {
      fences.push(64 * at + lowest_bit(left))
      left &= left - 1
    }
  }

  fences
}

inline fn is_set(word: u64, bit: Int) -> Bool {
  require 0 <= bit < 64

  (word >> bit) & 1 == 1
}

inline fn low_bits(count: Int) -> u64 {
  require 1 <= count <= 64
  claim every bit in 0..64 { is_set(result, bit) == (bit < count) } by bits

  u64.max_value() >> (64 - count)
}

inline fn without_bit(word: u64, removed: Int) -> u64 {
  require 0 <= removed < 64
  claim every bit in 0..64 {
    is_set(result, bit) == (bit != removed and is_set(word, bit))
  } by bits

  word & ~(u64(1) << removed)
}

inline fn lowest_bit(word: u64) -> Int {
  require word != 0
  claim 0 <= result < 64 and is_set(word, result) by bits

  word.trailing_zeros()
}
