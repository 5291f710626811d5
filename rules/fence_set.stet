// A set of a map's fences, as a bitmask of as many words as the map needs.

// Fence n is bit n % 64 of word n / 64. The bits past the last fence are all 0.
pub type FenceSet { words: List<u64> }

pub FenceSet is Equal

// Returns the set of the fences 0..count.
pub fn FenceSet.full(count: Size) -> FenceSet {
  claim every fence: Int { result.has(fence) == (0 <= fence < count) }

  FenceSet {
    words: List.filled_by(count.ceil_div(64), word => low_bits(min(count - 64 * word, 64))),
  }
}

pub fn FenceSet.has(self, fence: Int) -> Bool {
  0 <= fence and fence / 64 < @words.size and is_set(@words[fence / 64], fence % 64)
}

pub fn FenceSet.remove(edit self, fence: Int) {
  require @has(fence)
  claim every other: Int { @has(other) == (other != fence and (old self).has(other)) }

  @words[fence / 64] = without_bit(@words[fence / 64], fence % 64)
}

pub fn FenceSet.is_empty(self) -> Bool {
  claim result == every fence: Int { not @has(fence) }

  for word in @words {
    if word != 0 { return false }
  }

  true
}

// Returns the fences in increasing order.
pub fn FenceSet.list(self) -> List<Int> {
  claim every fence: Int { result.has(fence) == @has(fence) }
  claim is_increasing(result)

  var fences = List<Int>()
  fences.reserve(@words.sum(word => word.count_ones()))
  for at, word in @words {
    invariant is_increasing(fences)
    invariant every fence: Int { fences.has(fence) == (@has(fence) and fence < 64 * at) }

    var left = word
    spec var next = 0
    while left != 0 {
      invariant 0 <= next <= 64 and is_increasing(fences)
      invariant every bit in 0..64 { is_set(left, bit) == (is_set(word, bit) and bit >= next) }
      invariant every fence: Int {
        fences.has(fence) == (@has(fence) and fence < 64 * at + next)
      }

      fences.push(64 * at + lowest_bit(left))
      spec next = lowest_bit(left) + 1
      left = without_lowest_bit(left)
    }
  }

  fences
}

pub spec fn is_increasing(numbers: [Int]) -> Bool {
  every at, number in numbers {
    every earlier in 0..at { numbers[earlier] < number }
  }
}

inline fn is_set(word: u64, bit: Int) -> Bool {
  require 0 <= bit < 64

  (word >> bit) & 1 == 1
}

inline fn low_bits(count: Int) -> u64 {
  require 1 <= count <= 64
  claim every bit in 0..64 { is_set(result, bit) == (bit < count) } by bits

  u64.max_value() >> (64 - count)
}

inline fn without_bit(word: u64, removed: Int) -> u64 {
  require 0 <= removed < 64
  claim every bit in 0..64 {
    is_set(result, bit) == (bit != removed and is_set(word, bit))
  } by bits

  word & ~(u64(1) << removed)
}

inline fn lowest_bit(word: u64) -> Int {
  require word != 0
  claim 0 <= result < 64 and is_set(word, result) by bits
  claim every bit in 0..64 { bit >= result or not is_set(word, bit) } by bits

  word.trailing_zeros()
}

inline fn without_lowest_bit(word: u64) -> u64 {
  require word != 0
  claim every bit in 0..64 {
    is_set(result, bit) == (bit != lowest_bit(word) and is_set(word, bit))
  } by bits

  word & (word - 1)
}
