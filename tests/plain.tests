// A plain search of every move, written from the rules alone. It knows nothing of chains, and calls
// none of the package's code.
import ../rules/field_map { Fence }

// A position is a mask of the fences that are open. `gains` has, for each position, how many more
// of the remaining fields the player to move gets than the other one.
pub type Plain { around: List<u64>, gains: List<i8> }

pub fn Plain.new(field_count: Int, fences: [Fence]) -> Plain {
  var around = List.filled(field_count, u64(0))
  for number, fence in fences {
    (a, b) = match fence {
      :between(a, b) => (a, b)
      :outer(a) => (a, a)
    }

    around[a] |= u64(1) << number
    around[b] |= u64(1) << number
  }

  var plain = Plain { around, gains: [0] }
  for open in 1..1 << fences.size {
    var best = Int.min_value()
    for fence in 0..fences.size {
      if (open >> fence) & 1 == 1 { best = max(best, plain.gain_by(u64(open), fence)) }
    }

    plain.gains.push(i8(best))
  }

  plain
}

pub fn Plain.gain(self, open: [Int]) -> Int { @gains[Int(mask_of(open))] }

// Returns the gain of drawing one fence, and playing perfectly from there.
pub fn Plain.gain_of_move(self, open: [Int], fence: Int) -> Int { @gain_by(mask_of(open), fence) }

fn Plain.gain_by(self, open: u64, fence: Int) -> Int {
  drawn = u64(1) << fence
  closed = @around.count(fences => fences & open == drawn)
  later = Int(@gains[Int(open & ~drawn)])
  if closed > 0 { closed + later } else { -later }
}

fn mask_of(fences: [Int]) -> u64 { fences.sum(fence => u64(1) << fence) }

test "the second player takes a single square" {
  expect Plain.new(1, [:outer(0), :outer(0), :outer(0), :outer(0)]).gain([0, 1, 2, 3]) == -1
}

test "an opened chain of three is worth declining when a chain of five is left" {
  first: List<Fence> = [:between(0, 1), :between(1, 2), :outer(2)]
  second: List<Fence> = [
    :outer(3),
    :between(3, 4),
    :between(4, 5),
    :between(5, 6),
    :between(6, 7),
    :outer(7),
  ]
  plain = Plain.new(8, first + second)
  expect plain.gain([0, 1, 2, 3, 4, 5, 6, 7, 8]) == 1 - 2 + 5
  expect plain.gain_of_move([1, 2, 3, 4, 5, 6, 7, 8], 1) == 2 - 5
}
