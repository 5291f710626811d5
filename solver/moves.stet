// Chooses which corridors the search tries, and in what order.
import ./chains { kind_of }
import ./corridor {
  Corridor, end_count, ends_used, first_junction, high_end, is_independent, length_of, low_end,
  offer_of,
}

// A move has its priority in the top bits, where lower comes first, and then its corridor's index.
pub type Move = u64

const index_bits = 48

pub inline fn index_of(move: Move) -> Int { Int(move % (1 << index_bits)) }

// Scratch space. `junctions` has an item for each End.
pub type MoveLister { junctions: [Tally; end_count], moves: List<Move> }

// The corridors that end at a junction, how many of them are short, and their total length.
data Tally { count: Int = 0, short_count: Int = 0, length: Int = 0 }

pub fn MoveLister.new() -> Box<MoveLister> {
  Box.of(MoveLister { junctions: [Tally {}; end_count], moves: [] })
}

// Returns the moves of a sorted position, most promising first.
pub fn MoveLister.list(edit self, corridors: [Corridor]) -> List<Move> {
  @junctions[..ends_used(corridors)].fill(Tally {})
  for corridor in corridors {
    for end in [low_end(corridor), high_end(corridor)] {
      edit tally = @junctions[end]
      tally.count += 1
      tally.short_count += Int(is_short(length_of(corridor)))
      tally.length += length_of(corridor)
    }
  }

  @moves.clear()
  var is_kind_listed = [false; 3]
  for index, corridor in corridors {
    if index > 0 and corridor == corridors[index - 1] { continue }

    // Only the shortest chain or loop of each kind is worth trying, as chains.stet explains.
    if is_independent(corridor) and replace(edit is_kind_listed[kind_of(corridor)], true) {
      continue
    }

    @moves.push((u64(@priority(corridor)) << index_bits) | u64(index))
  }

  @moves.sort()
  copy @moves
}

// Any move that's good enough ends the search of a position, so it pays to begin with those that
// are quickest to check: the ones that leave the fewest corridors, and above all the fewest short
// ones. An offer that can be declined loses control, so those come last. The weights are from
// timing bench/.
inline fn MoveLister.priority(self, corridor: Corridor) -> Int {
  length = length_of(corridor)
  if offer_of(corridor).decline_cost > 0 { return 64 + min(length, 1000) }

  32
    + 2 * length
    - @simplification(low_end(corridor), length)
    - @simplification(high_end(corridor), length)
}

// Scores the joining of the other two corridors at an end of a short one, if there are just two.
inline fn MoveLister.simplification(self, end: Int, length: Int) -> Int {
  tally = @junctions[end]
  if end < first_junction or tally.count != 3 { return 0 }

  joined = tally.length - length + 1
  1 + 2 * (tally.short_count - 1 - Int(is_short(joined)))
}

inline fn is_short(length: Int) -> Bool { length <= 2 }
