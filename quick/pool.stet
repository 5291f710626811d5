// Packs all of a position's chains and loops into one word. Two rules shrink them first, and
// neither changes the gain, whatever else is in the position:
// - Two equal offers that can't be declined cancel out, as opening one is answered by opening the
//   other.
// - Two chains of at least four are worth one that's four shorter than both together. Declining the
//   first would cost just those four. The same goes for loops of at least eight.
part proofs/pool

import ../solver/corridor { Corridor, Offer, no_end, outside, pack }
import ./parts { Parts }
import ./worth { corridor_worth, loop_worth }

// The most fields that a pool, or a position that has one, may have. The two lengths below are wide
// enough for that many.
pub const max_fields = (1 << 17) - 1

// The most chains of three that a pool can count, and the most loops of each length from four.
pub const max_threes = 63
pub const max_loops = [63, 31, 31, 31]

// From the lowest bit: a bit for each of the offers of one, two and three that can't be declined,
// the number of chains of three, the length of the long chain, the numbers of loops of four to
// seven, and the length of the long loop. The long chain has only its lowest byte there, and the
// rest comes last. That leaves most pools short enough for an entry of table.stet.
pub data Pool { bits: u64 = 0 }

const threes_at = 3
const long_chain_at = 9
const loops_at = [17, 23, 28, 33]
const long_loop_at = 38
const chain_top_at = 55

// The long chain's length is `low + low_limit * top`, with `low` at long_chain_at and `top` at
// chain_top_at.
const low_limit = 1 << 8
const top_limit = 1 << (64 - chain_top_at)
const long_chain_mask = u64(((low_limit - 1) << long_chain_at) + ((top_limit - 1) << chain_top_at))

// This spells the layout out again, so that the proofs check the constants above.
pub spec fn Pool.parts(self) -> Parts {
  Parts {
    ones: Int(@bits & 1),
    twos: Int((@bits >> 1) & 1),
    triangles: Int((@bits >> 2) & 1),
    threes: Int((@bits >> 3) & 63),
    long_chain: Int((@bits >> 9) & 255) + 256 * Int(@bits >> 55),
    fours: Int((@bits >> 17) & 63),
    fives: Int((@bits >> 23) & 31),
    sixes: Int((@bits >> 28) & 31),
    sevens: Int((@bits >> 33) & 31),
    long_loop: Int((@bits >> 38) & 0x1_ffff),
  }
}

// No part overflows as long as there are no more than max_fields, and no count is already at its
// most.
pub proof fn there_is_room(pool: Pool, length: Int) {
  require length >= 1, pool.parts().fields() + length <= max_fields
  require length != 3 or pool.parts().threes < max_threes
  require not (4 <= length < 8) or pool.parts().loops_of(length) < max_loops[length - 4]
  claim pool.with_chain(length) returns _ and pool.with_loop(length) returns _
  claim pool.with_chain(length).parts().fields() <= pool.parts().fields() + length
  claim pool.with_loop(length).parts().fields() <= pool.parts().fields() + length

  room_for_a_chain(pool, length)
  room_for_a_loop(pool, length)
}

pub inline fn Pool.with_chain(self, length: Int) -> Pool {
  require length >= 0
  claim result.parts() == @parts().with_chain(length)

  step = chain_steps[length % low_limit]
  (bits, added) = (@bits ^ step.flipped, step.added[Int(@bits & long_chain_mask != 0)])
  proof what_a_step_does(self, length % low_limit)

  // A step only adds to the long chain's low byte, whose carry would land in the loops of four. So
  // a length that outgrows the byte is written out in full. If a chain of three carries, it's their
  // count that's full, and `plus` panics.
  if length >= low_limit or (carries(bits, added) and is_long_chain(length)) {
    return @with_long_chain(if @long_chain() > 0 { @long_chain() + length - 4 } else { length })
  }

  plus(bits, added)
}

inline fn is_long_chain(length: Int) -> Bool { length >= 4 }

// Replaces the long chain. A length of 0 leaves none.
inline fn Pool.with_long_chain(self, length: Int) -> Pool {
  claim result.parts() == Parts { ..@parts(), long_chain: length } by bits

  (low, top) = (u64(length) % low_limit, u64(length) / low_limit)
  Pool { bits: (@bits & ~long_chain_mask) | (low << long_chain_at) | (top << chain_top_at) }
}

// The lowest bit of each part that another could carry into.
const part_starts = u64(1 << long_chain_at)
  | loops_at.sum(at => u64(1) << at)
  | (1 << long_loop_at)
  | (1 << chain_top_at)

inline fn carries(bits: u64, added: u64) -> Bool {
  ((bits + added) ^ bits ^ added) & part_starts != 0
}

inline fn plus(bits: u64, added: u64) -> Pool {
  claim if added % 8 == 0 {
    result.parts() == Pool { bits }.parts().plus(Pool { bits: added }.parts())
  } by bits

  if carries(bits, added) { panic("a part of a pool is full") }
  Pool { bits: bits + added }
}

// What a chain of each length does to a pool. What it adds depends on whether there's a long chain.
data Step { flipped: u64 = 0, added: [u64; 2] = [0, 0] }

const chain_steps: List<Step> = List.filled_by(low_limit, length => match length {
  0 => Step {}
  1 | 2 => Step { flipped: u64(length) }
  3 => Step { added: [1 << threes_at, 1 << threes_at] }
  else => Step { added: [u64(length) << long_chain_at, u64(length - 4) << long_chain_at] }
})

pub inline fn Pool.with_loop(self, length: Int) -> Pool {
  require length <= max_fields
  claim result.parts() == @parts().with_loop(length)

  if length < 4 { return Pool { bits: @bits ^ (u64(1) << (length - 1)) } }
  if length < 8 { return plus(@bits, u64(1) << loops_at[length - 4]) }

  added = if @long_loop() > 0 { length - 8 } else { length }
  plus(@bits, u64(added) << long_loop_at)
}

// Each of these three opens the shortest of one kind, which is the only one worth trying, as
// chains.stet explains. It returns the offer and what's left.
pub inline fn Pool.open_short(self) -> (Offer, Pool)? {
  spec parts = @parts()

  claim (result is none) == (parts.ones + parts.twos + parts.triangles == 0)
  claim if result is some((offer, left)) {
    offer.decline_cost == 0
      and offer.fields == (if parts.ones > 0 { 1 } else if parts.twos > 0 { 2 } else { 3 })
      and left.parts() == parts.with_loop(offer.fields)
  }

  if @bits % (1 << threes_at) == 0 { return none }
  (
    Offer { fields: @bits.trailing_zeros() + 1, decline_cost: 0 },
    Pool { bits: @bits & (@bits - 1) },
  )
}

pub inline fn Pool.open_chain(self) -> (Offer, Pool)? {
  spec parts = @parts()

  claim (result is none) == (parts.threes + parts.long_chain == 0)
  claim if result is some((offer, left)) {
    offer.decline_cost == 2
      and offer.fields == (if parts.threes > 0 { 3 } else { parts.long_chain })
      and left.parts()
        == if parts.threes > 0 {
          Parts { ..parts, threes: parts.threes - 1 }
        } else {
          Parts { ..parts, long_chain: 0 }
        }
  }

  if (@bits % (1 << long_chain_at)) >> threes_at != 0 {
    return (Offer { fields: 3, decline_cost: 2 }, Pool { bits: @bits - (1 << threes_at) })
  }

  fields = @long_chain()
  if fields == 0 { return none }
  (Offer { fields, decline_cost: 2 }, @with_long_chain(0))
}

pub inline fn Pool.open_loop(self) -> (Offer, Pool)? {
  claim match @parts().without_shortest_loop() {
    some((length, parts)) => result is some((offer, left))
      and offer.fields == length
      and offer.decline_cost == 4
      and left.parts() == parts
    none => result is none
  }

  loops = (@bits % (1 << chain_top_at)) >> loops_at[0]
  if loops == 0 { return none }

  lowest = loops_at[0] + loops.trailing_zeros()
  if lowest >= long_loop_at {
    return (
      Offer { fields: @long_loop(), decline_cost: 4 },
      Pool { bits: @bits - (u64(@long_loop()) << long_loop_at) },
    )
  }

  part = loops_at[1..].count(at => at <= lowest)
  (Offer { fields: 4 + part, decline_cost: 4 }, Pool { bits: @bits - (u64(1) << loops_at[part]) })
}

// Adds chains and loops that would make this pool.
pub fn Pool.list(self, edit out: List<Corridor>) {
  var left = self
  while (left.open_short() else left.open_chain() else left.open_loop()) is some((offer, rest)) {
    end = if offer.decline_cost == 2 or offer.fields < 3 { outside } else { no_end }
    out.push(pack(offer.fields, end, end))
    left = rest
  }
}

// Returns the number of offers that can't be declined.
pub inline fn Pool.short_count(self) -> Int { (@bits % (1 << threes_at)).count_ones() }

// Returns their share of a position's worth.
pub inline fn Pool.short_worth(self) -> Int { short_worths[Int(@bits % (1 << threes_at))] }

const short_worths: List<Int> = List.filled_by(1 << threes_at, bits => {
  (ones, twos, triangles) = (bits & 1, (bits >> 1) & 1, bits >> 2)
  ones * corridor_worth(1) + twos * corridor_worth(2) + triangles * loop_worth(3)
})

inline fn Pool.long_chain(self) -> Int {
  Int((@bits >> long_chain_at) % low_limit + low_limit * (@bits >> chain_top_at))
}

inline fn Pool.long_loop(self) -> Int { Int((@bits % (1 << chain_top_at)) >> long_loop_at) }
