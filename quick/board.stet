// Holds up to 64 corridors that end at junctions, so that a set of them is one word, and a move
// touches only the few that are next to it.
import ../solver/corridor {
  Corridor, Offer, ends_used, first_junction, high_end, is_independent, is_loop, length_of, low_end,
  offer_of, outside, pack,
}
import ./pool { Pool }
import ./worth { corridor_worth, junction_worth, loop_worth }

pub const slot_count = 64

pub type Slot = Int where 0 <= it < slot_count

// A set of slots.
pub type Slots = u64

pub inline fn only(slot: Slot) -> Slots { u64(1) << slot }
pub inline fn first_of(slots: Slots) -> Slot { slots.trailing_zeros() }
pub inline fn rest_of(slots: Slots) -> Slots { slots & (slots -% 1) }

pub inline fn each_slot(slots: Slots, visit: fn(Slot)) {
  var left = slots
  while left != 0 {
    visit(first_of(left))
    left = rest_of(left)
  }
}

// A *piece* is a corridor of some earlier position, which is the same for the whole of a search.
// Every later corridor is made of whole pieces, so `pieces` and `pool` say exactly what's left.
pub data Key { pieces: u64 = 0, pool: Pool = Pool {} }

pub data Position {
  key: Key = Key {},
  live: Slots = 0,
  // Those with at most two fields.
  short: Slots = 0,
  // Those with no fields.
  bare: Slots = 0,
  // All the pieces of those with a junction at each end. A corridor's slot is one of its pieces.
  links: u64 = 0,
  // Those with the same junction at each end. Each is in two slots, so that it counts twice there.
  rings: Slots = 0,
  // The worth of all but the pool's short offers, which can cancel out.
  lasting_worth: Int = 0,
}

// See worth.stet.
pub inline fn Position.worth(self) -> Int { @lasting_worth + @key.pool.short_worth() }

// A corridor on the board. Its `near` end is always a junction.
pub data Passage { pieces: u64 = 0, length: u32 = 0, near: End = 0, far: End = 0 }

// A junction takes at least three ends of corridors, so there are fewer junctions than slots.
pub type End = u16 where it < slot_count

pub type Board {
  // The last is a spare, for `undo`.
  pub readonly passages: [Passage; slot_count + 1],
  // The slots that end at each junction, even if they're no longer live. The outside has none.
  around: [Slots; slot_count],
  // The pieces of the corridors that ended at each junction when the board was loaded.
  touching: [u64; slot_count],
  // An item for each end of each slot.
  saved: [Saved; 2 * slot_count],
}

pub fn Board.new() -> Board {
  Board {
    passages: [Passage {}; slot_count + 1],
    around: [0; slot_count],
    touching: [0; slot_count],
    saved: [Saved {}; 2 * slot_count],
  }
}

// Lays out the corridors that end at junctions, and returns their position, with an empty pool.
// Each goes in the slot of its first piece, and a ring in that of its second too.
pub fn Board.load(edit self, corridors: [Corridor], pieces: [u64]) -> Position {
  var at = Position {}
  used = ends_used(corridors)
  @around[..used].fill(0)
  @touching[..used].fill(0)
  at.lasting_worth = junction_worth * (used - first_junction)

  for index, corridor in corridors {
    if is_independent(corridor) { continue }

    passage = Passage {
      pieces: pieces[index],
      length: u32(length_of(corridor)),
      near: u16(high_end(corridor)),
      far: u16(low_end(corridor)),
    }

    slot = first_of(passage.pieces)
    twin = if passage.near == passage.far { first_of(rest_of(passage.pieces)) } else { slot }
    slots = only(slot) | only(twin)
    @passages[slot] = passage
    @passages[twin] = passage
    @around[passage.near] |= slots
    if passage.far != outside {
      @around[passage.far] |= slots
      @touching[passage.far] |= passage.pieces
    }

    @touching[passage.near] |= passage.pieces
    at.lasting_worth += corridor_worth(length_of(corridor))
    at.key.pieces |= passage.pieces
    at.add(slots, passage)
  }

  at
}

inline fn Position.add(edit self, slots: Slots, passage: Passage) {
  @live |= slots
  @bare |= if passage.length == 0 { slots } else { 0 }
  @short |= if passage.length < 3 { slots } else { 0 }
  @links |= if passage.far != outside { passage.pieces } else { 0 }
  @rings |= if passage.near == passage.far { slots } else { 0 }
}

pub fn Position.add_to_pool(edit self, corridor: Corridor) {
  length = length_of(corridor)
  @lasting_worth += lasting_worth_of(offer_of(corridor))
  @key.pool = if is_loop(corridor) {
    @key.pool.with_loop(length)
  } else {
    @key.pool.with_chain(length)
  }
}

// Returns those of the slots that end at a junction.
pub inline fn Board.at_end(self, end: End, slots: Slots) -> Slots { @around[end] & slots }

// If opening a ring leaves its junction with one way out, the junction and that corridor are given
// away too. They make a chain that can be declined.
pub inline fn Board.offer(self, at: Position, slot: Slot) -> Offer {
  Passage { length, near, far, .. } = @passages[slot]
  if near == far and @at_end(near, at.live).count_ones() == 3 {
    stem = @passages[first_of(@at_end(near, at.live & ~at.rings))]
    return Offer { fields: Int(length) + 1 + stem.length, decline_cost: 2 }
  }

  Offer { fields: length, decline_cost: if length >= 3 { 2 } else { 0 } }
}

// What was in the places that joining two corridors overwrites.
data Saved {
  a: Passage = Passage {},
  b: Passage = Passage {},
  a_slot: Place = 0,
  b_slot: Place = 0,
  end: End = 0,
  around: Slots = 0,
}

// A slot, or else the spare passage.
type Place = u8 where it <= slot_count

// Opens a corridor, and returns the position once the opponent has taken everything. The board only
// fits the earlier position again after `undo`.
pub inline fn Board.open(edit self, at: Position, slot: Slot) -> Position {
  var next = at
  Passage { pieces, length, near, far } = @passages[slot]
  next.key.pieces ^= pieces
  next.live &= ~pieces
  next.lasting_worth -= corridor_worth(length)

  var other_end = far
  if near == far {
    other_end = outside
    if @at_end(near, next.live).count_ones() == 1 {
      stem = @passages[first_of(@at_end(near, next.live))]
      next.key.pieces ^= stem.pieces
      next.live &= ~stem.pieces
      next.lasting_worth -= corridor_worth(stem.length) + junction_worth
      other_end = stem.near ^ stem.far ^ near
    }
  }

  @join_at(edit next, near, 2 * slot)
  @join_at(edit next, other_end, 2 * slot + 1)
  next.short &= next.live
  next.bare &= next.live
  next.links &= next.key.pieces
  next.rings &= next.live
  next
}

pub inline fn Board.undo(edit self, slot: Slot) {
  for at in [2 * slot + 1, 2 * slot] {
    @passages[@saved[at].a_slot] = @saved[at].a
    @passages[@saved[at].b_slot] = @saved[at].b
    @around[@saved[at].end] = @saved[at].around
  }
}

// A junction with two fences left becomes part of a corridor.
inline fn Board.join_at(edit self, edit at: Position, junction: End, saved_at: Int) {
  // If nothing is overwritten, `undo` writes to places that are never used, and needs no branch.
  edit saved = @saved[saved_at]
  (saved.a_slot, saved.b_slot, saved.end, saved.around) = (slot_count, slot_count, outside, 0)
  pair = @around[junction] & at.live
  if pair.count_ones() != 2 { return }

  (a_slot, b_slot) = (pair.trailing_zeros(), rest_of(pair).trailing_zeros())
  (a, b) = (@passages[a_slot], @passages[b_slot])
  at.live ^= pair
  at.bare &= ~pair
  (a_end, b_end) = (a.near ^ a.far ^ junction, b.near ^ b.far ^ junction)
  joined = Passage {
    pieces: a.pieces | b.pieces,
    length: a.length + 1 + b.length,
    near: max(a_end, b_end),
    far: min(a_end, b_end),
  }

  // Two ways to the outside make a chain, and the two ends of a ring make a loop. If either is
  // too short to be declined, its worth doesn't last, and the pool counts it instead.
  if pair & at.links == 0 {
    at.lasting_worth -= corridor_worth(joined.length) * Int(joined.length < 3)
    at.key = Key {
      pieces: at.key.pieces ^ joined.pieces,
      pool: at.key.pool.with_chain(joined.length),
    }

    return
  }

  if pair & at.rings != 0 {
    length = Int(a.length) + 1
    lasting = if length < 4 { 0 } else { loop_worth(length) }
    at.lasting_worth += lasting - corridor_worth(a.length) - junction_worth
    at.key = Key { pieces: at.key.pieces ^ a.pieces, pool: at.key.pool.with_loop(length) }
    return
  }

  saved.a = @passages[a_slot]
  (saved.a_slot, saved.end, saved.around) = (u8(a_slot), b_end, @around[b_end])
  var slots = pair ^ rest_of(pair)
  if a_end == b_end {
    (saved.b_slot, saved.b) = (u8(b_slot), @passages[b_slot])
    @passages[b_slot] = joined
    at.rings |= pair
    slots = pair
  }

  @passages[a_slot] = joined
  @around[b_end] |= slots
  @around[outside] = 0
  at.live |= slots

  // These multiply, since a branch would often be mispredicted.
  at.short &= ~(slots * u64(Int(joined.length >= 3)))
  at.links &= ~(joined.pieces * u64(Int(joined.far == outside)))
}

// Returns the corridors that end at junctions.
pub fn Board.list(self, at: Position, edit out: List<Corridor>) {
  var left = at.live
  while left != 0 {
    passage = @passages[first_of(left)]
    out.push(pack(passage.length, passage.near, passage.far))
    left = rest_of(left) & ~passage.pieces
  }
}

// Returns the position once an offer from the pool is gone, given what's left of the pool.
pub inline fn Position.after_offer(self, offer: Offer, pool: Pool) -> Position {
  Position {
    ..self,
    key: Key { pieces: @key.pieces, pool },
    lasting_worth: @lasting_worth - lasting_worth_of(offer),
  }
}

// Returns a chain's corridor_worth or a loop's loop_worth, or 0 if that doesn't last.
inline fn lasting_worth_of(offer: Offer) -> Int {
  if offer.decline_cost == 0 { 0 } else { offer.fields - 2 * offer.decline_cost }
}

// Returns a key for the position after a move that isn't a ring, without making it. Unlike `open`,
// it leaves any loop that forms among the pieces, and any chain that runs through both ends.
pub inline fn Board.key_after(self, at: Position, slot: Slot) -> Key {
  Passage { pieces, near, far, .. } = @passages[slot]
  var key = Key { pieces: at.key.pieces ^ pieces, pool: at.key.pool }
  for end in [near, far] {
    pair = @at_end(end, at.live & ~pieces)
    if (pair & at.links) | u64(pair.count_ones() ^ 2) == 0 {
      (a, b) = (@passages[first_of(pair)], @passages[first_of(rest_of(pair))])
      key.pieces ^= a.pieces ^ b.pieces
      key.pool = key.pool.with_chain(Int(a.length) + 1 + b.length)
    }
  }

  key
}

// Returns the short corridors that are connected to one by other short ones. It also returns the
// pieces that say how they lie: their own, and the start of each long corridor that they meet.
pub inline fn Board.cluster(self, at: Position, start: Slot) -> (Slots, u64) {
  var cluster: Slots = 0, reached = only(start), pieces: u64 = 0
  while reached != cluster {
    slot = first_of(reached ^ cluster)
    passage = @passages[slot]
    cluster |= only(slot)
    reached |= (@around[passage.near] | @around[passage.far]) & at.short
    pieces |= passage.pieces | @touching[passage.near] | @touching[passage.far]
  }

  (cluster, pieces & at.key.pieces)
}
