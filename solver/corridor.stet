// A corridor is a run of fields that each have two open fences. Opening it anywhere gives all of
// them away, so the search treats it as one move. It ends at the outside or at junctions, which are
// fields with three or more open fences. One open fence between junctions is a corridor of
// length 0.

// A corridor is packed into a word: its length, then its lower end, then its higher end. Sorting
// the words therefore puts the cheapest moves first.
pub type Corridor = u64

pub const end_bits = 12
pub const end_count = 1 << end_bits

// An end is one of the two constants below, or the label of a junction.
pub type End = Int where 0 <= it < end_count

pub const outside = 0
pub const no_end = 1  // Both ends of a loop.
pub const first_junction = 2

// No map that fits in memory has this many fields.
pub type Length = Int where 0 <= it < 1 << (64 - 2 * end_bits)

pub inline fn pack(length: Length, a: End, b: End) -> Corridor {
  claim length_of(result) == length by bits
  claim low_end(result) == min(a, b) and high_end(result) == max(a, b) by bits

  (u64(length) << (2 * end_bits)) | (u64(min(a, b)) << end_bits) | u64(max(a, b))
}

pub inline fn length_of(corridor: Corridor) -> Length { Int(corridor >> (2 * end_bits)) }
pub inline fn low_end(corridor: Corridor) -> End { Int((corridor >> end_bits) & (end_count - 1)) }
pub inline fn high_end(corridor: Corridor) -> End { Int(corridor & (end_count - 1)) }

// A chain has both ends at the outside. Neither it nor a loop affects any other corridor.
pub inline fn is_independent(corridor: Corridor) -> Bool { high_end(corridor) < first_junction }
pub inline fn is_loop(corridor: Corridor) -> Bool { high_end(corridor) == no_end }

// Returns a number above every end, so that a table for each End need only be cleared that far.
pub inline fn ends_used(corridors: [Corridor]) -> Int {
  var highest: End = no_end
  for corridor in corridors { highest = max(highest, high_end(corridor)) }
  highest + 1
}

// The fields that opening a corridor hands to the opponent, and how many of them the opponent has
// to give back to stay in control. That's 0 if the fields can't be declined.
pub data Offer { fields: Int, decline_cost: Int }

// A corridor of two is opened in the middle, so that it can't be declined.
pub inline fn offer_of(corridor: Corridor) -> Offer {
  fields = length_of(corridor)
  if is_loop(corridor) {
    return Offer { fields, decline_cost: if fields >= 4 { 4 } else { 0 } }
  }

  Offer { fields, decline_cost: if fields >= 3 { 2 } else { 0 } }
}

// Returns the gain of the player who is made this offer, given the gain of whoever has to move once
// its fields are gone.
pub inline fn Offer.gain(self, later: Int) -> Int {
  if @decline_cost == 0 { return @fields + later }
  max(@fields + later, @fields - 2 * @decline_cost - later)
}
