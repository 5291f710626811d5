// Splits a position's corridors into the pieces of an earlier one, so that what was learned on one
// turn of a game still has the same keys on the next.
import ../solver/corridor { Corridor, high_end, is_independent, low_end }
import ../solver/reduce { Reduced }
import ../solver/sheet { Sheet }
import ./board { only }

// `members` has an item for each fence, up to the last that's in a piece.
pub type Origin { outside: Int, members: List<Member> }

// No fence has the same field on both of its sides on a sheet, so the default matches none.
data Member { sides: (Int, Int) = (0, 0), piece: u64 = 0 }

pub fn Origin.empty() -> Origin { Origin { outside: 0, members: [] } }

// A ring is two pieces, since it needs two slots.
pub fn piece_count(corridor: Corridor) -> Int {
  if is_independent(corridor) { 0 } else { 1 + Int(low_end(corridor) == high_end(corridor)) }
}

// Returns the pieces of corridors that aren't on any map, each of which is a piece of its own.
pub fn own_pieces(corridors: [Corridor]) -> List<u64> {
  var pieces = List<u64>(), count = 0
  for corridor in corridors {
    size = piece_count(corridor)
    pieces.push(if size == 0 { 0 } else { only(count) | only(count + size - 1) })
    count += size
  }

  pieces
}

// Makes a piece of each corridor at a junction. There must be no more than a board has slots.
pub fn Origin.of(sheet: Sheet, reduced: Reduced) -> Origin {
  var origin = Origin { ..Origin.empty(), outside: sheet.outside }, count = 0
  for index, corridor in reduced.corridors {
    if is_independent(corridor) { continue }

    for at, fence in reduced.fences_of(index) {
      slot = count + min(at, piece_count(corridor) - 1)
      origin.members.grow_to(fence + 1, Member {})
      origin.members[fence] = Member { sides: sheet.sides[fence], piece: only(slot) }
    }

    count += piece_count(corridor)
  }

  origin
}

// Returns the pieces of each corridor, or none unless those at junctions are made of whole pieces.
// It compares the fences' sides, so the game may be any game on any map. If they all match, the
// pieces are whole, since part of one would end at a field that could be taken.
pub fn Origin.split(self, sheet: Sheet, reduced: Reduced) -> List<u64>? {
  var pieces = List.filled(reduced.corridors.size, u64(0))
  for index, corridor in reduced.corridors {
    if is_independent(corridor) { continue }
    if sheet.outside != @outside { return none }

    for fence in reduced.fences_of(index) {
      member = try @members.get(fence)
      if member.sides != sheet.sides[fence] { return none }
      pieces[index] |= member.piece
    }
  }

  pieces
}
