// Says which positions the quick search can take.
import ../solver/corridor { Corridor, is_independent, is_loop, length_of, outside, pack }
import ../solver/shrink { shrink }
import ./board { slot_count }
import ./pieces { piece_count }
import ./pool { max_fields, max_loops, max_threes }

// Returns whether a board and a pool can hold a position, and every one that can follow from it.
pub fn has_room_for(corridors: [Corridor], fields: Int) -> Bool {
  slots = corridors.sum(piece_count)
  if slots > slot_count { return false }

  var threes = 0, loops = [0; 4], tangled_fields = fields
  for corridor in corridors {
    if not is_independent(corridor) { continue }

    length = length_of(corridor)
    tangled_fields -= length
    threes += Int(corridor == pack(3, outside, outside))
    if is_loop(corridor) and 4 <= length < 8 { loops[length - 4] += 1 }
  }

  // A new chain or loop takes two slots, and one end of a third that made its junction.
  most_new = 2 * slots / 5
  if threes + min(most_new, tangled_fields / 3) > max_threes { return false }
  for at, count in loops {
    if count + min(most_new, tangled_fields / (4 + at)) > max_loops[at] { return false }
  }

  if fields <= max_fields { return true }

  // The fields that cancel take no room.
  var shrunk = copy corridors
  fields - shrink(edit shrunk) <= max_fields
}
