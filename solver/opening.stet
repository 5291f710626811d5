// Makes a move in a reduced position, without going back to the map.
import ./corridor {
  Corridor, End, Offer, first_junction, high_end, length_of, low_end, no_end, offer_of, pack,
}

// Opens one corridor, and writes what's left once the opponent has taken everything to `out`, in
// no particular order. Returns the offer, and how many corridors it wrote.
pub fn open(corridors: [Corridor], index: Int, edit out: [Corridor]) -> (Offer, Size) {
  require 0 <= index < corridors.size, out.size == corridors.size

  opened = corridors[index]
  out.copy_from(corridors)
  var size: Size = out.size, offer = offer_of(opened), end = low_end(opened)
  remove(edit out, edit size, index)

  if end == high_end(opened) {
    // If that leaves its junction with one way out, the junction and that corridor are given away
    // too. They make a chain that can be declined.
    if end >= first_junction and ways_out(out[..size], end) is Ways { count: 1, last, .. } {
      offer = Offer { fields: offer.fields + 1 + length_of(out[last]), decline_cost: 2 }
      end = far_end(out[last], end)
      remove(edit out, edit size, last)
    }
  } else {
    join_at(edit out, edit size, high_end(opened))
  }

  join_at(edit out, edit size, end)
  (offer, size)
}

// How many open fences a junction has, and the last two corridors that they lead to.
data Ways { count: Int, before_last: Int, last: Int }

inline fn ways_out(corridors: [Corridor], junction: End) -> Ways {
  var count = 0, before_last = 0, last = 0
  for at, corridor in corridors {
    ends_here = Int(low_end(corridor) == junction) + Int(high_end(corridor) == junction)
    count += ends_here
    before_last = if ends_here > 0 { last } else { before_last }
    last = if ends_here > 0 { at } else { last }
  }

  Ways { count, before_last, last }
}

// A junction with two fences left becomes part of a corridor.
inline fn join_at(edit corridors: [Corridor], edit size: Size, junction: End) {
  if junction < first_junction { return }
  Ways { count, before_last, last } = ways_out(corridors[..size], junction)
  if count != 2 { return }

  b = corridors[last]
  if low_end(b) == high_end(b) {
    corridors[last] = pack(length_of(b) + 1, no_end, no_end)
    return
  }

  a = corridors[before_last]
  corridors[before_last] =
    pack(length_of(a) + 1 + length_of(b), far_end(a, junction), far_end(b, junction))
  remove(edit corridors, edit size, last)
}

inline fn far_end(corridor: Corridor, near: End) -> End {
  if low_end(corridor) == near { high_end(corridor) } else { low_end(corridor) }
}

inline fn remove(edit corridors: [Corridor], edit size: Size, index: Int) {
  size -= 1
  corridors[index] = corridors[size]
}
