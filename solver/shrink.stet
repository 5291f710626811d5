// Cancels and merges a position's chains and loops, by the two rules that quick/pool.stet explains.
// Without that, the work would multiply by the number of each kind.
import ./corridor { Corridor, Offer, is_independent, is_loop, no_end, offer_of, outside, pack }

// Each group leaves at most one corridor, with these ends. The groups are the offers of one, two
// and three fields that can't be declined, and then the long chains and the long loops.
const group_ends = [outside, outside, no_end, outside, no_end]
const long_chains = 3
const long_loops = 4

// Leaves a position with the same gain, in no particular order. Returns how many fewer fields it
// has, which is even.
pub fn shrink(edit corridors: List<Corridor>) -> Int {
  var lengths = [0; 5], removed = 0, kept: Size = 0
  for at in 0..corridors.size {
    corridor = corridors[at]
    Offer { fields, decline_cost } = offer_of(corridor)
    if not is_independent(corridor) or fields < 2 * decline_cost {
      corridors[kept] = corridor
      kept += 1
      continue
    }

    removed += fields
    if decline_cost == 0 {
      lengths[fields - 1] = fields - lengths[fields - 1]
    } else {
      edit length = lengths[if is_loop(corridor) { long_loops } else { long_chains }]
      length += if length > 0 { fields - 2 * decline_cost } else { fields }
    }
  }

  corridors.truncate(kept)
  for group, end in group_ends {
    if lengths[group] > 0 { corridors.push(pack(lengths[group], end, end)) }
  }

  removed - lengths.sum()
}
