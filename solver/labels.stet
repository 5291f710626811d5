// Labels junctions by their surroundings and not by where they are on the map, so that positions of
// the same shape usually become the same list of corridors. Any distinct labels would give the
// right answers. These only make the memo hit more often.
import ./corridor {
  Corridor, End, end_bits, end_count, ends_used, first_junction, high_end, length_of, low_end,
  no_end, outside, pack,
}

// Scratch space, with an item for each End.
pub type Labeler {
  junctions: [Junction; end_count],
  ranked: [u64; end_count],
  labels: [End; end_count],
}

// `near` is a hash of the corridors that end here, and `far` of those and their neighbors. They're
// sums, so the corridors' order doesn't matter.
data Junction { fence_count: u64 = 0, near: u64 = 0, far: u64 = 0 }

pub fn Labeler.new() -> Box<Labeler> {
  Box.of(Labeler {
    junctions: [Junction {}; end_count],
    ranked: [0; end_count],
    labels: [0; end_count],
  })
}

// Relabels the junctions, and sorts the corridors.
pub fn Labeler.normalize(edit self, edit corridors: [Corridor]) {
  used = ends_used(corridors)
  if used > first_junction {
    @survey(corridors, used)
    @rank(used)
    for edit corridor in corridors {
      corridor = pack(length_of(corridor), @labels[low_end(corridor)], @labels[high_end(corridor)])
    }
  }

  corridors.sort()
}

inline fn Labeler.survey(edit self, corridors: [Corridor], used: Int) {
  @junctions[..used].fill(Junction {})
  for corridor in corridors {
    (a, b) = (low_end(corridor), high_end(corridor))
    hash = mix(u64(4 * length_of(corridor) + 2 * Int(a == b) + Int(a == outside) + 1))
    for end in [a, b] {
      @junctions[end].fence_count +%= 1
      @junctions[end].near +%= hash
    }
  }

  // Chains end at the outside too, and they shouldn't affect the labels.
  @junctions[outside].near = 0
  for corridor in corridors {
    (a, b) = (low_end(corridor), high_end(corridor))
    @junctions[a].far +%= mix(@junctions[b].near +% u64(length_of(corridor)))
    @junctions[b].far +%= mix(@junctions[a].near +% u64(length_of(corridor)))
  }
}

// Numbers the junctions that are left in order of their hashes, and breaks ties by the old labels.
inline fn Labeler.rank(edit self, used: Int) {
  var count = 0
  for end in first_junction..used {
    Junction { fence_count, near, far } = @junctions[end]
    @ranked[count] = ((near +% far) <<% end_bits) | u64(end)
    count += Int(fence_count > 0)
  }

  @ranked[..count].sort()
  @labels[no_end] = no_end
  for rank, key in @ranked[..count] { @labels[Int(key % end_count)] = first_junction + rank }
}

// The factor is 2^64 over the golden ratio.
pub inline fn mix(word: u64) -> u64 {
  factor = u64(0x9e37_79b9_7f4a_7c15)
  (word *% factor) ^ word.mul_high(factor)
}
