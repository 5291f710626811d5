// Chooses which corridors on a board are worth opening, and in what order.
import ../solver/corridor { outside }
import ./board { Board, Passage, Position, Slot, Slots, each_slot, first_of, only, rest_of }

// Returns whether another corridor with the same two ends is sure to be as good to open.
//
// Opening a shorter one leaves the same position, except that what's left of the two is longer by
// the fields that weren't given away. They can't cost more there, as long as the extra length
// doesn't decide whether an offer can be declined. Of two that are equal, the first is kept.
pub inline fn is_dominated(board: Board, at: Position, slot: Slot) -> Bool {
  Passage { length, near, far, .. } = board.passages[slot]
  others = at.live ^ only(slot)
  with_far_end = if far == outside {
    ~at.links
  } else if far == near {
    at.rings
  } else {
    board.at_end(far, others)
  }

  var rivals = board.at_end(near, others) & with_far_end
  while rivals != 0 {
    rival = first_of(rivals)
    rivals = rest_of(rivals)
    rival_length = board.passages[rival].length
    if rival_length == length and rival < slot { return true }
    if rival_length < length and length_once_joined(board, others, rival) >= 3 { return true }
  }

  false
}

// A third corridor with the same two ends is counted once, so a loop comes out one short. That's as
// it should be, since a loop needs one more field than a chain before it can be declined.
inline fn length_once_joined(board: Board, live: Slots, slot: Slot) -> Int {
  Passage { length, near, far, .. } = board.passages[slot]
  var joined: Slots = 0, total = Int(length)
  for end in [near, far] {
    others = board.at_end(end, live ^ only(slot))
    joined |= if others.count_ones() == 1 and near != far { others } else { 0 }
  }

  each_slot(joined, other => { total += 1 + board.passages[other].length })
  total
}

// Lower comes first. Like moves.stet, it begins with the moves that are quickest to check, which
// are those that leave the fewest short corridors.
pub inline fn priority(board: Board, at: Position, slot: Slot) -> Int {
  Passage { pieces, length, near, far } = board.passages[slot]
  var total = 32 + 2 * Int(length)
  for end in [near, far] {
    pair = board.at_end(end, at.live & ~pieces)
    (a, b) = (board.passages[pair.trailing_zeros()], board.passages[rest_of(pair).trailing_zeros()])
    simplification = 1 + 2 * ((pair & at.short).count_ones() - Int(Int(a.length) + b.length < 2))
    total -= simplification * Int(pair.count_ones() == 2)
  }

  total
}
