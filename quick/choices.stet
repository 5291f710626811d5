// Chooses which corridors on a board are worth opening, and in what order.
import ../solver/corridor { outside }
import ./board {
  Board, Passage, Position, Slot, Slots, each_slot, first_of, only, rest_of, slot_count,
}

// Returns whether another corridor with the same two ends is sure to be as good to open.
//
// Opening a shorter one leaves the same position, except that what's left of the two is longer by
// the fields that weren't given away. They can't cost more there, as long as the extra length
// doesn't decide whether an offer can be declined. Of two that are equal, the first is kept.
pub inline fn is_dominated(board: Board, at: Position, slot: Slot) -> Bool {
  Passage { length, near, far, .. } = board.passages[slot]
  others = at.live ^ only(slot)
  with_far_end = if far == outside {
    ~at.links
  } else if far == near {
    at.rings
  } else {
    board.at_end(far, others)
  }

  var rivals = board.at_end(near, others) & with_far_end
  while rivals != 0 {
    rival = first_of(rivals)
    rivals = rest_of(rivals)
    rival_length = board.passages[rival].length
    if rival_length == length and rival < slot { return true }
    if rival_length < length and length_once_joined(board, others, rival) >= 3 { return true }
  }

  false
}

// A third corridor with the same two ends is counted once, so a loop comes out one short. That's as
// it should be, since a loop needs one more field than a chain before it can be declined.
inline fn length_once_joined(board: Board, live: Slots, slot: Slot) -> Int {
  Passage { length, near, far, .. } = board.passages[slot]
  var joined: Slots = 0, total = Int(length)
  for end in [near, far] {
    others = board.at_end(end, live ^ only(slot))
    joined |= if others.count_ones() == 1 and near != far { others } else { 0 }
  }

  each_slot(joined, other => { total += 1 + board.passages[other].length })
  total
}

// How often opening each slot has lately been good enough.
pub type History { shares: [Share; slot_count] }

const always = 1 << 14

type Share = u16 where it <= always

pub fn History.new() -> History { History { shares: [always / 2; slot_count] } }

pub inline fn History.note(edit self, slot: Slot, was_enough: Bool) {
  @shares[slot] = u16((31 * Int(@shares[slot]) + always * Int(was_enough)) / 32)
}

// A priority followed by a slot, where lower comes first.
pub type Rank = u16

// Like moves.stet, this favors the moves that are quickest to check, which are those that leave the
// fewest short corridors and links. The weights are from counting the positions of random games.
pub inline fn History.rank(self, board: Board, at: Position, slot: Slot) -> Rank {
  Passage { pieces, length, near, far } = board.passages[slot]
  var priority = 128 + 16 * Int(length) + 12 * Int(far == outside) - Int(@shares[slot] >> 8)
  for end in [near, far] {
    pair = board.at_end(end, at.live & ~pieces)
    cell = 3 * (pair & at.short).count_ones() + (pair & at.bare).count_ones()
    priority -= joinings[if pair.count_ones() == 2 { cell } else { no_joining }]
  }

  u16(priority * slot_count + slot)
}

// What it's worth to join two corridors. There's a row of three for each number of them that are
// short, by how many of those are bare. That leaves a cell free for an end that joins nothing.
const joinings = [8, 0, 0, 19, 19, 0, 30, 20, 14]
const no_joining = 1
