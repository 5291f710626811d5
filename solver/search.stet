// Searches reduced positions. A position's gain is how many more of its fields the player to move
// gets than the other one.
//
// The search only ever asks whether a gain reaches a target, which the first good enough move
// settles. A gain has the same parity as the number of fields, and so does every target.
import ./chains { Chains, kind_of }
import ./corridor { Corridor, Offer, is_independent }
import ./labels { Labeler }
import ./memo { Bounds, Memo }
import ./opening { open }

// The search reached its limit before it had an answer.
pub data GaveUp {}

pub GaveUp is Shown {
  fn text(self) -> Text { "the position wasn't solved within max_positions" }
}

pub type Search {
  memo: Memo,
  chains: Chains,
  labeler: Box<Labeler>,
  // How many positions have been worked out rather than remembered, and how many more may be.
  pub readonly searched: Int,
  allowance: Int?,
}

pub fn Search.new() -> Search {
  Search {
    memo: Memo.new(),
    chains: Chains.new(),
    labeler: Labeler.new(),
    searched: 0,
    allowance: none,
  }
}

pub fn Search.allow(edit self, max_positions: Size?) { @allowance = max_positions }

fn Search.spend(edit self, positions: Int) fails GaveUp {
  if @allowance is some(left) {
    if positions > left { fail GaveUp {} }
    @allowance = left - positions
  }

  @searched += positions
}

// Returns the gain of a position whose sorted corridors and junctions have this many fields.
pub fn Search.gain(edit self, corridors: [Corridor], fields: Int) -> Int fails GaveUp {
  var stack = stack_for(corridors), low = -fields, high = fields
  while low < high {
    target = high - (high - low) / 4 * 2
    if @reaches(corridors, fields, target, edit stack) { low = target } else { high = target - 2 }
  }

  low
}

// Returns the first corridor whose opening achieves the position's gain.
pub fn Search.best_opening(edit self, corridors: [Corridor], fields: Int, gain: Int) -> Int
    fails GaveUp {
  var stack = stack_for(corridors)
  @find_opening(corridors, fields, gain, edit stack) else panic("no opening achieves the gain")
}

// Each level of the search keeps one position on the stack, and has fewer corridors than the last.
fn stack_for(corridors: [Corridor]) -> List<Corridor> {
  size = corridors.size
  List.filled(if corridors.all(is_independent) { size } else { size * (size + 1) / 2 }, 0)
}

fn Search.reaches(
  edit self,
  corridors: [Corridor],
  fields: Int,
  target: Int,
  edit stack: [Corridor],
) -> Bool {
  // allow(may-not-terminate): each level has fewer corridors, and reduce limits how many there are.
  if target <= -fields { return true }
  if target > fields { return false }

  var bounds = @memo.find(corridors) else Bounds { low: -fields, high: fields }
  if bounds.low >= target { return true }
  if bounds.high < target { return false }

  if corridors.all(is_independent) {
    @spend(@chains.load(corridors))
    gain = @chains.gain()
    bounds = Bounds { low: gain, high: gain }
  } else if @find_opening(corridors, fields, target, edit stack) is not none {
    bounds.low = target
  } else {
    bounds.high = target - 2
  }

  @memo.store(corridors, bounds)
  bounds.low >= target
}

// Returns the first corridor whose opening gains at least the target.
fn Search.find_opening(
  edit self,
  corridors: [Corridor],
  fields: Int,
  target: Int,
  edit stack: [Corridor],
) -> Int? {
  @spend(1)
  var is_kind_tried = [false; 3]
  for index, corridor in corridors {
    if index > 0 and corridor == corridors[index - 1] { continue }

    // Only the shortest chain or loop of each kind is worth trying, as chains.stet explains.
    if is_independent(corridor) and replace(edit is_kind_tried[kind_of(corridor)], true) {
      continue
    }

    (offer, size) = open(corridors, index, edit stack[..corridors.size])

    // The opponent gains at least this much, by the better of taking and declining.
    if offer.decline_cost > 0 and offer.fields - offer.decline_cost > -target { continue }

    @labeler.normalize(edit stack[..size])
    if @holds_to(offer, stack[..size], fields - offer.fields, -target, edit stack[size..]) {
      return index
    }
  }

  none
}

// Says whether the opponent gains no more than the limit, from an offer and the position after it.
inline fn Search.holds_to(
  edit self,
  offer: Offer,
  corridors: [Corridor],
  fields: Int,
  limit: Int,
  edit stack: [Corridor],
) -> Bool {
  if @reaches(corridors, fields, limit - offer.fields + 2, edit stack) { return false }
  offer.decline_cost == 0
    or @reaches(corridors, fields, offer.fields - 2 * offer.decline_cost - limit, edit stack)
}
