// Searches reduced positions. A position's gain is how many more of its fields the player to move
// gets than the other one.
//
// The search only ever asks whether a gain reaches a target, which the first good enough move
// settles. It answers with a bound: the gain is at least an answer that reaches the target, and at
// most one that doesn't. Gains, targets and bounds all have the same parity as the number of
// fields.
import ./budget { Budget, GaveUp }
import ./chains { Chains }
import ./corridor { Corridor, is_independent }
import ./labels { Labeler }
import ./memo { Bounds, Memo }
import ./moves { MoveLister, index_of }
import ./opening { open }

pub type Search {
  memo: Memo,
  chains: Chains,
  labeler: Box<Labeler>,
  lister: Box<MoveLister>,
  pub budget: Budget,
}

pub fn Search.new(memo_bytes: Size) -> Search {
  Search {
    memo: Memo.new(memo_bytes),
    chains: Chains.new(),
    labeler: Labeler.new(),
    lister: MoveLister.new(),
    budget: Budget.new(),
  }
}

// Returns the gain of a position whose corridors and junctions have this many fields.
pub fn Search.gain(edit self, corridors: [Corridor], fields: Int) -> Int fails GaveUp {
  var position = copy corridors, stack = stack_for(corridors), low = -fields, high = fields
  @labeler.normalize(edit position)
  while low < high {
    decreases high - low

    target = high - (high - low) / 4 * 2
    bound = @bound(position, fields, target, edit stack)
    if bound >= target { low = bound } else { high = bound }
  }

  low
}

// Returns the shortest of the sorted corridors whose opening achieves the position's gain.
pub fn Search.best_opening(edit self, corridors: [Corridor], fields: Int, gain: Int) -> Int
    fails GaveUp {
  var stack = stack_for(corridors)
  count = @lister.list(corridors, edit stack)
  for index in stack[..count].map(index_of).sorted() {
    if @bound_by_opening(corridors, index, fields, gain, edit stack) >= gain { return index }
  }

  panic("no opening achieves the gain")
}

// Each level of the search keeps its moves and one position on the stack, and has fewer corridors
// than the last. Chains and loops alone need no levels.
fn stack_for(corridors: [Corridor]) -> List<u64> {
  size = corridors.size
  List.filled(if corridors.all(is_independent) { size } else { size * (size + 1) }, 0)
}

fn Search.bound(
  edit self,
  corridors: [Corridor],
  fields: Int,
  target: Int,
  edit stack: [u64],
) -> Int {
  if target <= -fields { return -fields }
  if target > fields { return fields }

  var known = @memo.find(corridors) else Bounds { low: -fields, high: fields }
  if known.low >= target { return known.low }
  if known.high < target { return known.high }

  searched_before = @budget.searched
  var best = -fields
  if corridors.all(is_independent) {
    @budget.spend(@chains.load(corridors))
    best = @chains.gain()
    known = Bounds { low: best, high: best }
  } else {
    @budget.spend(1)
    count = @lister.list(corridors, edit stack)
    for at in 0..count {
      index = index_of(stack[at])
      best = max(best, @bound_by_opening(corridors, index, fields, target, edit stack[count..]))
      if best >= target { break }
    }

    if best >= target { known.low = best } else { known.high = best }
  }

  @memo.store(corridors, known, @budget.searched - searched_before)
  best
}

// Bounds the gain of one move. To reach the target, it has to do so whether the opponent declines
// the offer or takes it all.
inline fn Search.bound_by_opening(
  edit self,
  corridors: [Corridor],
  index: Int,
  fields: Int,
  target: Int,
  edit stack: [u64],
) -> Int {
  (offer, size) = open(corridors, index, edit stack[..corridors.size])
  fields_left = fields - offer.fields

  // Given a choice, the opponent does at least as well as the average of the two plans.
  if offer.decline_cost > 0 {
    ceiling = offer.decline_cost - offer.fields - fields_left % 2
    if ceiling < target { return ceiling }
  }

  @labeler.normalize(edit stack[..size])
  var if_declined = fields
  if offer.decline_cost > 0 {
    lost = offer.fields - 2 * offer.decline_cost

    // allow(may-not-terminate): each level has fewer corridors, and reduce limits their number.
    if_declined = @bound(stack[..size], fields_left, target + lost, edit stack[size..]) - lost
    if if_declined < target { return if_declined }
  }

  too_much = 2 - target - offer.fields
  if_taken = -offer.fields - @bound(stack[..size], fields_left, too_much, edit stack[size..])
  min(if_declined, if_taken)
}
