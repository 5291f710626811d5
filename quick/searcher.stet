// Searches the positions of one board. It answers with bounds, as solver/search.stet explains.
import ../solver/budget { Budget, GaveUp }
import ../solver/corridor { Offer }
import ./board { Board, Key, Position, Slot, Slots, each_slot, first_of, only, rest_of, slot_count }
import ./choices { History, is_dominated }
import ./control { Control }
import ./shapes { Shapes, unbounded }
import ./table { Table, max_bound, pool_bits }

pub type Searcher {
  pub board: Board,
  pub readonly budget: Budget,
  table: Table,
  control: Control,
  pub shapes: Shapes,
  history: History,
  // Scratch space for the keys of one position's moves.
  keys: [Key; slot_count],
}

// The table has first call on memory. A search that outgrows this much relies on the shapes.
const max_table_bytes = 64 << 20

pub fn Searcher.new(max_bytes: Size) -> Searcher {
  table_bytes = min(max_bytes / 4 * 3, max_table_bytes)
  control_bytes = max_bytes / 16
  Searcher {
    board: Board.new(),
    budget: Budget.new(),
    table: Table.new(table_bytes),
    control: Control.new(control_bytes),
    shapes: Shapes.new(max_bytes - table_bytes - control_bytes),
    history: History.new(),
    keys: [Key {}; slot_count],
  }
}

// Forgets whatever depends on the pieces.
pub fn Searcher.clear(edit self) {
  @table.clear()
  @control.clear()
  @history = History.new()
}

// Asks whether a move reaches the target, if it makes this offer and leaves `next`.
pub data Question { offer: Offer, next: Position, target: Int }

// Returns a bound, or none if that takes more than max_positions. The board then has to be loaded
// again.
pub fn Searcher.attempt(edit self, question: Question, max_positions: Int) -> Int? {
  @budget = Budget.new(max_positions)
  @bound_move(question.offer, question.next, question.target) catch GaveUp {} { return none }
}

// The table's widest bounds, even or odd, can settle a target that's this far from 0. Further out,
// the bounds of a key with no entry would seem to settle it.
const reach = max_bound - 1

inline fn is_in_reach(target: Int) -> Bool { -reach <= target <= reach }

// The table's entries are too small for a chain, a loop or a target of hundreds of fields. Those
// are left to the shapes.
inline fn is_for_table(key: Key, target: Int) -> Bool {
  key.pool.bits >> pool_bits == 0 and is_in_reach(target)
}

// Returns whether the table can be asked about what any short corridor leaves. Unlike is_for_table,
// this ignores the pool. Only storing a pool that's too wide would do harm: looking one up matches
// no entry, and so settles no target that's in reach.
inline fn are_short_moves_in_reach(target: Int) -> Bool {
  claim if result {
    every length in 0..=2 { is_in_reach(2 - target - length) }
  }

  2 - reach <= target <= reach
}

// Bounds the gain of a position, from the table if it can.
inline fn Searcher.bound_position(edit self, at: Position, target: Int) -> Int {
  if is_for_table(at.key, target) {
    known = @table.find(at.key)
    if known.low >= target { return known.low }
    if known.high < target { return known.high }

    // allow(may-not-terminate): each level has one opening fewer, and a board limits their number.
    if not @shapes.is_worth_asking(at) { return @work_out(at, target) }
  }

  @recall_or_work_out(at, target)
}

// Puts a bound in the table. One that's too wide is weakened, but still settles its target.
inline fn Searcher.remember(edit self, key: Key, target: Int, bound: Int) {
  if not is_for_table(key, target) { return }
  widest = reach + (bound & 1)
  @table.tighten(key, bound.clamp(-widest, widest), is_low: bound >= target)
}

simd fn Searcher.recall_or_work_out(edit self, at: Position, target: Int) -> Int fails GaveUp {
  // Control settles most of these, for far less than a lookup would cost.
  if @control.bound(edit @board, at, target) is some(bound) {
    @remember(at.key, target, bound)
    return bound
  }

  (shape, known) = @shapes.look_up(@board, at)
  @budget.spend_on_look(shape.size)
  is_settled = known.low >= target or known.high < target
  @shapes.note(is_settled)
  if is_settled {
    bound = if known.low >= target { known.low } else { known.high }
    @remember(at.key, target, bound)
    return bound
  }

  searched_before = @budget.searched
  best = @try_moves(at, target)
  @remember(at.key, target, best)
  @shapes.remember(shape, known.settling(target, best), @budget.searched - searched_before)
  best
}

// `simd` is for the instructions that count and find bits.
simd fn Searcher.work_out(edit self, at: Position, target: Int) -> Int fails GaveUp {
  best = @control.bound(edit @board, at, target) else @try_moves(at, target)
  @remember(at.key, target, best)
  best
}

inline fn Searcher.try_moves(edit self, at: Position, target: Int) -> Int {
  @budget.spend(1)
  best = @try_short_corridors(at, target)
  if best >= target { best } else { max(best, @try_the_rest(at, target)) }
}

// All of these moves are looked up before any is made, since one may be known to be good enough.
// The processor can then also wait for all of their entries at once. Returns the best bound that
// the table has, and the moves that it doesn't settle.
inline fn Searcher.look_up_short_corridors(edit self, at: Position, target: Int) -> (Int, Slots) {
  var best = -unbounded, untried = at.short & ~at.rings, left = untried
  if not are_short_moves_in_reach(target) { return (best, untried) }

  if at.key.pool.open_short() is some((_, pool)) {
    @table.prefetch(Key { pieces: at.key.pieces, pool })
  }

  each_slot(left, slot => {
    key = @board.key_after(at, slot)
    @table.prefetch(key)
    @keys[slot] = key
  })

  while left != 0 {
    slot = first_of(left)
    left = rest_of(left)
    length = Int(@board.passages[slot].length)
    known = @table.find(@keys[slot])
    (least, most) = (-length - known.high, -length - known.low)
    if least >= target { return (least, 0) }

    best = max(best, if most < target { most } else { -unbounded })
    untried ^= u64(Int(most < target)) << slot
  }

  (best, untried)
}

inline fn Searcher.try_short_corridors(edit self, at: Position, target: Int) -> Int {
  (known, unsettled) = @look_up_short_corridors(at, target)
  if known >= target { return known }

  var best = known, untried = unsettled, ranks = [u16(0); slot_count], first = u16.max_value()
  each_slot(untried, slot => {
    ranks[slot] = @history.rank(@board, at, slot)
    first = min(first, ranks[slot])
  })

  while untried != 0 {
    slot = Int(first % slot_count)
    untried ^= only(slot)
    if not is_dominated(@board, at, slot) {
      length = Int(@board.passages[slot].length)
      next = @board.open(at, slot)
      later = @bound_position(next, 2 - target - length)
      @board.undo(slot)
      best = max(best, -length - later)
      @history.note(slot, best >= target)
      if best >= target { break }
    }

    first = u16.max_value()
    each_slot(untried, other => { first = min(first, ranks[other]) })
  }

  best
}

inline fn Searcher.try_the_rest(edit self, at: Position, target: Int) -> Int {
  // Opening a chain of three or more always loses, so it's only tried for a target below 0.
  var best = if target >= 0 { (target & 1) - 2 } else { -unbounded }
  if at.key.pool.open_short() is some((offer, pool)) {
    later = @bound_position(at.after_offer(offer, pool), 2 - target - offer.fields)
    best = max(best, -offer.fields - later)
  }

  var left = (at.short & at.rings) | (if target < 0 { at.live & ~at.short } else { 0 })
  while left != 0 and best < target {
    slot = first_of(left)
    left = rest_of(left)
    if not is_dominated(@board, at, slot) { best = max(best, @bound_by_opening(at, slot, target)) }
  }

  if best < target < 0 and at.key.pool.open_chain() is some((offer, pool)) {
    best = max(best, @bound_move(offer, at.after_offer(offer, pool), target))
  }

  if best < target and at.key.pool.open_loop() is some((offer, pool)) {
    best = max(best, @bound_move(offer, at.after_offer(offer, pool), target))
  }

  best
}

// Given a choice, the opponent does at least as well as the average of the two plans. The target is
// only here for its parity.
inline fn ceiling(offer: Offer, target: Int) -> Int {
  if offer.decline_cost == 0 { return unbounded }
  offer.decline_cost - offer.fields - ((target + offer.fields) & 1)
}

inline fn Searcher.bound_by_opening(edit self, at: Position, slot: Slot, target: Int) -> Int {
  offer = @board.offer(at, slot)
  if ceiling(offer, target) < target { return ceiling(offer, target) }

  next = @board.open(at, slot)
  bound = @bound_move(offer, next, target)
  @board.undo(slot)
  bound
}

// Bounds the gain of one move. To reach the target, it has to do so whether the opponent declines
// the offer or takes it all.
simd fn Searcher.bound_move(edit self, offer: Offer, next: Position, target: Int) -> Int
    fails GaveUp {
  if ceiling(offer, target) < target { return ceiling(offer, target) }

  too_much = 2 - target - offer.fields
  if offer.decline_cost == 0 { return -offer.fields - @bound_position(next, too_much) }

  lost = offer.fields - 2 * offer.decline_cost
  if is_for_table(next.key, target + lost) and is_for_table(next.key, too_much) {
    known = @table.find(next.key)
    if known.high - lost < target { return known.high - lost }
    if known.low >= too_much { return -offer.fields - known.low }
  }

  // The opponent's likelier plan comes first, since the other isn't needed if it works.
  var worst = unbounded, takes = next.short != 0 or next.key.pool.open_short() is not none
  for _ in 0..2 {
    later = @bound_position(next, if takes { too_much } else { target + lost })
    worst = min(worst, if takes { -offer.fields - later } else { later - lost })
    if worst < target { break }
    takes = not takes
  }

  worst
}
