// Searches a position that fits on a board. It asks the same questions as solver/search.stet, which
// explains gains, targets and bounds, and it spends that search's allowance.
import hint
import ../solver/corridor { Corridor, Offer, is_independent, offer_of }
import ../solver/reduce { Reduced }
import ../solver/search { GaveUp, Search }
import ../solver/sheet { Sheet }
import ./board { Board, Key, Position, Slot, Slots, each_slot, first_of, only, rest_of, slot_count }
import ./choices { History, is_dominated }
import ./control { Control }
import ./pieces { Origin, piece_count }
import ./pool { max_fields }
import ./shapes { Shapes }
import ./table { Table, unbounded }
import ../solver/memo { Bounds }

pub type Quick {
  origin: Origin,
  board: Board,
  table: Table,
  control: Control,
  shapes: Shapes,
  history: History,
  // Scratch space for the keys of one position's moves.
  keys: [Key; slot_count],
}

pub fn Quick.new(max_bytes: Size) -> Quick {
  Quick {
    origin: Origin.empty(),
    keys: [Key {}; slot_count],
    shapes: Shapes.new(),
    history: History.new(),
    board: Board.new(),
    table: Table.new(max_bytes / 2),
    control: Control.new(max_bytes / 2),
  }
}

// The position that was last loaded. `tangle` leaves out its chains and loops.
pub type Root { corridors: [Corridor], pieces: List<u64>, tangle: Position, fields: Int }

// Puts a position's corridors on the board, or returns none if they don't fit.
pub fn Quick.load(edit self, sheet: Sheet, reduced: Reduced, fields: Int) -> Root? {
  if fields > max_fields or reduced.corridors.sum(piece_count) > slot_count { return none }

  pieces = @origin.split(sheet, reduced) else @start_from(sheet, reduced)
  tangle = @board.load(reduced.corridors, pieces)
  Root { corridors: reduced.corridors, pieces, tangle, fields }
}

fn Quick.start_from(edit self, sheet: Sheet, reduced: Reduced) -> List<u64> {
  @origin = Origin.of(sheet, reduced)
  @table.clear()
  @history = History.new()
  @control.clear()
  @origin.split(sheet, reduced) else panic("a position is made of its own pieces")
}

fn Root.position(self, left_out: Int? = none) -> Position {
  var at = @tangle
  for index, corridor in @corridors {
    if is_independent(corridor) and left_out != index { at.add_to_pool(corridor) }
  }

  at
}

pub fn Quick.gain(edit self, edit search: Search, root: Root) -> Int fails GaveUp {
  at = root.position()
  var low = -root.fields, high = root.fields, guess = root.fields % 2
  while low < high {
    decreases high - low

    target = min(max(guess, low + 2), high)
    guess = @bound(edit search, at, target)
    if guess >= target { low = guess } else { high = guess }
  }

  low
}

// Returns the first of the corridors whose opening achieves the position's gain.
pub fn Quick.best_opening(edit self, edit search: Search, root: Root, gain: Int) -> Int
    fails GaveUp {
  at = root.position()
  for index, corridor in root.corridors {
    if index > 0 and corridor == root.corridors[index - 1] { continue }

    bound = if is_independent(corridor) {
      @bound_after(edit search, offer_of(corridor), root.position(left_out: index), gain)
    } else {
      @bound_by_opening(edit search, at, first_of(root.pieces[index]), gain)
    }

    if bound >= gain { return index }
  }

  panic("no opening achieves the gain")
}

inline fn Quick.bound(edit self, edit search: Search, at: Position, target: Int) -> Int {
  known = @table.find(at.key)
  if known.low >= target { return known.low }
  if known.high < target { return known.high }

  // allow(may-not-terminate): each level has fewer corridors, and a board limits their number.
  if @shapes.is_worth_asking(at) { return @recall_or_work_out(edit search, at, target) }
  @work_out(edit search, at, target)
}

simd fn Quick.recall_or_work_out(edit self, edit search: Search, at: Position, target: Int) -> Int
    fails GaveUp {
  hint.no_inline()
  (shape, known) = @shapes.look_up(edit search, @board, at)
  is_settled = known.low >= target or known.high < target
  @shapes.note(is_settled)
  if is_settled {
    bound = if known.low >= target { known.low } else { known.high }
    @table.tighten(at.key, bound, is_low: bound >= target)
    return bound
  }

  searched_before = search.searched
  best = @work_out(edit search, at, target)
  bounds = if best >= target {
    Bounds { ..known, low: best }
  } else {
    Bounds { ..known, high: best }
  }

  search.remember(shape, bounds, search.searched - searched_before)
  best
}

// `simd` is for the instructions that count and find bits.
simd fn Quick.work_out(edit self, edit search: Search, at: Position, target: Int) -> Int
    fails GaveUp {
  best =
    @control.bound(edit search, edit @board, at, target) else @try_moves(edit search, at, target)
  @table.tighten(at.key, best, is_low: best >= target)
  best
}

inline fn Quick.try_moves(edit self, edit search: Search, at: Position, target: Int) -> Int {
  search.spend(1)
  best = @try_short_corridors(edit search, at, target)
  if best >= target { best } else { max(best, @try_the_rest(edit search, at, target)) }
}

// All of these moves are looked up before any is made, since one may be known to be good enough.
// The processor can then also wait for all of their entries at once.
inline fn Quick.try_short_corridors(
  edit self,
  edit search: Search,
  at: Position,
  target: Int,
) -> Int {
  var best = -unbounded, untried: Slots = 0, left = at.short & ~at.rings
  if at.key.pool.open_short() is some((_, pool)) {
    @table.prefetch(Key { pieces: at.key.pieces, pool })
  }

  var ranks = [u16(0); slot_count], first = u16.max_value()
  each_slot(left, slot => {
    key = @board.key_after(at, slot)
    @table.prefetch(key)
    @keys[slot] = key
    ranks[slot] = @history.rank(@board, at, slot)
  })

  while left != 0 {
    slot = first_of(left)
    left = rest_of(left)
    length = Int(@board.passages[slot].length)
    known = @table.find(@keys[slot])
    (least, most) = (-length - known.high, -length - known.low)
    if least >= target { return least }

    best = max(best, if most < target { most } else { -unbounded })
    untried |= u64(Int(most >= target)) << slot
    first = min(first, if most < target { u16.max_value() } else { ranks[slot] })
  }

  while untried != 0 {
    slot = Int(first % slot_count)
    untried ^= only(slot)
    if not is_dominated(@board, at, slot) {
      length = Int(@board.passages[slot].length)
      next = @board.open(at, slot)
      best = max(best, -length - @bound(edit search, next, 2 - target - length))
      @board.undo(slot)
      @history.note(slot, best >= target)
      if best >= target { break }
    }

    first = u16.max_value()
    each_slot(untried, other => { first = min(first, ranks[other]) })
  }

  best
}

inline fn Quick.try_the_rest(edit self, edit search: Search, at: Position, target: Int) -> Int {
  // Opening a chain of three or more always loses, so it's only tried for a target below 0.
  var best = if target >= 0 { (target & 1) - 2 } else { -unbounded }
  if at.key.pool.open_short() is some((offer, pool)) {
    later = @bound(edit search, at.after_offer(offer, pool), 2 - target - offer.fields)
    best = max(best, -offer.fields - later)
  }

  var left = (at.short & at.rings) | (if target < 0 { at.live & ~at.short } else { 0 })
  while left != 0 and best < target {
    slot = first_of(left)
    left = rest_of(left)
    if not is_dominated(@board, at, slot) {
      best = max(best, @bound_by_opening(edit search, at, slot, target))
    }
  }

  if best < target < 0 and at.key.pool.open_chain() is some((offer, pool)) {
    best = max(best, @bound_after(edit search, offer, at.after_offer(offer, pool), target))
  }

  if best < target and at.key.pool.open_loop() is some((offer, pool)) {
    best = max(best, @bound_after(edit search, offer, at.after_offer(offer, pool), target))
  }

  best
}

// Given a choice, the opponent does at least as well as the average of the two plans. The target is
// only here for its parity.
inline fn ceiling(offer: Offer, target: Int) -> Int {
  if offer.decline_cost == 0 { return unbounded }
  offer.decline_cost - offer.fields - ((target + offer.fields) & 1)
}

inline fn Quick.bound_by_opening(
  edit self,
  edit search: Search,
  at: Position,
  slot: Slot,
  target: Int,
) -> Int {
  offer = @board.offer(at, slot)
  if ceiling(offer, target) < target { return ceiling(offer, target) }

  next = @board.open(at, slot)
  bound = @bound_after(edit search, offer, next, target)
  @board.undo(slot)
  bound
}

// Bounds the gain of one move. To reach the target, it has to do so whether the opponent declines
// the offer or takes it all.
simd fn Quick.bound_after(
  edit self,
  edit search: Search,
  offer: Offer,
  next: Position,
  target: Int,
) -> Int fails GaveUp {
  if ceiling(offer, target) < target { return ceiling(offer, target) }

  too_much = 2 - target - offer.fields
  if offer.decline_cost == 0 { return -offer.fields - @bound(edit search, next, too_much) }

  lost = offer.fields - 2 * offer.decline_cost
  known = @table.find(next.key)
  if known.high - lost < target { return known.high - lost }
  if known.low >= too_much { return -offer.fields - known.low }

  // The opponent's likelier plan comes first, since the other isn't needed if it works.
  var worst = unbounded, takes = next.short != 0 or next.key.pool.open_short() is not none
  for _ in 0..2 {
    later = @bound(edit search, next, if takes { too_much } else { target + lost })
    worst = min(worst, if takes { -offer.fields - later } else { later - lost })
    if worst < target { break }
    takes = not takes
  }

  worst
}
