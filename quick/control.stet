// Works out who can keep control of a position, and the least that doing so is worth.
//
// A player has control if they never need to make an offer that can be declined. Whoever is made
// such an offer has it, since they choose who moves next. Until then it's a game in which the last
// move wins, known as Nimstring, and that has a nimber: the player to move has control unless it's
// 0. That's far quicker to find than a gain, as each cluster of short corridors has its own.
import ./board { Board, Key, Passage, Position, Slots, each_slot, first_of, only, rest_of }
import ./table { Table }
import ./worth { loop_cost, opening_cost }

// The work doubles with each corridor of a cluster, and triples with each cycle.
const max_cluster = 6
const max_cycles = 6

// Larger tables save less work than they cost in cache misses.
const max_table_bytes = 256 << 10

// Each table keeps its numbers as low bounds.
pub type Control { nimbers: Table, loops: Table }

pub fn Control.new(max_bytes: Size) -> Control {
  Control {
    nimbers: Table.new(min(max_bytes / 2, max_table_bytes)),
    loops: Table.new(min(max_bytes / 2, max_table_bytes)),
  }
}

pub fn Control.clear(edit self) {
  @nimbers.clear()
  @loops.clear()
}

// Returns a bound that settles whether the gain reaches the target, if control is enough for that.
//
// Each opening costs the player in control at most two fields, or four if it's of a loop, whether
// they decline it or make it themselves. The last costs nothing, or else the one before it does.
// A position's worth counts all of that, apart from the last opening and the loops still to form.
pub inline fn Control.bound(edit self, edit board: Board, at: Position, target: Int) -> Int? {
  if at.key == Key {} { return 0 }

  // A bound below 0 would be true too, but it seldom settles enough to pay for finding it.
  needed = max(min(target, 2 - target), 0)
  var assured = at.worth() + opening_cost
  if assured < needed { return none }

  assured -= loop_cost * @most_loops_in(board, at.links & at.live, at.links)
  if assured < needed { return none }

  nimber = try @nimber(edit board, at, at.short)
  if nimber == at.key.pool.short_count() % 2 {
    return if -assured < target { -assured } else { none }
  }

  // Without a junction there may be just one opening left, and none before it.
  if assured >= target and at.live != 0 { assured } else { none }
}

// Returns the nimber of some whole clusters.
simd fn Control.nimber(edit self, edit board: Board, at: Position, short: Slots) -> Int? {
  var total = 0, left = short
  while left != 0 {
    (cluster, pieces) = board.cluster(at, first_of(left))
    if cluster.count_ones() > max_cluster { return none }

    left ^= cluster
    var nimber = @nimbers.find(Key { pieces }).low
    if nimber < 0 {
      // allow(may-not-terminate): each level has a smaller cluster.
      nimber = @work_out_nimber(edit board, at, cluster)
      @nimbers.tighten(Key { pieces }, nimber, is_low: true)
    }

    total ^= nimber
  }

  total
}

// A nimber is the least number that no move leads to.
simd fn Control.work_out_nimber(edit self, edit board: Board, at: Position, cluster: Slots) -> Int {
  var reached: u64 = 0, left = cluster
  while left != 0 {
    slot = first_of(left)
    left = rest_of(left)
    if board.offer(at, slot).decline_cost > 0 { continue }

    next = board.open(at, slot)
    nimber = @nimber(edit board, next, next.short & cluster) else panic("clusters only shrink")
    board.undo(slot)

    // A short chain that the move cuts off has a nimber of 1.
    cut_off = (at.key.pool.short_count() + next.key.pool.short_count()) % 2
    reached |= u64(1) << (nimber ^ cut_off)
  }

  (~reached).trailing_zeros()
}

// Returns at least the most loops that could be made of some links. No two can share a junction.
inline fn Control.most_loops(edit self, board: Board, links: Slots) -> Int {
  var pieces: u64 = 0
  each_slot(links, slot => { pieces |= board.passages[slot].pieces })
  @most_loops_in(board, links, pieces)
}

// The same, given the links' pieces.
inline fn Control.most_loops_in(edit self, board: Board, links: Slots, pieces: u64) -> Int {
  var most = @loops.find(Key { pieces }).low
  if most < 0 {
    // allow(may-not-terminate): each level has fewer links.
    most = @count_loops(board, links)
    @loops.tighten(Key { pieces }, most, is_low: true)
  }

  most
}

simd fn Control.count_loops(edit self, board: Board, links: Slots) -> Int {
  // A dead end can't be part of a loop.
  var core = links, unchecked = links
  while unchecked != 0 {
    slot = first_of(unchecked)
    Passage { near, far, .. } = board.passages[slot]
    (a, b) = (board.at_end(near, core ^ only(slot)), board.at_end(far, core ^ only(slot)))
    unchecked = rest_of(unchecked)
    if a == 0 or b == 0 {
      core ^= only(slot)
      unchecked |= a | b
    }
  }

  if core == 0 { return 0 }

  // Take one connected part of what's left, and look for a junction with a choice of ways.
  var part: Slots = 0, reached = only(first_of(core)), junctions: u64 = 0, fork: Slots = 0
  while reached != part {
    slot = first_of(reached ^ part)
    part |= only(slot)
    for end in [board.passages[slot].near, board.passages[slot].far] {
      ways = board.at_end(end, core)
      reached |= ways
      junctions |= u64(1) << end
      fork = if ways.count_ones() > 2 { ways } else { fork }
    }
  }

  // Of any three ways at a junction, one is in no loop.
  var most = if fork == 0 { 1 } else { part.count_ones() - junctions.count_ones() + 1 }
  if 1 < most <= max_cycles {
    most = 0
    for _ in 0..3 {
      most = max(most, @most_loops(board, part & ~board.passages[first_of(fork)].pieces))
      fork = rest_of(fork)
    }
  }

  most + @most_loops(board, core ^ part)
}
