// Remembers a board's positions by their shape, as the general search does, and not by their
// pieces. That finds mirror images, parts that have changed places, and positions of other games.
//
// A lookup costs as much as working out several positions, so on most maps it's only worth it for
// large ones. But a map with many parts that are alike needs it all the way down. So the least size
// that's looked up falls with each hit, and rises with each miss.
import ../solver/corridor { Corridor }
import ../solver/labels { Labeler }
import ../solver/memo { Bounds, Memo }
import ./board { Board, Position }
import ./pool { max_fields }

// No gain is this far from 0, and nor is any target.
pub const unbounded = 4 * max_fields

// `level` is the least size, in fractions of a corridor.
pub type Shapes { memo: Memo, labeler: Box<Labeler>, level: Int }

const per_corridor = 64
const lowest = 2 * per_corridor
const highest = 24 * per_corridor
const misses_per_hit = 6

pub fn Shapes.new(max_bytes: Size) -> Shapes {
  Shapes { memo: Memo.new(max_bytes), labeler: Labeler.new(), level: highest }
}

pub inline fn Shapes.is_worth_asking(self, at: Position) -> Bool {
  at.live.count_ones() * per_corridor >= @level
}

// Returns a position's shape, and what's known about it.
pub fn Shapes.look_up(edit self, board: Board, at: Position) -> (List<Corridor>, Bounds) {
  var corridors = List<Corridor>()
  corridors.reserve(at.live.count_ones() + 8)
  board.list(at, edit corridors)
  at.key.pool.list(edit corridors)
  @labeler.normalize(edit corridors)
  known = @memo.find(corridors)
  (corridors, known else Bounds { low: -unbounded, high: unbounded })
}

pub fn Shapes.remember(edit self, shape: [Corridor], bounds: Bounds, searched: Size) {
  @memo.store(shape, bounds, searched)
}

pub fn Shapes.note(edit self, was_hit: Bool) {
  @level = if was_hit { max(@level - misses_per_hit, lowest) } else { min(@level + 1, highest) }
}
