// Counts the positions that have been worked out rather than remembered, and limits them. Large
// ones count as several.

// The search reached its limit before it had an answer.
pub data GaveUp {}

pub GaveUp is Shown {
  fn text(self) -> Text { "the position wasn't solved within max_positions" }
}

// `limit` is the most that `searched` may reach.
pub type Budget { pub readonly searched: Int, pub readonly limit: Int }
  claim @searched <= @limit

pub fn Budget.new(limit: Int = Int.max_value()) -> Budget {
  require limit >= 0

  Budget { searched: 0, limit }
}

pub fn Budget.allow(edit self, max_positions: Size?) {
  @limit = if max_positions is some(count) { @searched + count } else { Int.max_value() }
}

pub fn Budget.left(self) -> Int { @limit - @searched }

pub inline fn Budget.spend(edit self, positions: Int) fails GaveUp {
  if positions > @left() { fail GaveUp {} }
  @searched += positions
}

// Sorting and looking up this many corridors takes as long as working out a few small positions.
pub const many_corridors = 32

// Counts one look at a position, which is free unless it has many corridors. Without this, a limit
// would allow a wait that grows with the size of the position.
pub inline fn Budget.spend_on_look(edit self, corridor_count: Size) fails GaveUp {
  @spend(corridor_count / many_corridors)
}
