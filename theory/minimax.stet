// The plain search, which tries every fence and knows nothing of chains. It defines the margin.
import ../rules/layout { Layout }
import ./taking { open_total }

// Returns how many more of the open fields the player to move gets than the other one.
pub spec fn gain(layout: Layout) -> Int {
  opaque

  decreases (open_total(layout), 2, 0)

  fence = best_fence(layout, layout.open.size) else return 0
  gain_of_move(layout, fence)
}

// The same, if the player begins with this fence.
pub spec fn gain_of_move(layout: Layout, fence: Int) -> Int {
  require layout.is_open(fence)
  decreases (open_total(layout), 0, 0)

  (closed, later) = (layout.closes(fence), gain(layout.draw(fence)))
  if closed > 0 { closed + later } else { -later }
}

// Returns the best of the open fences below `end`.
spec fn best_fence(layout: Layout, end: Int) -> Int? {
  decreases (open_total(layout), 1, end)
  claim if result is some(fence) { layout.is_open(fence) }

  if end <= 0 { return none }
  (earlier, fence) = (best_fence(layout, end - 1), end - 1)
  if not layout.is_open(fence) { return earlier }
  rival = earlier else return fence
  if gain_of_move(layout, rival) >= gain_of_move(layout, fence) { rival } else { fence }
}

// Returns a move that achieves the gain.
pub spec fn a_best_move(layout: Layout) -> Int? {
  opaque

  claim (result is none) == layout.is_over()
  claim match result {
    some(fence) => layout.is_open(fence) and gain_of_move(layout, fence) == gain(layout)
    none => gain(layout) == 0
  }

  prove every fence in 0..layout.open.size {
    if layout.is_open(fence) { best_fence(layout, layout.open.size) is not none }
  } by {
    best_so_far(layout, layout.open.size, fence)
  }

  unfold gain(layout)
  best_fence(layout, layout.open.size)
}

pub proof fn no_move_does_better(layout: Layout, fence: Int) {
  require layout.is_open(fence)
  claim gain_of_move(layout, fence) <= gain(layout)

  best_so_far(layout, layout.open.size, fence)
}

proof fn best_so_far(layout: Layout, end: Int, fence: Int) {
  require layout.is_open(fence), fence < end
  claim best_fence(layout, end) is some(best)
    and gain_of_move(layout, fence) <= gain_of_move(layout, best)

  if fence < end - 1 { best_so_far(layout, end - 1, fence) }
}
