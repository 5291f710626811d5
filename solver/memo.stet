// Remembers what's known about reduced positions. A position is its own key, so an entry holds for
// any game on any map.
import ./corridor { Corridor }

// The gain of the player to move lies in low..=high.
pub data Bounds { low: Int, high: Int }

pub type Memo { entries: Map<List<Corridor>, Bounds> }

pub fn Memo.new() -> Memo { Memo { entries: Map() } }

pub fn Memo.find(self, corridors: [Corridor]) -> Bounds? { @entries.get(corridors) }

pub fn Memo.store(edit self, corridors: [Corridor], bounds: Bounds) {
  @entries[copy corridors] = bounds
}
