// Solves an endgame that has only chains and loops. The search uses it when a loop is odd, which
// formula.stet doesn't cover.
//
// They come in three kinds, by what it costs to decline them. Of two of a kind, it's never worse to
// open the shorter: swapping them moves a few fields from the present offer to a later one, where
// they can cost the opener no more. So a position is just how many of each kind are left, and a
// table holds them all.
import ./corridor { Corridor, Offer, offer_of }

// The lists are kept so that solving another endgame doesn't allocate.
pub type Chains { kinds: [List<Offer>; 3], gains: List<Int> }

pub fn Chains.new() -> Chains { Chains { kinds: [[], [], []], gains: [] } }

// Returns which of the three kinds an independent corridor is.
pub inline fn kind_of(corridor: Corridor) -> Int { offer_of(corridor).decline_cost / 2 }

// Takes sorted chains and loops, and returns the number of positions that `gain` will look at.
pub fn Chains.load(edit self, corridors: [Corridor]) -> Int {
  for edit offers in @kinds { offers.clear() }
  for corridor in reverse corridors { @kinds[kind_of(corridor)].push(offer_of(corridor)) }

  // The table has no dimension for the first kind, so that should be the most numerous.
  for other in 1..3 {
    if @kinds[other].size > @kinds[0].size { @kinds.swap(0, other) }
  }

  (@kinds[0].size + 1).saturating_mul((@kinds[1].size + 1) * (@kinds[2].size + 1))
}

// Returns the gain of the player who has to open one of the corridors that were loaded.
pub fn Chains.gain(edit self) -> Int {
  width = @kinds[2].size + 1
  @gains.clear()
  @gains.grow_to((@kinds[1].size + 1) * width, 0)

  // The cell for j and k holds the gain when the i, j and k longest of each kind are left. Until
  // it's overwritten, it holds the one for i - 1.
  for i in 0..=@kinds[0].size {
    for j in 0..=@kinds[1].size {
      for k in 0..width {
        at = j * width + k
        var least = if i + j + k == 0 { 0 } else { Int.max_value() }
        if i > 0 { least = min(least, @kinds[0][i - 1].gain(@gains[at])) }
        if j > 0 {
          least = min(least, @kinds[1][j - 1].gain(@gains[at - width]))
        }

        if k > 0 { least = min(least, @kinds[2][k - 1].gain(@gains[at - 1])) }
        @gains[at] = -least
      }
    }
  }

  @gains[@gains.size - 1]
}
