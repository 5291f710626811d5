// Works out the gain of an endgame of chains and loops from a few totals, if no loop has an odd
// length. That covers every one that a square grid can have. The formula for the long ones is from
// Daniel Allcock's "Best play in Dots and Boxes endgames".
part proofs/formula

import ./corridor { Corridor, Offer, is_loop, length_of }

// Returns the gain of the player who has to open one of these, or none if a loop is odd.
pub fn gain_by_formula(corridors: [Corridor]) -> Int? {
  var totals = Totals {}
  for corridor in corridors {
    length = length_of(corridor)
    if is_loop(corridor) and length % 2 == 1 { return none }

    if length == 1 {
      totals.has_one = not totals.has_one
    } else if length == 2 {
      totals.has_two = not totals.has_two
    } else {
      totals.fields += length
      if is_loop(corridor) {
        if length == 4 { totals.fours += 1 } else { totals.longer_loops += 1 }
      } else {
        if length == 3 { totals.threes += 1 } else { totals.longer_chains += 1 }
      }
    }
  }

  totals.gain()
}

// Equal offers of one or two cancel out. `fields` leaves them out, and counts all the others.
data Totals {
  has_one: Bool = false,
  has_two: Bool = false,
  threes: Int = 0,
  longer_chains: Int = 0,
  fours: Int = 0,
  longer_loops: Int = 0,
  fields: Int = 0,
}

// The short offers are made first, from the shortest up.
fn Totals.gain(self) -> Int {
  var gain = -@worth_of_control()
  if @has_two { gain = -2 - gain }
  if @has_one { gain = -1 - gain }
  gain
}

// Returns the gain of the player who doesn't have to open the first long chain or loop.
fn Totals.worth_of_control(self) -> Int {
  if @fields == 0 { return 0 }

  // This is what they get by declining all but the last. If it's enough, they do just that.
  (chains, loops) = (@threes + @longer_chains, @fours + @longer_loops)
  saved_at_end = if chains == 0 { 8 } else if loops > 0 and @longer_chains == 0 { 6 } else { 4 }
  kept = @fields - 4 * chains - 8 * loops + saved_at_end
  if kept >= 2 { return kept }

  // Otherwise control changes hands, and the game is close.
  is_two_threes_and_a_four = @threes == 2 and @fields == 10
  if kept == 0 and @fours > 0 and not is_two_threes_and_a_four { return 0 }
  if @threes > 1 or (@threes == 1 and @fields % 4 != 3) { return 2 - @fields % 2 }
  if kept + 4 * @fours >= 2 { return ((kept + 4).floor_mod(8) - 4).abs() }
  if @fields % 4 == 2 { return 2 }
  if @fours % 2 == 1 { @fields % 2 } else { 4 - @fields % 2 }
}
