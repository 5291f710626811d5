// Random openings on any map.
import fences { FieldMap, Game }
import random { Rng }

// Picks fences at random from those that give no field away, until it has `count` or none is left.
pub fn safe_opening(edit rng: Rng, map: FieldMap, count: Int?) -> List<Int> {
  var game = Game.new(map), drawn = List<Int>()
  var order = game.open_fences()
  rng.shuffle(edit order)
  for fence in order {
    if count != drawn.size and fewest_open(game, fence) > 2 {
      game.draw(fence)
      drawn.push(fence)
    }
  }

  drawn
}

// Returns the fewest open fences that a field beside this fence has.
pub fn fewest_open(game: Game, fence: Int) -> Int {
  (first, second) = game.map.fences[fence].fields()
  min(game.open_count(first), game.open_count(second else first))
}
