// Positions from partway through games on large grids, with a chosen number of corridors left.
import fences { Game, Grid }
import random { Rng }
import ../../samples/openings { safe_opening }
import ../../solver/captures { take_all }
import ../../solver/corridor { is_independent }
import ../../solver/reduce { reduce }
import ../../solver/sheet { Sheet }

// Plays on from when no safe move is left, until no more than `most` corridors end at junctions.
// Each move opens one of the shortest `share` of those, and everything is taken.
pub fn played_down(edit rng: Rng, grid: Grid, most: Int, share: F64) -> Game {
  map = grid.map()
  var game = Game.replay(map, safe_opening(edit rng, map, none))
  loop {
    var sheet = Sheet.new(game)
    for fence in take_all(edit sheet).moves { game.draw(fence) }

    reduced = reduce(sheet)
    var openings = List<Int>()
    for index, corridor in reduced.corridors {
      if not is_independent(corridor) { openings.push(reduced.openings[index]) }
    }

    if openings.size <= most { return game }

    // Far from the goal, it saves time to open several before looking again.
    choices = (F64(openings.size) * share).to_int_clamped(1, openings.size)
    for _ in 0..=(openings.size - most) / 12 {
      fence = openings[rng.below(choices)]
      if game.is_open(fence) { game.draw(fence) }
    }
  }
}
