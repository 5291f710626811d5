// Plays games of an app's size on optimized code, with one solver, and checks the advice against
// the oracle from the first turn that's in its reach.
import fences { FieldMap, Game, Grid, Solver }
import random { Rng }
import ../rules/game { lead_of }
import ../samples/openings { safe_opening }
import ../samples/tilings { Shape, random_tiling }
import ../solver/captures { take_all }
import ../solver/reduce { reduce }
import ../solver/sheet { Sheet }
import ../tests/oracle { Oracle }
import ./support/checks { check }

// The oracle's time doubles with each corridor.
const max_corridors = 20

fn is_in_reach(game: Game) -> Bool {
  var sheet = Sheet.new(game)
  _ = take_all(edit sheet)
  reduce(sheet).corridors.size <= max_corridors
}

// Returns the number of turns that it checked. One in three is followed by a move at random.
fn play(edit solver: Solver, edit rng: Rng, map: FieldMap, drawn_count: Int? = none) -> Int {
  var game = Game.replay(map, safe_opening(edit rng, map, drawn_count)), checked = 0
  var oracle = Oracle.new(game)
  while rng.choice(game.open_fences()) is some(fence) {
    advice = solver.solve(game)
    var after = copy game
    for move in advice.moves { after.draw(move) }
    if is_in_reach(game) {
      best = lead_of(game, game.turn) + oracle.gain(game)
      got = lead_of(after, game.turn) - oracle.gain(after)
      fault = "it promises {advice.margin} and gets {got}, but the margin is {best}"
      check("the advice", advice.margin == best and got == best, fault)
      checked += 1
    }

    if rng.below(3) == 0 { game.draw(fence) } else { game = after }
  }

  checked
}

fn main() {
  var solver = Solver.new(), rng = random.new(1), checked = 0
  for _ in 0..8 {
    checked += play(edit solver, edit rng, Grid { rows: 5, columns: 5 }.map(), 24)
    checked += play(edit solver, edit rng, Grid { rows: 8, columns: 8 }.map())
    for shape in Shape.all {
      map = random_tiling(edit rng, shape)
      checked += play(edit solver, edit rng, map)
    }
  }

  check("the games", checked >= 500, "only {checked} turns were checked")
  Console.print("checked {checked} turns")
}
