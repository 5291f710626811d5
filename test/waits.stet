// Checks how long a player has to wait for an answer, on optimized code.
import fences { Advice, Game, Solver }
import ../bench/maps { with_chains }
import ../bench/reported { endgame_a, endgame_b, endgame_c }

const time_limit = 2s

// No call here needs this many. It only keeps a search that has gone wrong from taking minutes.
const plenty = 10_000_000

// What a new solver spent on a game.
data Cost { positions: Int, took: Duration }

fn solved(game: Game) -> (Advice, Cost) {
  var solver = Solver.new()
  start = Clock.monotonic()
  advice = solver.solve(game, plenty)
  (advice, Cost { positions: solver.positions_searched(), took: Clock.monotonic() - start })
}

// Draws each open fence in turn, and solves what's left. Returns the best margin.
fn solved_after_each_fence(game: Game) -> (Int, Cost) {
  var solver = Solver.new(), best = Int.min_value()
  start = Clock.monotonic()
  for fence in game.open_fences() {
    var after = copy game
    after.draw(fence)
    margin = solver.solve(after, plenty).margin
    best = max(best, if after.turn == game.turn { margin } else { -margin })
  }

  (best, Cost { positions: solver.positions_searched(), took: Clock.monotonic() - start })
}

fn check(label: Str, holds: Bool, cost: Cost) {
  report = "{label.pad_end(48)} {cost.positions.with_commas().pad_start(11)} in {cost.took.ms()} ms"
  if not holds { panic("{report}, which isn't as it should be") }
  Console.print(report)
}

fn says(advice: Advice, margin: Int, fence: Int, gives_away: [Int]) -> Bool {
  advice.margin == margin and advice.moves == [fence] and advice.gives_away == gives_away
}

fn check_reported_endgames() {
  for (chains, fence, field) in [(0, 148, 65), (4, 337, 156), (40, 337, 156)] {
    (advice, cost) = solved(with_chains(endgame_a(), length: 1, count: chains))
    is_right = says(advice, 38, fence, [field])
    check("A and {chains} chains of one", is_right and cost.took < time_limit, cost)
  }

  check_against_each_fence("B", endgame_b(), 173, [72, 88])
  check_against_each_fence("C", endgame_c(), 181, [80])
}

fn check_against_each_fence(label: Str, game: Game, fence: Int, gives_away: [Int]) {
  (margin, way_round) = solved_after_each_fence(game)
  check("{label}, after each fence", margin == 62, way_round)
  (advice, cost) = solved(game)
  check(label, says(advice, 62, fence, gives_away) and cost.took <= way_round.took, cost)
}

fn main() { check_reported_endgames() }
