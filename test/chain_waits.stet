// Checks that huge endgames of just chains and loops take little time, on optimized code.
import fences { Advice, FieldMap, Game, Solver }
import ../bench/maps { with_chains, with_loops }

const time_limit = 2s

fn solved(label: Str, game: Game) -> Advice {
  var solver = Solver.new()
  start = Clock.monotonic()
  advice = solver.solve(game)
  took = Clock.monotonic() - start
  Console.print("{label.pad_end(48)} {took.ms()} ms")
  if took > time_limit { panic("an endgame took too long") }
  advice
}

fn threes_and_fours(threes: Int, fours: Int) -> Advice {
  chains = with_chains(Game.new(FieldMap.new(0, [])), length: 3, count: threes)
  solved("{threes} threes and {fours} fours", with_loops(chains, length: 4, count: fours))
}

fn check_reported_endgames() {
  for (threes, fours, margin) in [
    (666, 249_000, -2),
    (100_000, 100_000, -2),
    (100_001, 100_000, -1),
  ] {
    advice = threes_and_fours(threes, fours)
    if advice.margin != margin or advice.moves != [1] or advice.gives_away != [0, 1, 2] {
      panic("the advice should be to open the first chain")
    }
  }

  advice = threes_and_fours(1, 100_001)
  if advice.margin != -1 or advice.gives_away.size != 4 { panic("the advice should open a loop") }
}

fn main() { check_reported_endgames() }
