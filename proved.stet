// Rules about several calls, proved on the calls that an app would make.
import ./rules/game { Game }
import ./rules/layout { Layout }
import ./solver/guess { Pick }
import ./solver/solver { Solver }

// Asks for advice and follows it. Returns whether the game accepted each move, from the player who
// asked, and whether that ended their turn.
pub fn advice_is_one_turn(edit solver: Solver, take game: Game, max_positions: Size?) -> Bool {
  spec start = (old game).layout()

  claim if succeeds { result }

  moves = solver.solve(game, max_positions).moves
  player = game.turn
  for at, fence in moves {
    invariant identical(game.layout(), start.after(moves[..at]))
    invariant (game.turn == player) == start.are_captures(moves[..at])

    proof captures_start_with_captures(start, moves, at)
    if game.turn != player { return false }
    _ = game.draw(fence) catch _ { return false }
  }

  game.turn != player or game.is_over()
}

proof fn captures_start_with_captures(start: Layout, moves: [Int], at: Int) {
  require start.is_one_turn(moves), 0 <= at < moves.size
  claim start.are_captures(moves[..at]) and start.after(moves[..at]).is_open(moves[at])
  decreases moves.size - at

  if at + 1 < moves.size { captures_start_with_captures(start, moves, at + 1) }
}

// Asks two copies of a solver for a suggestion, one with favourites and one without. Returns
// whether they're left the same, and whether they agree on any exact answer.
pub fn favourites_leave_solving_alone(
  solver: Solver,
  game: Game,
  max_positions: Size,
  pick: Pick,
  favourites: [Int],
) -> ProofOnly<Bool> {
  claim result

  var plain = copy solver, steered = copy solver
  usual = plain.suggest(game, max_positions, pick)
  suggestion = steered.suggest(game, max_positions, pick, favourites)
  proof_only(
    identical(steered, plain)
      and (suggestion == usual or (suggestion is :guessed(_, _) and usual is :guessed(_, _)))
  )
}
