// Plays a whole game of Dots and Boxes, guessing until the solver can see to the end.
import fences { Game, Grid, Solver }

fn main() {
  var game = Game.new(Grid { rows: 5, columns: 5 }.map()), solver = Solver.new(), drawn = 0
  while not game.is_over() {
    suggestion = solver.suggest(game, max_positions: 100_000, pick: drawn)
    outlook = match suggestion {
      :exact(advice) => "for a margin of {advice.margin}"
      :guessed(_, _) => "as a guess"
    }

    Console.print("The {game.turn} player draws {suggestion.moves()}, {outlook}.")
    for fence in suggestion.moves() { game.draw(fence) }
    drawn += suggestion.moves().size
  }

  Console.print("The game ends {game.scores.first} to {game.scores.second}.")
}
