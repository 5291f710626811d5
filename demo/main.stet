// Plays out an endgame of Dots and Boxes, in which the first player wins by giving fields away.
import fences { Advice, Game, Grid, Player, Scores, Solver }

const grid = Grid { rows: 3, columns: 4 }

// The top row is a chain that has just been opened. The rest is one chain of eight.
const position = """
  +---+---+---+---+
  |
  +---+---+---+---+
                  |
  +---+---+---+   +
                  |
  +---+---+---+---+
  """

fn drawn_in(picture: Str) -> List<Int> {
  lines = picture.lines()
  var drawn = List<Int>()
  for row in 0..=grid.rows {
    for column in 0..=grid.columns {
      if lines[2 * row].get(4 * column + 1) == '-' { drawn.push(grid.above(row, column)) }
      if row < grid.rows and lines[2 * row + 1].get(4 * column) == '|' {
        drawn.push(grid.left_of(row, column))
      }
    }
  }

  drawn
}

fn print_board(game: Game, owners: Map<Int, Player>) {
  for row in 0..=grid.rows {
    var tops = "+"
    for column in 0..grid.columns {
      tops.add(if game.is_open(grid.above(row, column)) { "   +" } else { "---+" })
    }

    Console.print(tops)
    if row == grid.rows { break }

    var fields = ""
    for column in 0..=grid.columns {
      fields.add(if game.is_open(grid.left_of(row, column)) { " " } else { "|" })
      if column < grid.columns { fields.add(mark(owners.get(grid.field(row, column)))) }
    }

    Console.print(fields.trim_end())
  }
}

table mark(owner: Player?) -> Str {
  none          => "   "
  some(:first)  => " 1 "
  some(:second) => " 2 "
}

fn explain(player: Player, advice: Advice) {
  Console.print("\nThe {player} player draws {advice.moves}, for a margin of {advice.margin}.")
  if advice.sacrifice is some(sacrifice) {
    Console.print(
      "Giving up fields {sacrifice.fields} keeps control, which is worth {sacrifice.advantage}."
    )
  }
}

fn main() {
  var game = Game.resume(grid.map(), drawn_in(position), Scores { first: 0, second: 0 }, :first)
  var solver = Solver.new(), owners = Map<Int, Player>()
  print_board(game, owners)
  while not game.is_over() {
    player = game.turn
    advice = solver.solve(game)
    explain(player, advice)
    for fence in advice.moves {
      for field in game.draw(fence) { owners[field] = player }
    }

    print_board(game, owners)
  }

  Console.print("\nThe game ends {game.scores.first} to {game.scores.second}.")
}
