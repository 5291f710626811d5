// Chooses a turn by rules of thumb, for when there's no time to search. NOTES.md gives the rules.
import ../rules/game { Game }
import ./captures { decline, on_offer, refusal, take_all }
import ./cheapest { find_cheapest }
import ./sheet { Sheet }

// One whole legal turn, which may not be the best, and can lose a game that was won.
pub data Guess {
  // The fences of the whole turn, in order. It's empty only if the game is over.
  moves: List<Int>,
  // The fields that the opponent can take once the turn is over, in increasing order.
  gives_away: List<Int>,
}

// Returns the fence to draw now, or none if the game is over.
pub fn Guess.best_move(self) -> Int? { @moves.first() }

// Chooses among fences that look equally good, so that an app can vary its play.
pub type Pick = Int where it >= 0

// The same game and pick always give the same guess.
pub fn Guess.of(game: Game, pick: Pick = 0) -> Guess {
  var sheet = Sheet.new(game)
  var taken = take_all(edit sheet)
  fields_left = game.map.field_count - game.scores.first - game.scores.second - taken.fields.size
  if fields_left == 0 { return Guess { moves: taken.moves, gives_away: [] } }

  cheapest = find_cheapest(sheet)
  if cheapest.gives_up_control
      and refusal(game, sheet, taken) is some(left)
      and fields_left > left.fields {
    run = decline(edit sheet, taken, left)
    return Guess { moves: run.moves, gives_away: on_offer(edit sheet) }
  }

  fence = cheapest.fences[pick % cheapest.fences.size]
  taken.moves.push(fence)
  sheet.draw(fence, edit taken.fields)
  Guess { moves: taken.moves, gives_away: on_offer(edit sheet) }
}
