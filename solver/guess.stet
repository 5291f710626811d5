// Chooses a turn by rules of thumb, for when there's no time to search. NOTES.md gives the rules.
import ../rules/game { Game, open_field_count }
import ../rules/layout { Layout, over_when_all_closed }
import ../theory/declining { a_side_ends_closed }
import ../theory/taking { after_taking_all, is_settled }
import ./captures {
  decline, lists_what_can_be_taken, on_offer, refusal, take_all, takes_everything,
}
import ./cheapest { can_give_nothing, find_cheapest, gives_nothing, is_safe }
import ./sheet { Sheet }

// One whole legal turn, which may not be the best, and can lose a game that was won.
pub data Guess {
  // The fences of the whole turn, in order. It's empty only if the game is over.
  moves: List<Int>,
  // The fields that the opponent can take once the turn is over, in increasing order.
  gives_away: List<Int>,
}

// Returns the fence to draw now, or none if the game is over.
pub fn Guess.best_move(self) -> Int? { @moves.first() }

// Chooses among fences that look equally good, so that an app can vary its play.
pub type Pick = Int where it >= 0

// A guess that takes everything ends its turn with the first of the favourites that's still open,
// unless that would give a field away needlessly. Any numbers may be listed, most wanted first. The
// same game, pick and favourites always give the same guess.
pub fn Guess.of(game: Game, pick: Pick = 0, favourites: [Int] = []) -> Guess {
  spec start = game.layout()
  spec rest = after_taking_all(start)

  claim start.is_one_turn(result.moves)
  claim lists_what_can_be_taken(start.after(result.moves), result.gives_away)
  claim takes_everything(start, result.moves) or declines_for_more(start, result)
  claim if rest.is_over() or can_give_nothing(rest) {
    takes_everything(start, result.moves) and result.gives_away.is_empty()
  }

  claim if takes_everything(start, result.moves) and wanted(rest, favourites) is some(fence) {
    result.moves.last() == fence
  }

  var sheet = Sheet.new(game)
  var taken = take_all(edit sheet)
  fields_left = open_field_count(game) - taken.fields.size
  prove identical(sheet.layout(), rest)
    and fields_left == rest.map.field_count - rest.closed_count()
  proof over_when_all_closed(sheet.layout())
  if fields_left == 0 { return Guess { moves: taken.moves, gives_away: [] } }

  cheapest = find_cheapest(sheet)
  if cheapest.gives_up_control
      and refusal(game, sheet, taken) is some(left)
      and fields_left > left.fields {
    proof a_side_ends_closed(start, left.fence)
    run = decline(edit sheet, taken, left)
    gives_away = on_offer(edit sheet)
    return Guess { moves: run.moves, gives_away }
  }

  // The picked fence is safe if any is, and then a favourite has to be safe too.
  picked = cheapest.fences[pick % cheapest.fences.size]
  fence = first_favourite(sheet, favourites, must_be_safe: is_safe(sheet, picked)) else picked
  prove rest.is_open(fence) and if can_give_nothing(rest) { gives_nothing(rest, fence) }
  taken.moves.push(fence)
  sheet.draw(fence, edit taken.fields)
  Guess { moves: taken.moves, gives_away: on_offer(edit sheet) }
}

fn first_favourite(sheet: Sheet, favourites: [Int], must_be_safe: Bool) -> Int? {
  proved require is_settled(sheet.layout()) and must_be_safe == can_give_nothing(sheet.layout())
  claim result == wanted(sheet.layout(), favourites)

  favourites.first_where(fence => {
    sheet.is_open.get(fence) == true and (not must_be_safe or is_safe(sheet, fence))
  })
}

// Returns the first favourite that's open, and gives nothing away if any fence does.
spec fn wanted(rest: Layout, favourites: [Int]) -> Int? {
  opaque

  claim if result is some(fence) {
    rest.is_open(fence) and if can_give_nothing(rest) { gives_nothing(rest, fence) }
  }

  favourites.first_where(fence => {
    if can_give_nothing(rest) { gives_nothing(rest, fence) } else { rest.is_open(fence) }
  })
}

// The guess leaves two or four fields. Once the opponent has taken them, they have to move where
// taking everything would have left this player, and more fields than that are still open.
spec fn declines_for_more(start: Layout, guess: Guess) -> Bool {
  rest = after_taking_all(start)
  (guess.gives_away.size == 2 or guess.gives_away.size == 4)
    and identical(after_taking_all(start.after(guess.moves)), rest)
    and rest.map.field_count - rest.closed_count() > guess.gives_away.size
}
