// What to do when fields are there for the taking. Only two plans can be best: take them all and
// then move elsewhere, or leave the last few so that the opponent has to.
import ../rules/game { Game }
import ./exits { Exits, across }

// Fences in the order that they're drawn, and the fields that they close.
pub data Run { moves: List<Int>, fields: List<Int> }

// Closes fields for as long as it can, without drawing any of the spared fences.
pub fn take_all(edit game: Game, spared: [Int] = []) -> Run {
  var exits = Exits.new(game), run = Run { moves: [], fields: [] }
  for start in 0..game.map.field_count {
    var next: Int? = start
    while next is some(field) and game.open_count(field) == 1 {
      fence = exits.only(field)
      if spared.has(fence) { break }

      run.moves.push(fence)
      run.fields.append(draw_open(edit game, fence))
      exits.toggle(game, fence)
      next = across(game, fence, field)
    }
  }

  run
}

// Returns the turn that takes all but two fields, or else all but four, and ends with a fence that
// closes nothing. There's none if every fence around those fields would close one.
pub fn decline(game: Game) -> Run? {
  var rest = game
  taken = take_all(edit rest).moves
  quiet = taken.filter(fence => closes_nothing(game, fence))

  // The last fence cuts off a pair of fields on each side of it that would otherwise be taken.
  last = try quiet.min_by(fence => closed_sides(rest, fence).size)
  var spared: List<Int> = [last]
  for field in closed_sides(rest, last) {
    within_pair =
      taken.first_where(fence => fence != last and game.map.fences[fence].borders(field))
    spared.push(within_pair else panic("a quiet fence isn't the last of its field"))
  }

  var declined = game
  var run = take_all(edit declined, spared)
  run.moves.push(last)
  run
}

// Draws a fence that the solver found to be open.
pub fn draw_open(edit game: Game, fence: Int) -> ignorable List<Int> {
  game.draw(fence) catch error { panic("the solver chose a bad move: {error}") }
}

fn closes_nothing(game: Game, fence: Int) -> Bool {
  sides(game, fence).all(field => game.open_count(field) > 1)
}

fn closed_sides(game: Game, fence: Int) -> List<Int> {
  sides(game, fence).filter(field => game.is_closed(field))
}

fn sides(game: Game, fence: Int) -> List<Int> {
  (first, second) = game.map.fences[fence].fields()
  if second is some(field) { [first, field] } else { [first] }
}
