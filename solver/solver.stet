// Turns a game into a reduced position for the search, and the search's answer back into fences.
import ../quick/quick { Quick }
import ../rules/game { Game }
import ./answers { Answers }
import ./budget { GaveUp }
import ./captures { decline, refusal, take_all }
import ./reduce { TooTangled, reduce }
import ./search { Search }
import ./sheet { Sheet }

// What the player to move should do, and how the game ends if both play perfectly.
pub data Advice {
  // The fences of the whole turn, in order. It's empty only if the game is over.
  moves: List<Int>,
  // This player's final score less the opponent's, counting the fields that are already closed.
  margin: Int,
  // The fields that the opponent can take once the turn is over, in increasing order.
  gives_away: List<Int>,
  sacrifice: Sacrifice?,
}

// Returns the fence to draw now, or none if the game is over.
pub fn Advice.best_move(self) -> Int? { @moves.first() }

// Fields that the player could take, but should leave so that the opponent has to move next.
pub data Sacrifice {
  // The turn's last fence, which declines the fields.
  fence: Int,
  // The two or four fields, in increasing order.
  fields: List<Int>,
  // How much better the margin is than it would be after taking everything. It's always positive.
  advantage: Int,
}

// A solver remembers the positions that it has seen, so keep one for as long as you can. It can be
// used for any number of games and maps.
pub type Solver { search: Search, quick: Quick, gains: Answers, openings: Answers }

// That's room for the hardest thousand or so.
const max_answer_bytes = 128 << 10

// The memo grows as it's needed, up to memo_bytes. After that the solver forgets its easiest
// positions, which costs time but never changes an answer.
pub fn Solver.new(memo_bytes: Size = 256 << 20) -> Solver {
  answer_bytes = min(memo_bytes / 32, max_answer_bytes)
  quarter = (memo_bytes - 2 * answer_bytes) / 4
  Solver {
    search: Search.new(quarter),
    quick: Quick.new(3 * quarter),
    gains: Answers.new(answer_bytes),
    openings: Answers.new(answer_bytes),
  }
}

// Returns how many positions this solver has had to work out, over all of its calls.
pub fn Solver.positions_searched(self) -> Int { @search.budget.searched }

// The time that this takes can double with each few corridors that meet at junctions. To bound it,
// pass max_positions. A call that gives up still remembers the positions that it finished,
// though only the large ones outlast a search of another game.
pub fn Solver.solve(edit self, game: Game, max_positions: Size? = none) -> Advice
    fails TooTangled | GaveUp {
  @search.budget.allow(max_positions)
  var sheet = Sheet.new(game)
  var taken = take_all(edit sheet)
  reduced = reduce(sheet)
  fields_left = game.map.field_count - game.scores.first - game.scores.second - taken.fields.size
  loaded = @quick.load(sheet, reduced, fields_left)
  later = @gains.recall_or(edit @search, reduced.corridors, (edit search) => match loaded {
    some(root) => @quick.gain(edit search.budget, root)
    none => search.gain(reduced.corridors, fields_left)
  })

  lead = game.scores.of(game.turn) - game.scores.of(game.turn.opponent())
  greedy_margin = lead + taken.fields.size + later
  if refusal(game, sheet, taken) is some(left) {
    margin = lead + taken.fields.size - 2 * left.fields - later
    if margin > greedy_margin {
      run = decline(edit sheet, taken, left)
      fields = take_all(edit sheet).fields.sorted()
      sacrifice = Sacrifice { fence: left.fence, fields, advantage: margin - greedy_margin }
      return Advice { moves: run.moves, margin, gives_away: fields, sacrifice }
    }
  }

  if fields_left > 0 {
    // Naming the best move counts as a position, even if it's remembered.
    @search.budget.spend(1)
    opening = @openings.recall_or(edit @search, reduced.corridors, (edit search) => match loaded {
      some(root) => @quick.best_opening(edit search.budget, root, later)
      none => search.best_opening(reduced.corridors, fields_left, later)
    })

    taken.moves.push(reduced.openings[opening])
    sheet.draw(reduced.openings[opening], edit taken.fields)
  }

  gives_away = take_all(edit sheet).fields.sorted()
  Advice { moves: taken.moves, margin: greedy_margin, gives_away, sacrifice: none }
}
