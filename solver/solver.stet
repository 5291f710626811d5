// Turns a game into a reduced position for the search, and the search's answer back into fences.
import ../rules/game { Game, lead_of, open_field_count }
import ../rules/layout { Layout, over_when_all_closed }
import ../theory/declining { a_side_ends_closed }
import ../theory/minimax
import ../theory/offers { gain_by_taking, take_all_or_decline, take_all_unless_declining }
import ../theory/taking { a_settled_part_has_no_capture, after_taking_all }
import ./answers { Answers }
import ./budget { Budget, GaveUp }
import ./captures {
  decline, lists_what_can_be_taken, on_offer, refusal, take_all, takes_everything,
}
import ./guess { Guess, Pick }
import ./reduce { Reduced, TooTangled, reduce }
import ./searches { Job, Searches }
import ./sheet { Sheet }
import ./suggestion { Suggestion }

// What the player to move should do, and how the game ends if both play perfectly.
pub data Advice {
  // The fences of the whole turn, in order. It's empty only if the game is over.
  moves: List<Int>,
  // This player's final score less the opponent's, counting the fields that are already closed.
  margin: Int,
  // The fields that the opponent can take once the turn is over, in increasing order.
  gives_away: List<Int>,
  sacrifice: Sacrifice?,
}

// Returns the fence to draw now, or none if the game is over.
pub fn Advice.best_move(self) -> Int? { @moves.first() }

// Fields that the player could take, but should leave so that the opponent has to move next.
pub data Sacrifice {
  // The turn's last fence, which declines the fields.
  fence: Int,
  // The two or four fields, in increasing order.
  fields: List<Int>,
  // How much better the margin is than it would be after taking everything. It's always positive.
  advantage: Int,
}

// A solver remembers the positions that it has seen, so keep one for as long as you can. It can be
// used for any number of games and maps.
pub type Solver { budget: Budget, searches: Searches, gains: Answers, openings: Answers }

// That's room for the hardest thousand or so.
const max_answer_bytes = 128 << 10

// The memo grows as it's needed, up to memo_bytes. After that the solver forgets its easiest
// positions, which costs time but never changes an answer.
pub fn Solver.new(memo_bytes: Size = 256 << 20) -> Solver {
  answer_bytes = min(memo_bytes / 32, max_answer_bytes)
  Solver {
    budget: Budget.new(),
    searches: Searches.new(memo_bytes - 2 * answer_bytes),
    gains: Answers.new(answer_bytes),
    openings: Answers.new(answer_bytes),
  }
}

// Returns how many positions this solver has had to work out, over all of its calls. One with 32
// corridors or more counts as several, here and toward max_positions, as README.md explains.
pub fn Solver.positions_searched(self) -> Int { @budget.searched }

// The time that this takes can double with each few corridors that meet at junctions. To bound it,
// pass max_positions. A call that gives up still remembers the positions that it finished,
// though only the large ones outlast a call about another game. To be sure of an answer in the end,
// raise the limit each time.
pub fn Solver.solve(edit self, game: Game, max_positions: Size? = none) -> Advice
    fails TooTangled | GaveUp {
  spec start = game.layout()

  claim if succeeds { start.is_one_turn(result.moves) }
  claim if succeeds {
    lists_what_can_be_taken(start.after(result.moves), result.gives_away)
  }

  claim if succeeds {
    match result.sacrifice {
      some(sacrifice) => is_real_sacrifice(start, result, sacrifice)
      none => takes_everything(start, result.moves)
    }
  }

  claim if max_positions is some(limit) {
    @positions_searched() <= (old self).positions_searched() + limit
  }

  claim if fails TooTangled(_) { game.open_fences().size > 4096 }

  // The search only has to be right about what's left once everything is taken. It's asked just
  // once, or else its answer about some other position would satisfy the `any`.
  claim Solver.gain_of.calls.size <= 1
  claim if succeeds {
    any Solver.gain_of returned later {
      if later == minimax.gain(after_taking_all(start)) { is_plain_verdict(game, result) }
    }
  }

  @budget.allow(max_positions)
  var sheet = Sheet.new(game)
  var taken = take_all(edit sheet)
  reduced = reduce(sheet)
  fields_left = open_field_count(game) - taken.fields.size
  job = @searches.assign(sheet, reduced, fields_left)
  later = @gain_of(reduced, job)

  lead = lead_of(game, game.turn)
  greedy_margin = lead + taken.fields.size + later
  cheapest = refusal(game, sheet, taken)

  // No other plan can do better than these two.
  proof if cheapest is some(left) {
    take_all_or_decline(start, left.fence)
  } else {
    take_all_unless_declining(start)
  }

  if cheapest is some(left) {
    margin = lead + taken.fields.size - 2 * left.fields - later
    if margin > greedy_margin {
      proof a_side_ends_closed(start, left.fence)
      run = decline(edit sheet, taken, left)
      proof take_all_unless_declining(sheet.layout())
      fields = on_offer(edit sheet)
      sacrifice = Sacrifice { fence: left.fence, fields, advantage: margin - greedy_margin }
      return Advice { moves: run.moves, margin, gives_away: fields, sacrifice }
    }
  }

  proof over_when_all_closed(sheet.layout())
  if fields_left > 0 {
    fence = reduced.openings[@best_opening(reduced, job, later)]

    // Everything has been taken, so this fence closes nothing, and ends the turn.
    proof a_settled_part_has_no_capture(sheet.layout(), sheet.layout(), fence)
    taken.moves.push(fence)
    sheet.draw(fence, edit taken.fields)
  }

  gives_away = on_offer(edit sheet)
  Advice { moves: taken.moves, margin: greedy_margin, gives_away, sacrifice: none }
}

// Solves the game if that can be done within max_positions, and otherwise guesses. The pick and
// the favourites only affect a guess.
pub fn Solver.suggest(
  edit self,
  game: Game,
  max_positions: Int,
  pick: Pick = 0,
  favourites: [Int] = [],
) -> Suggestion {
  spec start = game.layout()

  require max_positions >= 0
  claim start.is_one_turn(result.moves())
  claim lists_what_can_be_taken(start.after(result.moves()), result.gives_away())
  claim @positions_searched() <= (old self).positions_searched() + max_positions

  claim if result is :guessed(guess, _) { guess == Guess.of(game, pick, favourites) }

  // It's exact just when solving this game succeeds, and is then that very advice.
  claim Solver.solve.calls.size == 1
  claim before Solver.solve(_, asked, limit) {
    identical(asked, game) and limit == some(min(max_positions, Size.largest()))
  }

  claim match result {
    :exact(advice) => any Solver.solve returned solved { solved == advice }
    :guessed(_, :gave_up) => Solver.solve failed GaveUp(_)
    :guessed(_, :too_tangled) => Solver.solve failed TooTangled(_)
  }

  // An app may pass the largest Int to mean no limit. A search would take centuries to reach the
  // largest that solve accepts.
  advice = @solve(game, min(max_positions, Size.largest())) catch error {
    return :guessed(Guess.of(game, pick, favourites), match error {
      GaveUp(_) => :gave_up
      TooTangled(_) => :too_tangled
    })
  }

  :exact(advice)
}

// Returns the gain of a position in which there's nothing to take.
fn Solver.gain_of(edit self, reduced: Reduced, job: Job) -> Int {
  @gains.recall_or(edit @budget, reduced.corridors, (edit budget) => {
    @searches.gain(edit budget, job)
  })
}

// Returns the first of its corridors whose opening achieves that gain.
fn Solver.best_opening(edit self, reduced: Reduced, job: Job, gain: Int) -> Int {
  // Naming the best move counts as a position, even if it's remembered.
  @budget.spend(1)
  @openings.recall_or(edit @budget, reduced.corridors, (edit budget) => {
    @searches.best_opening(edit budget, job, gain)
  })
}

// A sacrifice gives away just the fields that it names. Once the opponent has taken them, they have
// to move in the position where taking everything would have left this player.
spec fn is_real_sacrifice(start: Layout, advice: Advice, sacrifice: Sacrifice) -> Bool {
  sacrifice.advantage > 0
    and advice.moves.last() == sacrifice.fence
    and sacrifice.fields == advice.gives_away
    and (sacrifice.fields.size == 2 or sacrifice.fields.size == 4)
    and identical(after_taking_all(start.after(advice.moves)), after_taking_all(start))
}

// The margin is the plain search's. There's a sacrifice exactly when taking everything does worse,
// and then its moves get that margin against any reply. This spells out the lead, so that it checks
// lead_of too.
spec fn is_plain_verdict(game: Game, advice: Advice) -> Bool {
  (start, lead) = (game.layout(), game.scores.of(game.turn) - game.scores.of(game.turn.opponent()))
  (end, advantage) = (start.after(advice.moves), minimax.gain(start) - gain_by_taking(start))
  advice.margin == lead + minimax.gain(start) and match advice.sacrifice {
    some(sacrifice) => sacrifice.advantage == advantage
      and advice.margin == lead + end.closed_count() - start.closed_count() - minimax.gain(end)
    none => advantage == 0
  }
}
