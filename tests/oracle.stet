// A slow solver that's proved to find the plain search's gain, so that tests can trust it where the
// plain search would never finish. It reduces chains with the package's own code, and then tries
// every corridor. It has none of the searches' bounds, shortcuts or tables.
import ../rules/field_map { FieldMap }
import ../rules/game { Game }
import ../rules/layout { Layout }
import ../solver/captures { refusal, take_all }
import ../solver/reduce { TooTangled, reduce }
import ../solver/sheet { Sheet }
import ../theory/minimax { a_best_move, gain_of_move, no_move_does_better }
import ../theory/offers { take_all_or_decline, take_all_unless_declining }
import ../theory/taking { a_settled_part_has_no_capture, is_settled }
import ../theory/twins { twins_are_alike }

// It remembers the gains of one map's positions, by which of their fences are open.
pub type Oracle { map: Frozen<FieldMap>, known: Map<List<Bool>, Int> }
  claim every open, gain in @known {
    open.size == @map.fences.size and gain == minimax.gain(Layout { map: @map, open })
  }

pub fn Oracle.new(game: Game) -> Oracle { Oracle { map: game.map, known: Map() } }

// Returns how many more of the open fields the player to move gets than the other one.
pub fn Oracle.gain(edit self, game: Game) -> Int fails TooTangled {
  claim if succeeds { result == minimax.gain(game.layout()) }

  if game.map != @map { panic("the game is on another map") }
  @gain_on_map(game)
}

fn Oracle.gain_on_map(edit self, game: Game) -> Int fails TooTangled {
  proved require identical(game.map.value, @map.value)
  claim identical(@map, old @map)
  claim if succeeds { result == minimax.gain(game.layout()) }

  var rest = Sheet.new(game)
  taken = take_all(edit rest)
  later = @known.get(rest.is_open) else @work_out(after(game, taken.moves), rest)
  if refusal(game, rest, taken) is some(left) {
    proof take_all_or_decline(game.layout(), left.fence)
    return max(taken.fields.size + later, taken.fields.size - 2 * left.fields - later)
  }

  proof take_all_unless_declining(game.layout())
  taken.fields.size + later
}

fn Oracle.work_out(edit self, game: Game, sheet: Sheet) -> Int fails TooTangled {
  spec layout = game.layout()

  proved require identical(game.map.value, @map.value)
  proved require identical(sheet.layout(), layout) and is_settled(layout)
  claim identical(@map, old @map)
  claim if succeeds { result == minimax.gain(layout) }

  openings = reduce(sheet).openings
  var best: Int? = none
  for at, fence in openings {
    invariant (best is none) == (at == 0) and identical(@map, old @map)
    invariant if best is some(gain) {
      gain <= minimax.gain(layout)
        and every tried in openings[..at] { gain_of_move(layout, tried) <= gain }
    }

    if at > 0 and sheet.sides[fence] == sheet.sides[openings[at - 1]] {
      proof twins_are_alike(layout, fence, openings[at - 1])
      continue
    }

    proof {
      a_settled_part_has_no_capture(layout, layout, fence)
      no_move_does_better(layout, fence)
    }

    // allow(may-not-terminate): each level has a fence fewer.
    gain = -@gain_on_map(after(game, [fence]))
    best = max(best else gain, gain)
  }

  prove (a_best_move(layout) is none) == layout.is_over()
  @known[sheet.is_open] = best else 0
  best else 0
}

fn after(game: Game, moves: [Int]) -> Game {
  claim identical(result.layout(), game.layout().after(moves))

  var next = copy game
  for at, fence in moves {
    invariant identical(next.layout(), game.layout().after(moves[..at]))

    _ = next.draw(fence) catch error { panic("{error}") }
  }

  next
}
