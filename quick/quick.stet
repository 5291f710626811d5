// Solves a position that fits on a board. It gives the same answers as solver/search.stet, sooner.
import ../solver/budget { Budget, GaveUp }
import ../solver/corridor { Corridor, Offer, is_independent, offer_of }
import ../solver/reduce { Reduced }
import ../solver/search { Helper }
import ../solver/sheet { Sheet }
import ./board { Position, first_of }
import ./pieces { Origin, own_pieces }
import ./room { has_room_for }
import ./searcher { Question, Searcher }

pub type Quick { source: Source, searcher: Searcher }

// Where the searcher's pieces came from: a position of some game, or the corridors that the general
// search last handed over. What it remembers by pieces has to be cleared when this changes.
type Source = game(Origin) | handed_over(List<Corridor>)

pub fn Quick.new(max_bytes: Size) -> Quick {
  Quick { source: :game(Origin.empty()), searcher: Searcher.new(max_bytes) }
}

fn Quick.start_from(edit self, take source: Source) {
  @source = source
  @searcher.clear()
}

// The position that was last loaded. `tangle` leaves out its chains and loops. After a
// failure, it has to be loaded again.
pub type Root { corridors: [Corridor], pieces: List<u64>, tangle: Position, fields: Int }

// Puts a position's corridors on the board, or returns none if they don't fit.
pub fn Quick.load(edit self, sheet: Sheet, reduced: Reduced, fields: Int) -> Root? {
  if not has_room_for(reduced.corridors, fields) { return none }

  pieces = @source.split(sheet, reduced) else @start_game(sheet, reduced)
  tangle = @searcher.board.load(reduced.corridors, pieces)
  Root { corridors: reduced.corridors, pieces, tangle, fields }
}

// Returns the pieces of each of a game's corridors, or none unless they all come from this source.
fn Source.split(self, sheet: Sheet, reduced: Reduced) -> List<u64>? {
  match self {
    :game(origin) => origin.split(sheet, reduced)
    // Those pieces are on no map, but chains and loops need none.
    :handed_over(_) if reduced.corridors.all(is_independent) => own_pieces(reduced.corridors)
    :handed_over(_) => none
  }
}

fn Quick.start_game(edit self, sheet: Sheet, reduced: Reduced) -> List<u64> {
  @start_from(:game(Origin.of(sheet, reduced)))
  @source.split(sheet, reduced) else panic("a position is made of its own pieces")
}

fn Root.position(self, left_out: Int? = none) -> Position {
  var at = @tangle
  for index, corridor in @corridors {
    if is_independent(corridor) and left_out != index { at.add_to_pool(corridor) }
  }

  at
}

pub fn Quick.gain(edit self, edit budget: Budget, root: Root) -> Int fails GaveUp {
  at = root.position()
  var low = -root.fields, high = root.fields, guess = root.fields % 2
  while low < high {
    decreases high - low

    target = min(max(guess, low + 2), high)
    guess = @ask_about_position(edit budget, at, target)
    if guess >= target { low = guess } else { high = guess }
  }

  low
}

// Returns the first of the corridors whose opening achieves the position's gain.
pub fn Quick.best_opening(edit self, edit budget: Budget, root: Root, gain: Int) -> Int
    fails GaveUp {
  at = root.position()
  for index, corridor in root.corridors {
    if index > 0 and corridor == root.corridors[index - 1] { continue }

    if is_independent(corridor) {
      (offer, next) = (offer_of(corridor), root.position(left_out: index))
      if @ask_about_move(edit budget, Question { offer, next, target: gain }) >= gain {
        return index
      }
    } else {
      slot = first_of(root.pieces[index])
      offer = @searcher.board.offer(at, slot)
      next = @searcher.board.open(at, slot)
      bound = @ask_about_move(edit budget, Question { offer, next, target: gain })
      @searcher.board.undo(slot)
      if bound >= gain { return index }
    }
  }

  panic("no opening achieves the gain")
}

// A new board has to work out afresh who has control, which takes as long as this many positions.
const fresh_start = 16

pub Quick is Helper {
  // Takes any position that fits. A root has to be loaded again afterwards.
  fn take_over(
    edit self,
    edit budget: Budget,
    corridors: [Corridor],
    fields: Int,
    target: Int,
  ) -> Int? fails GaveUp {
    if not has_room_for(corridors, fields) { return none }

    if not (@source is :handed_over(last) and corridors == last[..]) {
      budget.spend(fresh_start)
      @start_from(:handed_over(copy corridors))
    }

    pieces = own_pieces(corridors)
    tangle = @searcher.board.load(corridors, pieces)
    @ask_about_position(edit budget, Root { corridors, pieces, tangle, fields }.position(), target)
  }
}

fn Quick.ask_about_position(edit self, edit budget: Budget, at: Position, target: Int) -> Int
    fails GaveUp {
  // It's as if the opponent had left this position by a move that offered nothing.
  offer = Offer { fields: 0, decline_cost: 0 }
  -@ask_about_move(edit budget, Question { offer, next: at, target: 2 - target })
}

fn Quick.ask_about_move(edit self, edit budget: Budget, question: Question) -> Int fails GaveUp {
  answer = @searcher.attempt(question, budget.left())
  budget.spend(@searcher.budget.searched)
  answer else fail GaveUp {}
}
