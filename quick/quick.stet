// Solves a position that fits on a board. It gives the same answers as solver/search.stet, sooner.
import ../solver/budget { Budget, GaveUp }
import ../solver/corridor { Corridor, Offer, is_independent, offer_of }
import ../solver/reduce { Reduced }
import ../solver/search { Helper }
import ../solver/sheet { Sheet }
import ./board { Position, first_of }
import ./pieces { Origin, own_pieces }
import ./room { has_room_for }
import ./searcher { Question, Searcher }

// The searcher's pieces are those of `origin`, or else of the corridors that `take_over` was last
// given.
pub type Quick { origin: Origin, handed_over: List<Corridor>, searcher: Searcher }

pub fn Quick.new(max_bytes: Size) -> Quick {
  Quick { origin: Origin.empty(), handed_over: [], searcher: Searcher.new(max_bytes) }
}

// The position that was last loaded. `tangle` leaves out its chains and loops. After a
// failure, it has to be loaded again.
pub type Root { corridors: [Corridor], pieces: List<u64>, tangle: Position, fields: Int }

// Puts a position's corridors on the board, or returns none if they don't fit.
pub fn Quick.load(edit self, sheet: Sheet, reduced: Reduced, fields: Int) -> Root? {
  if not has_room_for(reduced.corridors, fields) { return none }

  pieces = @origin.split(sheet, reduced) else @start_from(sheet, reduced)
  tangle = @searcher.board.load(reduced.corridors, pieces)
  Root { corridors: reduced.corridors, pieces, tangle, fields }
}

fn Quick.start_from(edit self, sheet: Sheet, reduced: Reduced) -> List<u64> {
  @origin = Origin.of(sheet, reduced)
  @handed_over.clear()
  @searcher.clear()
  @origin.split(sheet, reduced) else panic("a position is made of its own pieces")
}

fn Root.position(self, left_out: Int? = none) -> Position {
  var at = @tangle
  for index, corridor in @corridors {
    if is_independent(corridor) and left_out != index { at.add_to_pool(corridor) }
  }

  at
}

pub fn Quick.gain(edit self, edit budget: Budget, root: Root) -> Int fails GaveUp {
  at = root.position()
  var low = -root.fields, high = root.fields, guess = root.fields % 2
  while low < high {
    decreases high - low

    target = min(max(guess, low + 2), high)
    guess = @bound_of(edit budget, at, target)
    if guess >= target { low = guess } else { high = guess }
  }

  low
}

// Returns the first of the corridors whose opening achieves the position's gain.
pub fn Quick.best_opening(edit self, edit budget: Budget, root: Root, gain: Int) -> Int
    fails GaveUp {
  at = root.position()
  for index, corridor in root.corridors {
    if index > 0 and corridor == root.corridors[index - 1] { continue }

    if is_independent(corridor) {
      (offer, next) = (offer_of(corridor), root.position(left_out: index))
      if @ask(edit budget, Question { offer, next, target: gain }) >= gain { return index }
    } else {
      slot = first_of(root.pieces[index])
      offer = @searcher.board.offer(at, slot)
      next = @searcher.board.open(at, slot)
      bound = @ask(edit budget, Question { offer, next, target: gain })
      @searcher.board.undo(slot)
      if bound >= gain { return index }
    }
  }

  panic("no opening achieves the gain")
}

// A new board has to work out afresh who has control, which takes as long as this many positions.
const fresh_start = 16

pub Quick is Helper {
  // Takes any position that fits. A root has to be loaded again afterwards.
  fn take_over(
    edit self,
    edit budget: Budget,
    corridors: [Corridor],
    fields: Int,
    target: Int,
  ) -> Int? fails GaveUp {
    if not has_room_for(corridors, fields) { return none }

    if corridors != @handed_over[..] {
      budget.spend(fresh_start)
      (@origin, @handed_over) = (Origin.empty(), copy corridors)
      @searcher.clear()
    }

    pieces = own_pieces(corridors)
    tangle = @searcher.board.load(corridors, pieces)
    @bound_of(edit budget, Root { corridors, pieces, tangle, fields }.position(), target)
  }
}

fn Quick.bound_of(edit self, edit budget: Budget, at: Position, target: Int) -> Int fails GaveUp {
  // It's as if the opponent had left this position by a move that offered nothing.
  offer = Offer { fields: 0, decline_cost: 0 }
  -@ask(edit budget, Question { offer, next: at, target: 2 - target })
}

fn Quick.ask(edit self, edit budget: Budget, question: Question) -> Int fails GaveUp {
  answer = @searcher.attempt(question, budget.left())
  budget.spend(@searcher.budget.searched)
  answer else fail GaveUp {}
}
