// A turn for any position: the solver's advice if it could find that, and otherwise a guess.
import ./guess { Guess }
import ./solver { Advice }

// Only advice has a margin or a sacrifice, so an app can't take a guess at either for a fact.
pub type Suggestion = exact(Advice) | guessed(Guess, Unsolved)

// Whether solving failed with GaveUp or with TooTangled.
pub type Unsolved = gave_up | too_tangled

// Returns the fences of the whole turn, in order. There are none only if the game is over.
pub fn Suggestion.moves(self) -> [Int] {
  match self {
    :exact(advice) => advice.moves
    :guessed(guess, _) => guess.moves
  }
}

// Returns the fence to draw now, or none if the game is over.
pub fn Suggestion.best_move(self) -> Int? { @moves().first() }

// Returns the fields that the opponent can take once the turn is over, in increasing order.
pub fn Suggestion.gives_away(self) -> [Int] {
  match self {
    :exact(advice) => advice.gives_away
    :guessed(guess, _) => guess.gives_away
  }
}
