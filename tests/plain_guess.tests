// The rules for a guess, worked out by trying every fence and every order of taking. It knows
// nothing of corridors, and asks a Game only which of its fences are open.
import fences { Game, Guess }

// A position is a mask of the fences that are open. `around` has each field's fences.
pub type PlainGuess { around: List<u64>, fence_count: Int, leavings: Map<u64, Set<Int>> }

pub fn PlainGuess.new(game: Game) -> PlainGuess {
  var around = List.filled(game.map.field_count, u64(0))
  for number, fence in game.map.fences {
    (a, b) = match fence {
      :between(a, b) => (a, b)
      :outer(a) => (a, a)
    }

    around[a] |= u64(1) << number
    around[b] |= u64(1) << number
  }

  PlainGuess { around, fence_count: game.map.fences.size, leavings: Map() }
}

// Checks the guess for each pick, until the picks have gone around the fences and begun again.
pub fn PlainGuess.check(edit self, game: Game, favourites: [Int] = []) {
  start = game.open_fences().sum(fence => u64(1) << fence)
  rest = @take_all(start)
  (declined, choices) = (@fields_to_decline(start), @choices(rest))
  favourite = @favourite(rest, favourites)
  for pick in 0..=choices.size {
    guess = Guess.of(game, pick, favourites)
    end = @play_turn(start, guess.moves)
    expect guess.best_move() == guess.moves.first()
    expect guess.gives_away == @on_offer(end)
    if declined is some(count) {
      expect guess.gives_away.size == count and @take_all(end) == rest
    } else if rest == 0 {
      expect end == 0
    } else {
      expect end == without(rest, favourite else choices[pick % choices.size])
    }

    // The favourites only ever choose the last fence of a guess that takes everything.
    usual = Guess.of(game, pick)
    if declined is none and favourite is some(fence) {
      expect guess.moves == usual.moves[..usual.moves.size - 1] + [fence]
    } else {
      expect guess == usual
    }
  }
}

fn without(open: u64, fence: Int) -> u64 { open & ~(u64(1) << fence) }

fn PlainGuess.fences(self, open: u64) -> List<Int> {
  List.filled_by(@fence_count, fence => fence).filter(fence => (open >> fence) & 1 == 1)
}

fn PlainGuess.closes_any(self, open: u64, fence: Int) -> Bool {
  @around.any(fences => fences & open == u64(1) << fence)
}

// Returns the position after the moves, which have to be one whole legal turn.
fn PlainGuess.play_turn(self, start: u64, moves: [Int]) -> u64 {
  var open = start, is_my_turn = true
  for fence in moves {
    expect is_my_turn and @fences(open).has(fence)
    is_my_turn = @closes_any(open, fence)
    open = without(open, fence)
  }

  expect open == 0 or not is_my_turn
  open
}

fn PlainGuess.take_all(self, start: u64) -> u64 {
  var open = start
  while @around.first_where(fences => (fences & open).count_ones() == 1) is some(fences) {
    open &= ~fences
  }

  open
}

fn PlainGuess.on_offer(self, open: u64) -> List<Int> {
  rest = @take_all(open)
  List
    .filled_by(@around.size, field => field)
    .filter(field => @around[field] & open != 0 and @around[field] & rest == 0)
}

// Returns each number of fields that a turn can leave untaken, with a last fence that would have
// been drawn in taking them.
fn PlainGuess.can_leave(edit self, open: u64) -> Set<Int> {
  if @leavings.get(open) is some(known) { return known }

  var counts = Set<Int>()
  for fence in @fences(open & ~@take_all(open)) {
    if @closes_any(open, fence) {
      counts.add_all(@can_leave(without(open, fence)))
    } else {
      counts.add(@on_offer(open).size)
    }
  }

  @leavings[open] = counts
  counts
}

fn PlainGuess.fewest_to_decline(edit self, open: u64) -> Int? {
  counts = @can_leave(open)
  [2, 4].first_where(count => counts.has(count))
}

fn PlainGuess.gives_up_control(edit self, open: u64, fence: Int) -> Bool {
  @fewest_to_decline(without(open, fence)) is not none
}

// Returns how many fields a guess should decline, if any.
fn PlainGuess.fields_to_decline(edit self, open: u64) -> Int? {
  count = try @fewest_to_decline(open)
  rest = @take_all(open)
  if @fences(rest).any(fence => not @gives_up_control(rest, fence)) { return none }
  if @around.count(fences => fences & rest != 0) > count { count } else { none }
}

// Returns the first favourite that's open, and gives nothing away if any fence does.
fn PlainGuess.favourite(self, open: u64, favourites: [Int]) -> Int? {
  fences = @fences(open)
  free = fences.filter(fence => @on_offer(without(open, fence)).is_empty())
  allowed = if free.is_empty() { fences } else { free }
  favourites.first_where(fence => allowed.has(fence))
}

fn PlainGuess.choices(edit self, open: u64) -> List<Int> {
  fences = @fences(open)
  fewest = fences.map(fence => @on_offer(without(open, fence)).size).min()
  cheapest = fences.filter(fence => fewest == @on_offer(without(open, fence)).size)
  keeping = cheapest.filter(fence => not @gives_up_control(open, fence))
  if keeping.is_empty() { cheapest } else { keeping }
}
