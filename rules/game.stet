// The rules. Players take turns to draw a fence. One that closes any fields scores them, and its
// player has to draw again.
import ./fence_set { FenceSet, is_increasing }
import ./field_map { FieldMap }
import ./layout { Layout }

pub type Player = first | second

pub fn Player.opponent(self) -> Player {
  claim result != self

  match self {
    :first => :second
    :second => :first
  }
}

pub data Scores { first: Int, second: Int }

pub fn Scores.of(self, player: Player) -> Int {
  match player {
    :first => @first
    :second => @second
  }
}

pub type MoveError = no_such_fence(Int) | already_drawn(Int)

pub MoveError is Shown {
  fn text(self) -> Text {
    match self {
      :no_such_fence(fence) => "the map has no fence {fence}"
      :already_drawn(fence) => "fence {fence} is already drawn"
    }
  }
}

// The scores that were given can't be a share of this many closed fields.
pub data WrongScores { closed: Int }

pub WrongScores is Shown {
  fn text(self) -> Text {
    "the scores must add up to {@closed}, the number of closed fields, and can't be negative"
  }
}

// Copies of a game share its map.
pub type Game {
  pub readonly map: Frozen<FieldMap>,
  open: FenceSet,
  // For each field, the number of its fences that are still open.
  open_counts: List<Size>,
  pub readonly scores: Scores,
  pub readonly turn: Player,
}
  claim every fence: Int {
    if @open.has(fence) { 0 <= fence < @map.fences.size }
  }
  claim @open_counts.size == @map.field_count
  claim every field, count in @open_counts { count == layout_of(@map, @open).open_count(field) }
  claim @scores.first >= 0 and @scores.second >= 0
  claim @scores.first + @scores.second == @open_counts.count(count => count == 0)

pub Game is Equal

pub spec fn Game.layout(self) -> Layout {
  claim identical(result.map, @map.value)
  claim every fence: Int { result.is_open(fence) == @is_open(fence) }
  claim every field in 0..@map.field_count { result.open_count(field) == @open_count(field) }
  claim result.closed_count() == @scores.first + @scores.second

  layout_of(@map, @open)
}

spec fn layout_of(map: FieldMap, open: FenceSet) -> Layout {
  Layout { map, open: range_list(0, map.fences.size).map(fence => open.has(fence)) }
}

// Starts a game in which nothing is drawn, and the first player is to move.
pub fn Game.new(take map: FieldMap) -> Game {
  claim identical(result.map.value, old map)
  claim every fence: Int { result.is_open(fence) == (0 <= fence < old map.fences.size) }
  claim identical(result.layout(), Layout.blank(old map))
  claim result.scores == Scores { first: 0, second: 0 } and result.turn == :first

  open = FenceSet.full(map.fences.size)
  var open_counts = List<Size>.filled(map.field_count, 0)
  for number, fence in map.fences {
    invariant open_counts.size == map.field_count
    invariant every field, count in open_counts {
      count == range_list(0, number).count(earlier => map.fences[earlier].borders(field))
    }

    (first, second) = fence.fields()
    open_counts[first] += 1
    if second is some(field) { open_counts[field] += 1 }
  }

  Game {
    map: Frozen.of(map),
    open,
    open_counts,
    scores: Scores { first: 0, second: 0 },
    turn: :first,
  }
}

// Plays the fences in order from the start, which settles the scores and whose turn it is.
pub fn Game.replay(take map: FieldMap, moves: [Int]) -> Game fails MoveError {
  claim succeeds == are_distinct_fences(moves, old map.fences.size)
  claim if succeeds { identical(result.map.value, old map) }
  claim if succeeds {
    every fence in 0..old map.fences.size { result.is_open(fence) == not moves.has(fence) }
  }

  claim if succeeds {
    identical(result.layout(), Layout.blank(old map).after(moves))
  }

  claim if succeeds {
    standing = standing_after(old map, moves)
    result.scores.first == standing.first
      and result.scores.second == standing.second
      and result.turn == standing.turn
  }

  var game = Game.new(map)
  for at, move in moves {
    spec standing = standing_after(old map, moves[..at])

    invariant identical(game.layout(), Layout.blank(old map).after(moves[..at]))
    invariant game.scores.first == standing.first and game.scores.second == standing.second
    invariant game.turn == standing.turn

    game.draw(move)
  }

  game
}

spec data Standing { first: Int, second: Int, turn: Player }

// Each fence scores the fields that it closes, and passes the turn only if there are none.
spec fn standing_after(map: FieldMap, moves: [Int]) -> Standing {
  last = moves.last() else return Standing { first: 0, second: 0, turn: :first }
  earlier = moves[..moves.size - 1]
  before = standing_after(map, earlier)
  closed = Layout.blank(map).after(earlier).closes(last)
  if closed == 0 { return Standing { ..before, turn: before.turn.opponent() } }
  match before.turn {
    :first => Standing { ..before, first: before.first + closed }
    :second => Standing { ..before, second: before.second + closed }
  }
}

spec fn are_distinct_fences(moves: [Int], fence_count: Int) -> Bool {
  every at, move in moves { 0 <= move < fence_count and not moves[..at].has(move) }
}

// Takes up a game whose fences are known, but not the order in which they were drawn.
pub fn Game.resume(take map: FieldMap, drawn: [Int], scores: Scores, turn: Player) -> Game
    fails MoveError | WrongScores {
  claim succeeds
    == (are_distinct_fences(drawn, old map.fences.size)
      and scores.first >= 0
      and scores.second >= 0
      and scores.first + scores.second == Layout.blank(old map).after(drawn).closed_count())
  claim if succeeds { identical(result.map.value, old map) }
  claim if succeeds { result.scores == scores and result.turn == turn }
  claim if succeeds {
    every fence in 0..old map.fences.size { result.is_open(fence) == not drawn.has(fence) }
  }

  game = Game.replay(map, drawn)
  closed = game.scores.first + game.scores.second
  if not (0 <= scores.first <= closed) or scores.second != closed - scores.first {
    fail WrongScores { closed }
  }

  Game { ..game, scores, turn }
}

pub fn Game.is_open(self, fence: Int) -> Bool { @open.has(fence) }

// Returns the fences that can still be drawn, in increasing order.
pub fn Game.open_fences(self) -> List<Int> {
  claim every fence: Int { result.has(fence) == @is_open(fence) }
  claim is_increasing(result)

  @open.list()
}

// Returns how many more fences a field needs before it's closed.
pub fn Game.open_count(self, field: Int) -> Int {
  require 0 <= field < @map.field_count

  @open_counts[field]
}

pub fn Game.is_closed(self, field: Int) -> Bool {
  require 0 <= field < @map.field_count
  claim result
    == every number, fence in @map.fences { not (fence.borders(field) and @is_open(number)) }

  @open_counts[field] == 0
}

pub fn Game.is_over(self) -> Bool {
  claim result == every fence: Int { not @is_open(fence) }
  claim if result { @scores.first + @scores.second == @map.field_count }

  @open.is_empty()
}

// These two aren't methods, since a Game's methods are the package's public calls.
pub fn open_field_count(game: Game) -> Int {
  claim result == game.map.field_count - game.layout().closed_count()

  game.map.field_count - game.scores.first - game.scores.second
}

// Returns a player's score less the opponent's.
pub fn lead_of(game: Game, player: Player) -> Int {
  game.scores.of(player) - game.scores.of(player.opponent())
}

// Draws a fence for the player whose turn it is, and returns the fields that it closes.
pub fn Game.draw(edit self, fence: Int) -> ignorable List<Int> fails MoveError {
  spec player = old @turn

  claim succeeds == (old self).is_open(fence)
  claim if fails { identical(self, old self) }
  claim identical(@map, old @map)
  claim every other: Int {
    @is_open(other) == (other != fence and (old self).is_open(other))
  }

  claim identical(@layout(), (old self).layout().draw(fence))
  claim if succeeds { result.size == (old self).layout().closes(fence) }

  // The result lists each field that this fence closed, once, and nothing else.
  claim if succeeds {
    every field in 0..@map.field_count {
      result.has(field) == (@is_closed(field) and not (old self).is_closed(field))
    }
  }

  claim if succeeds {
    every field in result { 0 <= field < @map.field_count }
  }

  claim if succeeds {
    result.size <= 1 or (result.size == 2 and result[0] != result[1])
  }

  claim if succeeds { @scores.of(player) == (old @scores).of(player) + result.size }
  claim @scores.of(player.opponent()) == (old @scores).of(player.opponent())
  claim if succeeds { (@turn == player) == (result.size > 0) }

  if fence < 0 or fence >= @map.fences.size { fail :no_such_fence(fence) }
  if not @open.has(fence) { fail :already_drawn(fence) }

  @open.remove(fence)
  prove identical(layout_of(@map, @open), (old self).layout().draw(fence))

  var closed = List<Int>()
  (first, second) = @map.fences[fence].fields()
  @open_counts[first] -= 1
  if @open_counts[first] == 0 { closed.push(first) }
  if second is some(field) {
    @open_counts[field] -= 1
    if @open_counts[field] == 0 { closed.push(field) }
  }

  match @turn {
    :first => @scores.first += closed.size
    :second => @scores.second += closed.size
  }

  if closed.is_empty() { @turn = @turn.opponent() }
  closed
}
