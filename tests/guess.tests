// Checks guesses as a user would get them.
import fences { Advice, FieldMap, Game, Grid, Guess, Solver }
import random { Rng }
import ../samples/corridors { chain_of, game_of, loop_of }
import ../samples/sketch { Sketch }
import ../samples/small { each_position, random_map }
import ./plain_guess { PlainGuess }

test "on an empty grid, the pick chooses among all of the fences" {
  game = Game.new(Grid { rows: 5, columns: 5 }.map())
  expect Guess.of(game) == Guess { moves: [0], gives_away: [] }
  expect Guess.of(game, pick: 67) == Guess { moves: [7], gives_away: [] }
  expect Guess.of(game, pick: Int.max_value()).moves == [Int.max_value() % 60]
}

test "two fields are declined when every fence would give up control" {
  game = game_of([chain_of(3), chain_of(5)], drawn: [0])
  expect Guess.of(game, each(0..7)) == Guess { moves: [1, 3], gives_away: [1, 2] }
}

test "a chain of two is opened in the middle, which doesn't give up control" {
  game = game_of([chain_of(3), chain_of(5), chain_of(2)], drawn: [0])
  expect Guess.of(game, each(0..4)) == Guess { moves: [1, 2, 3, 11], gives_away: [8, 9] }
}

test "a loop of four is taken when only four other fields are open" {
  game = game_of([loop_of(4), chain_of(4)], drawn: [0])
  expect Guess.of(game, 0) == Guess { moves: [3, 2, 1, 4], gives_away: [4, 5, 6, 7] }
  expect Guess.of(game, 7) == Guess { moves: [3, 2, 1, 6], gives_away: [4, 5, 6, 7] }
}

test "a loop of four is declined when five other fields are open" {
  game = game_of([loop_of(4), chain_of(5)], drawn: [0])
  expect Guess.of(game, each(0, 7)) == Guess { moves: [2], gives_away: [0, 1, 2, 3] }
}

test "two fields are declined in preference to four" {
  game = game_of([loop_of(4), chain_of(3), chain_of(5)], drawn: [0, 4])
  expect Guess.of(game) == Guess { moves: [3, 2, 1, 5, 7], gives_away: [5, 6] }
}

test "a loop on a stem would give the stem away too" {
  var sketch = Sketch.new()
  sketch.add_loop(4)
  sketch.add_corridor(0, none, 4)
  sketch.add_chain(4)
  game = sketch.game()
  expect Guess.of(game, each(0, 10)) == Guess { moves: [4], gives_away: [4, 5, 6, 7] }
  expect Guess.of(game, 5) == Guess { moves: [9], gives_away: [8, 9, 10, 11] }
}

test "a loop of three can't be declined, so it's opened before a chain of three" {
  game = game_of([chain_of(3), loop_of(3)])
  expect Guess.of(game, 0) == Guess { moves: [4], gives_away: [3, 4, 5] }
  expect Guess.of(game, 4) == Guess { moves: [5], gives_away: [3, 4, 5] }
}

test "the last fence gives nothing away, and a finished game gets no moves" {
  var game = Game.new(FieldMap.new(2, [:between(0, 1)]))
  expect Guess.of(game) == Guess { moves: [0], gives_away: [] }
  game.draw(0)
  expect Guess.of(game) == Guess { moves: [], gives_away: [] }
  expect Guess.of(game).best_move() is none
  expect Guess.of(Game.new(FieldMap.new(0, []))).moves.is_empty()
}

test "the first open favourite is drawn, whatever the pick" {
  var game = Game.new(Grid { rows: 5, columns: 5 }.map())
  pick = each(0, 67, Int.max_value())
  expect Guess.of(game, pick, [28, 27]) == Guess { moves: [28], gives_away: [] }
  game.draw(28)
  expect Guess.of(game, pick, [28, 27]) == Guess { moves: [27], gives_away: [] }
  game.draw(27)
  expect Guess.of(game, favourites: [28, 27]) == Guess { moves: [0], gives_away: [] }
}

test "favourites that aren't fences of the map are passed over, and repeats do no harm" {
  game = Game.new(Grid { rows: 5, columns: 5 }.map())
  expect Guess.of(game, 67, [-1, 60, 31, 31, 5]).moves == [31]
  expect Guess.of(game, 67, [-1, 60]).moves == [7]
  expect Guess.of(game, 67, [Int.min_value(), Int.max_value()]).moves == [7]
  expect Guess.of(game, 67, []).moves == [7]
}

test "a favourite can open a loop of four in place of a chain of three" {
  game = game_of([chain_of(3), loop_of(4)])
  expect Guess.of(game) == Guess { moves: [0], gives_away: [0, 1, 2] }
  expect Guess.of(game, favourites: [6]) == Guess { moves: [6], gives_away: [3, 4, 5, 6] }
}

test "favourites don't stop a guess from declining" {
  game = game_of([chain_of(3), chain_of(5)], drawn: [0])
  expect Guess.of(game, favourites: [2, 5]) == Guess { moves: [1, 3], gives_away: [1, 2] }
}

test "a favourite that's drawn already, or while taking, is passed over" {
  game = game_of([chain_of(3), chain_of(5), chain_of(2)], drawn: [0])
  expect Guess.of(game, favourites: [0, 2, 12, 10])
    == Guess { moves: [1, 2, 3, 12], gives_away: [8, 9] }
  expect Guess.of(game, favourites: [0, 2]) == Guess { moves: [1, 2, 3, 11], gives_away: [8, 9] }
}

test "a favourite adds no move once the game is over" {
  var game = Game.new(FieldMap.new(2, [:between(0, 1)]))
  expect Guess.of(game, favourites: [0]) == Guess { moves: [0], gives_away: [] }
  game.draw(0)
  expect Guess.of(game, favourites: [0]) == Guess { moves: [], gives_away: [] }
}

test "a favourite that gives a field away is passed over while any fence gives none" {
  // Field 0 has only fences 6 and 11 left, so either would give it away.
  game = Game.replay(Grid { rows: 5, columns: 5 }.map(), [0, 5])
  expect Guess.of(game, favourites: [6, 11, 28]) == Guess { moves: [28], gives_away: [] }
  expect Guess.of(game, favourites: [6, 11]) == Guess { moves: [1], gives_away: [] }
}

test "once every fence gives something away, a favourite may give any amount" {
  game = game_of([chain_of(1), chain_of(20)])
  expect Guess.of(game) == Guess { moves: [0], gives_away: [0] }
  expect Guess.of(game, favourites: [2])
    == Guess { moves: [2], gives_away: List.filled_by(20, at => at + 1) }

  var solver = Solver.new()
  expect solver.suggest(game, max_positions: 1000, favourites: [2])
    == :exact(Advice { moves: [0], margin: 19, gives_away: [0], sacrifice: none })
}

test "a guess can lose a game that was won" {
  map = Grid { rows: 3, columns: 3 }.map()
  var game = Game.replay(map, [12, 4, 20, 0, 17, 23, 21, 6, 15, 1, 2, 10, 13])
  var solver = Solver.new()
  expect solver.solve(game) == Advice { moves: [18], margin: 7, gives_away: [6], sacrifice: none }
  expect Guess.of(game) == Guess { moves: [22], gives_away: [] }
  game.draw(22)
  expect solver.solve(game).margin == 7
}

// Returns a list that may have repeats, drawn fences, and numbers just outside the map.
fn random_favourites(edit rng: Rng, map: FieldMap) -> List<Int> {
  List.filled_by(rng.between(1, 6), _ => rng.between(-1, map.fences.size))
}

fn expect_rules_everywhere(edit rng: Rng, map: FieldMap) {
  var plain = PlainGuess.new(Game.new(map))
  each_position(map, game => {
    plain.check(game)
    plain.check(game, random_favourites(edit rng, map))
  })
}

test "a guess follows the rules in every position of a small grid" {
  var rng = random.new(1)
  expect_rules_everywhere(edit rng, Grid { rows: 2, columns: 2 }.map())
}

test "a guess follows the rules in every position of any map" (seed: u32) {
  var rng = random.new(seed)
  map = random_map(edit rng, 8)
  expect_rules_everywhere(edit rng, map)
}

// Returns a game of a few corridors with at most 64 fences, which are numbered in any order. No
// corridor is shorter than some length, so that the cheapest isn't always a short one.
fn shuffled_endgame(edit rng: Rng) -> Game {
  var sketch = Sketch.new()
  (shortest, hub_count) = (rng.between(0, 4), rng.between(1, 3))
  sketch.add_tangle(edit rng, hub_count, hub_count + rng.below(3), [shortest, shortest + 1])
  if rng.chance(0.5) { sketch.add_chain(shortest + rng.below(3)) }
  if rng.chance(0.5) { sketch.add_loop(rng.between(2, 6)) }
  for _ in 0..rng.below(3) {
    junction = sketch.add_field()
    sketch.add_corridor(junction, junction, rng.between(1, 3))
    sketch.add_corridor(junction, if rng.chance(0.5) { some(0) } else { none }, shortest)
  }

  sketch.shuffle_fences(edit rng)
  sketch.game()
}

test "a guess follows the rules all through larger endgames" (seed: u32) {
  var rng = random.new(seed)
  start = shuffled_endgame(edit rng)
  var plain = PlainGuess.new(start)
  for _ in 0..3 {
    var game = copy start
    while rng.choice(game.open_fences()) is some(fence) {
      plain.check(game)
      plain.check(game, random_favourites(edit rng, game.map))
      moves = if rng.chance(0.3) { [fence] } else { Guess.of(game, rng.below(64)).moves }
      for move in moves { game.draw(move) }
    }
  }
}
