// Times what a game app does: it keeps one solver, and asks for advice on every turn of many
// endgames. The optional argument is a seed. Each line ends with a digest of all of its advice, so
// that two builds can be compared.
import fences { Advice, FieldMap, Game, Grid, Solver }
import random { Rng }
import ../samples/openings { safe_opening }
import ../samples/tilings { Shape, random_tiling }
import ./times { in_ms }

data Endgame { map: FieldMap, drawn: List<Int> }

fn endgame(edit rng: Rng, take map: FieldMap, drawn_count: Int? = none) -> Endgame {
  drawn = safe_opening(edit rng, map, drawn_count)
  Endgame { map, drawn }
}

fn square(side: Int) -> FieldMap { Grid { rows: side, columns: side }.map() }

data Tally { turns: Int = 0, took: Duration = 0s, slowest_game: Duration = 0s, digest: u64 = 0 }

fn Tally.note(edit self, advice: Advice) {
  @turns += 1
  @mix([advice.margin, advice.moves.size, advice.sacrifice?.advantage else 0])
  @mix(advice.moves)
  @mix(advice.gives_away)
}

fn Tally.mix(edit self, numbers: [Int]) {
  for number in numbers { @digest = (@digest +% u64.wrap(number)) *% 0x100_0000_01b3 }
}

// One turn in five ignores the advice, and is played at random.
fn play(edit solver: Solver, edit rng: Rng, take start: Endgame, edit tally: Tally) {
  began = Clock.monotonic()
  var game = Game.replay(take start.map, start.drawn)
  while not game.is_over() {
    advice = solver.solve(game)
    tally.note(advice)
    if rng.below(5) == 0 {
      player = game.turn
      while game.turn == player and rng.choice(game.open_fences()) is some(fence) {
        game.draw(fence)
      }
    } else {
      for fence in advice.moves { game.draw(fence) }
    }
  }

  took = Clock.monotonic() - began
  tally.took += took
  tally.slowest_game = max(tally.slowest_game, took)
}

type App { solver: Solver, rng: Rng, took: Duration = 0s }

fn App.time<E>(edit self, label: Str, game_count: Int, next: fn(edit Rng) -> Endgame fails E) {
  var tally = Tally {}
  searched_before = @solver.positions_searched()
  for _ in 0..game_count {
    start = next(edit @rng)
    play(edit @solver, edit @rng, start, edit tally)
  }

  @took += tally.took
  searched = (@solver.positions_searched() - searched_before).with_commas().pad_start(11)
  times = "{in_ms(tally.took)}  slowest {in_ms(tally.slowest_game)}"
  advice = "{tally.turns.with_commas().pad_start(6)} turns  {tally.digest.hex(16)}"
  Console.print("{label.pad_end(24)} {times}  {searched} positions  {advice}")
  _ = Stdout.flush()
}

fn main() {
  seed = if Env.args() is [word] { word.to_int() else panic("the seed is a number") } else { 1 }
  var app = App { solver: Solver.new(), rng: random.new(seed) }
  app.time("5 by 5, 20 to 24 drawn", 60, (edit rng) => {
    drawn_count = rng.between(20, 24)
    endgame(edit rng, square(5), drawn_count)
  })

  app.time("7 by 7, 50 drawn", 20, (edit rng) => endgame(edit rng, square(7), 50))
  app.time("5 by 5 to 8 by 8", 2000, (edit rng) => {
    side = rng.between(5, 8)
    endgame(edit rng, square(side))
  })

  app.time("10 by 10", 30, (edit rng) => endgame(edit rng, square(10)))
  for shape in Shape.all {
    app.time(shape.name, 100, (edit rng) => {
      map = random_tiling(edit rng, shape)
      endgame(edit rng, map)
    })
  }

  Console.print("{"in all".pad_end(24)} {in_ms(app.took)}")
}
