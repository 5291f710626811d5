import ../samples/sketch { Sketch }
import ../tests/plain { Plain }
import ../tests/reference { reduce }
import ./corridor { no_end, outside, pack }

fn gain_of(corridors: [Corridor]) -> Int {
  var chains = Chains.new()
  _ = chains.load(corridors.sorted())
  chains.gain()
}

fn chain(length: Int) -> Corridor { pack(length, outside, outside) }
fn ring(length: Int) -> Corridor { pack(length, no_end, no_end) }

test "endgames that can be worked out by hand" {
  expect gain_of([]) == 0
  expect gain_of([chain(5)]) == -5
  expect gain_of([chain(3), chain(5)]) == -4
  expect gain_of([chain(1), chain(3), chain(5)]) == 3
  expect gain_of([ring(4), ring(4)]) == 0
  expect gain_of([ring(3), ring(4)]) == 1
}

test "keeping control of long chains costs four fields for each but the last" {
  expect gain_of(List.filled(1000, chain(7))) == -(7000 - 4 * 999)
}

test "loading counts each position of the table, so that a limit can refuse it" {
  (short, long, loops) = (each(0..3), each(0..3), each(0..3))
  corridors =
    List.filled(short, chain(2)) + List.filled(long, chain(3)) + List.filled(loops, ring(4))
  var chains = Chains.new()
  expect chains.load(corridors) == (short + 1) * (long + 1) * (loops + 1)
}

type Part = chain(Short) | ring(Short)
type Short = Int where 1 <= it <= 6

test "it agrees with a plain search of the fences" (parts: List<Part>) {
  var sketch = Sketch.new()
  for part in parts {
    match part {
      :chain(length) => if sketch.fence_count() + length < 14 { sketch.add_chain(length) }
      :ring(length) => if sketch.fence_count() + length < 14 { sketch.add_loop(length + 1) }
    }
  }

  game = sketch.game()
  plain = Plain.new(game.map.field_count, game.map.fences)
  expect gain_of(reduce(game).corridors) == plain.gain(game.open_fences())
}

// This reaches larger endgames than a search of the fences can.
test "opening a longer one of a kind never does better" (parts: List<Part>) {
  corridors = parts.first_items(10).map(part => match part {
    :chain(length) => chain(length)
    :ring(length) => ring(length + 1)
  })

  var gains: List<Int> = [0]
  for left in 1..1 << corridors.size {
    var best = Int.min_value()
    for i, corridor in corridors {
      if (left >> i) & 1 == 1 {
        best = max(best, -offer_of(corridor).gain(gains[left ^ (1 << i)]))
      }
    }

    gains.push(best)
  }

  expect gain_of(corridors) == gains[gains.size - 1]
}
