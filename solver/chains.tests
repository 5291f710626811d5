import ../samples/corridors { chain_of, gain_by_table, loop_of }
import ../samples/sketch { Sketch }
import ../tests/plain { Plain }
import ../tests/reference { reduce }

test "endgames that can be worked out by hand" {
  expect gain_by_table([]) == 0
  expect gain_by_table([chain_of(5)]) == -5
  expect gain_by_table([chain_of(3), chain_of(5)]) == -4
  expect gain_by_table([chain_of(1), chain_of(3), chain_of(5)]) == 3
  expect gain_by_table([loop_of(4), loop_of(4)]) == 0
  expect gain_by_table([loop_of(3), loop_of(4)]) == 1
}

test "keeping control of long chains costs four fields for each but the last" {
  expect gain_by_table(List.filled(1000, chain_of(7))) == -(7000 - 4 * 999)
}

test "loading counts each position of the table, so that a limit can refuse it" {
  (short, long, loops) = (each(0..3), each(0..3), each(0..3))
  corridors = List.filled(short, chain_of(2))
    + List.filled(long, chain_of(3))
    + List.filled(loops, loop_of(4))
  var chains = Chains.new()
  expect chains.load(corridors) == (short + 1) * (long + 1) * (loops + 1)
}

type Part = chain(Short) | ring(Short)
type Short = Int where 1 <= it <= 6

test "it agrees with a plain search of the fences" (parts: List<Part>) {
  var sketch = Sketch.new()
  for part in parts {
    match part {
      :chain(length) => if sketch.fence_count() + length < 14 { sketch.add_chain(length) }
      :ring(length) => if sketch.fence_count() + length < 14 { sketch.add_loop(length + 1) }
    }
  }

  game = sketch.game()
  plain = Plain.new(game.map.field_count, game.map.fences)
  expect gain_by_table(reduce(game).corridors) == plain.gain(game.open_fences())
}

// This reaches larger endgames than a search of the fences can.
test "opening a longer one of a kind never does better" (parts: List<Part>) {
  corridors = parts.first_items(10).map(part => match part {
    :chain(length) => chain_of(length)
    :ring(length) => loop_of(length + 1)
  })

  var gains: List<Int> = [0]
  for left in 1..1 << corridors.size {
    var best = Int.min_value()
    for i, corridor in corridors {
      if (left >> i) & 1 == 1 {
        best = max(best, -offer_of(corridor).gain(gains[left ^ (1 << i)]))
      }
    }

    gains.push(best)
  }

  expect gain_by_table(corridors) == gains[gains.size - 1]
}
