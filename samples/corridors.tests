// Chains and loops as the searches see them, and the games that they make.
import fences { Game }
import ../solver/chains { Chains }
import ../solver/corridor { Corridor, is_loop, length_of, no_end, outside, pack }
import ./sketch { Sketch }

pub fn chain_of(length: Int) -> Corridor { pack(length, outside, outside) }
pub fn loop_of(length: Int) -> Corridor { pack(length, no_end, no_end) }

// Lays out chains and loops in the order given, and draws some of their fences.
pub fn game_of(corridors: [Corridor], drawn: [Int] = []) -> Game {
  var sketch = Sketch.new()
  for corridor in corridors {
    length = length_of(corridor)
    if is_loop(corridor) { sketch.add_loop(length) } else { sketch.add_chain(length) }
  }

  Game.replay(sketch.map(), drawn)
}

// Asks the table of chains and loops, which cancels and merges nothing.
pub fn gain_by_table(corridors: [Corridor]) -> Int {
  var chains = Chains.new()
  _ = chains.load(corridors.sorted())
  chains.gain()
}
