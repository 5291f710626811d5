import ../samples/corridors { chain_of, loop_of }
import ./corridor { outside, pack }

fn listed(corridors: [Corridor]) -> List<Corridor> {
  sorted = corridors.sorted()
  var lister = MoveLister.new()
  lister.list(sorted).map(move => sorted[index_of(move)])
}

test "only the shortest chain or loop of each kind is listed" {
  chains = [1, 2, 3, 5].map(chain_of)
  loops = [3, 4, 6].map(loop_of)
  expect listed(chains + loops) == [chains[0], chains[2], loops[1]]
}

test "moves that join corridors come first, and those that lose control last" {
  (joining, plain, long) = (pack(0, 2, 3), pack(0, outside, 2), pack(3, outside, 2))
  side = pack(1, outside, 3)
  expect listed([plain, plain, long, joining, side, side]) == [joining, side, plain, long]
}
