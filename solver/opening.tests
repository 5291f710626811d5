import random
import ../samples/small { each_position, random_map }
import ../tests/reference { decline, reduce, take_all }
import ./corridor { is_independent, is_loop, outside }

fn opened(corridors: [Corridor], index: Int) -> (Offer, List<Corridor>) {
  var out = copy corridors
  (offer, size) = open(corridors, index, edit out)
  (offer, out[..size].sorted())
}

test "the two corridors that are left at a junction are joined" {
  expect opened([pack(0, outside, 2), pack(1, outside, 2), pack(2, outside, 2)], 0)
    == (Offer { fields: 0, decline_cost: 0 }, [pack(4, outside, outside)])
}

test "a ring on a stem becomes a loop, or takes its stem with it" {
  lollipop = [pack(1, outside, 2), pack(3, 2, 2)]
  expect opened(lollipop, 0) == (Offer { fields: 1, decline_cost: 0 }, [pack(4, no_end, no_end)])
  expect opened(lollipop, 1) == (Offer { fields: 5, decline_cost: 2 }, [])
}

// Describes corridors without their junctions' labels.
fn outline(corridors: [Corridor]) -> List<(Int, Bool, Bool, Bool, Bool)> {
  corridors
    .map(
      c => (
        Int(length_of(c)),
        is_loop(c),
        is_independent(c),
        low_end(c) == outside,
        low_end(c) == high_end(c),
      )
    )
    .sorted()
}

test "opening a corridor has the same effect as drawing its fence on the map" (seed: u32) {
  var rng = random.new(seed)
  each_position(random_map(edit rng, 9), game => {
    var rest = game
    _ = take_all(edit rest)
    reduced = reduce(rest)
    for index, fence in reduced.openings {
      var after = copy rest
      after.draw(fence)
      declined = decline(after)
      fields = take_all(edit after).fields.size
      decline_cost = if declined is some(run) { fields - run.fields.size } else { 0 }
      (offer, left) = opened(reduced.corridors, index)
      expect offer == Offer { fields, decline_cost }
      expect outline(left) == outline(reduce(after).corridors)
    }
  })
}
