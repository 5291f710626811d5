import ../rules/field_map { FieldMap }
import ../solver/reduce { reduce }

// Field 0 is a junction with four ways out. The last of them goes through field 1.
const star: List<Fence> = [:outer(0), :outer(0), :outer(0), :between(0, 1), :outer(1)]

fn split(before: Game, after: Game) -> List<u64>? {
  Origin.of(before, reduce(before)).split(after, reduce(after))
}

test "a later position of the same game is made of its pieces, and an earlier one isn't" {
  (before, after) = (Game.new(FieldMap.new(2, star)), Game.replay(FieldMap.new(2, star), [1]))
  expect split(before, before) == [1, 2, 4, 8]
  expect split(before, after) == [1, 4, 8]
  expect split(after, before) is none
}

test "the same fence numbers on another map aren't the same pieces" {
  other = FieldMap.new(2, [:outer(0), :outer(0), :outer(1), :between(0, 1), :outer(1)])
  expect split(Game.new(FieldMap.new(2, star)), Game.new(other)) is none
}
