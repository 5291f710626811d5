import ../rules/field_map { Fence, FieldMap }
import ../rules/game { Game }
import ../solver/reduce { reduce }

// Field 0 is a junction with four ways out. The last of them goes through field 1.
const star: List<Fence> = [:outer(0), :outer(0), :outer(0), :between(0, 1), :outer(1)]

fn split(before: Game, after: Game) -> List<u64>? {
  (earlier, later) = (Sheet.new(before), Sheet.new(after))
  Origin.of(earlier, reduce(earlier)).split(later, reduce(later))
}

test "a later position of the same game is made of its pieces, and an earlier one isn't" {
  (before, after) = (Game.new(FieldMap.new(2, star)), Game.replay(FieldMap.new(2, star), [1]))
  expect split(before, before) == [1, 2, 4, 8]
  expect split(before, after) == [1, 4, 8]
  expect split(after, before) is none
}

test "the same fence numbers on another map aren't the same pieces" {
  other = FieldMap.new(2, [:outer(0), :outer(0), :outer(1), :between(0, 1), :outer(1)])
  expect split(Game.new(FieldMap.new(2, star)), Game.new(other)) is none
}

test "a field of a larger map isn't mistaken for the outside" {
  larger = FieldMap.new(2, List.filled(3, Fence.between(0, 1)))
  expect split(Game.new(FieldMap.new(1, List.filled(3, Fence.outer(0)))), Game.new(larger)) is none
}
