test "fields can share several fences, or have only one" {
  map = FieldMap.new(3, [:between(0, 1), :between(1, 0), :outer(2)])
  expect map.field_count == 3 and map.fences.size == 3
}

test "a map can be empty" { expect FieldMap.new(0, []).field_count == 0 }

test "a fence with the same field on both sides borders it once" {
  expect Fence.between(4, 4).fields() == (4, none)
}

test "a map that makes no sense is refused" {
  expect FieldMap.new(-1, []) fails :negative_field_count
  expect FieldMap.new(2, [:outer(0), :between(1, 2)]) fails :fence_off_the_map(1)
  expect FieldMap.new(1, [:outer(-1)]) fails :fence_off_the_map(0)
  expect FieldMap.new(3, [:between(0, 2)]) fails :field_without_a_fence(1)
  expect FieldMap.new(Int.max_value(), [:outer(0)]) fails :field_without_a_fence(1)
}

test "a refusal says what was wrong with the map" {
  expect refusal_of(-1, []) == "a map can't have a negative number of fields"
  expect refusal_of(2, [:outer(0), :between(1, 2)])
    == "fence 1 borders a field that isn't on the map"
  expect refusal_of(3, [:between(0, 2)]) == "field 1 has no fence, so nobody could close it"
}

fn refusal_of(field_count: Int, fences: List<Fence>) -> Text {
  _ = FieldMap.new(field_count, fences) catch error { return "{error}" }
  panic("the map was accepted")
}
