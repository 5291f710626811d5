test "a full set has just its fences, on either side of a word's end" {
  count = each(0, 1, 63, 64, 65, 128, 200)
  set = FenceSet.full(count)
  expect set.list() == List.filled_by(count, fence => fence)
  expect set.is_empty() == (count == 0)
  expect not set.has(-1) and not set.has(count)
}

test "it agrees with a plain list" (count: u8, removals: List<u8>) {
  var set = FenceSet.full(count), model = List.filled_by(count, fence => fence)
  for fence in removals {
    expect set.has(fence) == model.has(fence)
    if set.has(fence) { set.remove(fence) }
    model.retain(other => other != fence)
    expect set.list() == model and set.is_empty() == model.is_empty()
  }
}
