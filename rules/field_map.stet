// A map says which fields each fence stands between. That's all that matters to the game, so the
// fields can have any shape, and needn't lie in a plane.

// A place where a fence can be drawn: between two fields, or on the outer edge of one.
pub type Fence = between(Int, Int) | outer(Int)

// Returns the one or two fields that a fence borders. A fence with the same field on both sides, as
// on a cylinder, borders it only once.
pub fn Fence.fields(self) -> (Int, Int?) {
  claim every field: Int {
    @borders(field) == (result.0 == field or result.1 == some(field))
  }

  claim result.1 != some(result.0)

  match self {
    :between(a, b) => (a, if a == b { none } else { some(b) })
    :outer(a) => (a, none)
  }
}

pub fn Fence.borders(self, field: Int) -> Bool {
  match self {
    :between(a, b) => a == field or b == field
    :outer(a) => a == field
  }
}

fn Fence.is_within(self, field_count: Int) -> Bool {
  claim result == every field: Int {
    if @borders(field) { 0 <= field < field_count }
  }

  prove match self {
    :between(a, b) => @borders(a) and @borders(b)
    :outer(a) => @borders(a)
  }

  match self {
    :between(a, b) => 0 <= a < field_count and 0 <= b < field_count
    :outer(a) => 0 <= a < field_count
  }
}

pub type MapError = negative_field_count | fence_off_the_map(Int) | field_without_a_fence(Int)

pub MapError is Shown {
  fn text(self) -> Text {
    match self {
      :negative_field_count => "a map can't have a negative number of fields"
      :fence_off_the_map(fence) => "fence {fence} borders a field that isn't on the map"
      :field_without_a_fence(field) => "field {field} has no fence, so nobody could close it"
    }
  }
}

// Fields are numbered from 0, and a fence's number is its position in the list.
pub type FieldMap { pub readonly field_count: Size, pub readonly fences: List<Fence> }
  claim every fence in @fences { fence.is_within(@field_count) }
  claim every field in 0..@field_count { @fences.any(fence => fence.borders(field)) }

pub fn FieldMap.new(field_count: Int, take fences: List<Fence>) -> FieldMap fails MapError {
  claim succeeds
    == (field_count >= 0
      and (old fences).all(fence => fence.is_within(field_count))
      and every field in 0..field_count { (old fences).any(fence => fence.borders(field)) })
  claim if succeeds {
    result.field_count == field_count and result.fences == old fences
  }

  if field_count < 0 { fail :negative_field_count }
  if fences.find_where(fence => not fence.is_within(field_count)) is some(number) {
    fail :fence_off_the_map(number)
  }

  // A Set's size follows the list's, so a huge field_count is refused without allocating for it.
  var fenced = Set<Int>()
  for number, fence in fences {
    invariant every field: Int {
      fenced.has(field) == fences[..number].any(earlier => earlier.borders(field))
    }

    (first, second) = fence.fields()
    fenced.add(first)
    if second is some(field) { fenced.add(field) }
  }

  for field in 0..field_count {
    if not fenced.has(field) { fail :field_without_a_fence(field) }
  }

  FieldMap { field_count, fences }
}
