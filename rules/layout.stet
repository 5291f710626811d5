// The rules again, in words for claims to use. Nothing here runs, so it's written to be obvious.
import ./field_map { FieldMap }

// A map, and for each of its fences, whether it's still open.
pub spec data Layout { map: FieldMap, open: List<Bool> } where open.size == map.fences.size

// The layout in which nothing is drawn.
pub spec fn Layout.blank(map: FieldMap) -> Layout {
  Layout { map, open: map.fences.map(_ => true) }
}

pub spec fn Layout.is_open(self, fence: Int) -> Bool { 0 <= fence < @open.size and @open[fence] }

// Returns whether a fence is open and borders a field.
pub spec fn Layout.is_exit(self, fence: Int, field: Int) -> Bool {
  @is_open(fence) and @map.fences[fence].borders(field)
}

pub spec fn Layout.open_count(self, field: Int) -> Int {
  opaque

  claim result >= 0
  claim (result == 0) == every fence: Int { not @is_exit(fence, field) }

  range_list(0, @open.size).count(fence => @is_exit(fence, field))
}

pub spec fn Layout.closed_count(self) -> Int {
  opaque

  range_list(0, @map.field_count).count(field => @open_count(field) == 0)
}

pub spec fn Layout.draw(self, fence: Int) -> Layout {
  opaque

  claim identical(result.map, @map)
  claim every other: Int {
    result.is_open(other) == (other != fence and @is_open(other))
  }

  if @is_open(fence) { Layout { ..self, open: @open.with_item_at(fence, false) } } else { self }
}

pub spec fn Layout.after(self, moves: [Int]) -> Layout {
  claim identical(result.map, @map)
  claim every fence: Int {
    result.is_open(fence) == (@is_open(fence) and not moves.has(fence))
  }

  last = moves.last() else return self
  @after(moves[..moves.size - 1]).draw(last)
}

// Returns the number of fields that drawing a fence would close.
pub spec fn Layout.closes(self, fence: Int) -> Int {
  opaque

  @draw(fence).closed_count() - @closed_count()
}

pub proof fn counts_after_drawing(layout: Layout, fence: Int, field: Int) {
  about layout.draw(fence).open_count(field)
  claim layout.draw(fence).open_count(field)
    == layout.open_count(field) - Int(layout.is_exit(fence, field))

  if layout.is_open(fence) {
    count_differs_at(
      range_list(0, layout.open.size),
      fence,
      other => layout.draw(fence).is_exit(other, field),
      other => layout.is_exit(other, field),
    )
  }
}
