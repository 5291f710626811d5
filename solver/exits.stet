// Finds the way out of a field that has only one or two open fences, without a list for each field.
import ../rules/game { Game }

// Each field has the XOR of its open fences' numbers.
pub type Exits { combined: List<Int> }

pub fn Exits.new(game: Game) -> Exits {
  var exits = Exits { combined: List.filled(game.map.field_count, 0) }
  for fence in game.open_fences() { exits.toggle(game, fence) }
  exits
}

// Adds a fence, or removes one that has been drawn.
pub fn Exits.toggle(edit self, game: Game, fence: Int) {
  (first, second) = game.map.fences[fence].fields()
  @combined[first] ^= fence
  if second is some(field) { @combined[field] ^= fence }
}

// Returns the open fence of a field that has just one.
pub fn Exits.only(self, field: Int) -> Int { @combined[field] }

// Returns the other open fence of a field that has just two.
pub fn Exits.other(self, field: Int, entrance: Int) -> Int { @combined[field] ^ entrance }

// Returns the field across a fence from this one, or none if that's the outside.
pub fn across(game: Game, fence: Int, field: Int) -> Int? {
  (first, second) = game.map.fences[fence].fields()
  if first == field { second } else { some(first) }
}
