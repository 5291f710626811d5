// Splits a position's corridors into the pieces of an earlier one, so that what was learned on one
// turn of a game still has the same keys on the next.
import ../rules/field_map { Fence }
import ../rules/game { Game }
import ../solver/corridor { Corridor, high_end, is_independent, length_of, low_end }
import ../solver/reduce { Reduced }
import ./board { only }

// The fences of the earlier position's corridors, apart from its chains and loops.
pub type Origin { fences: List<Member> }

data Member { number: Int, fence: Fence, piece: u64 }

pub fn Origin.empty() -> Origin { Origin { fences: [] } }

// A ring is two pieces, since it needs two slots.
pub fn piece_count(corridor: Corridor) -> Int {
  if is_independent(corridor) { 0 } else { 1 + Int(low_end(corridor) == high_end(corridor)) }
}

// Makes each of the game's corridors a piece. There must be no more than a board has slots.
pub fn Origin.of(game: Game, reduced: Reduced) -> Origin {
  var firsts = List<Int>(), count = 0
  for corridor in reduced.corridors {
    firsts.push(count)
    count += piece_count(corridor)
  }

  var fences = List<Member>()
  for number in game.open_fences() {
    index = reduced.corridor_of[number]
    corridor = reduced.corridors[index]
    if is_independent(corridor) { continue }

    is_second = piece_count(corridor) == 2 and number == reduced.openings[index]
    fences.push(Member {
      number,
      fence: game.map.fences[number],
      piece: only(firsts[index] + Int(is_second)),
    })
  }

  Origin { fences }
}

// Returns the pieces of each corridor, or none unless those at junctions are made of whole pieces.
// It compares the fences themselves, so the game may be any game on any map.
pub fn Origin.split(self, game: Game, reduced: Reduced) -> List<u64>? {
  var pieces = List.filled(reduced.corridors.size, u64(0))
  var used = u64(0), unused = u64(0), matched = 0
  for Member { number, fence, piece } in @fences {
    if not game.is_open(number) or is_independent(reduced.corridors[reduced.corridor_of[number]]) {
      unused |= piece
    } else {
      if game.map.fences[number] != fence { return none }
      pieces[reduced.corridor_of[number]] |= piece
      used |= piece
      matched += 1
    }
  }

  needed = reduced.corridors.sum(corridor => if is_independent(corridor) {
    0
  } else {
    length_of(corridor) + 1
  })

  if matched == needed and used & unused == 0 { pieces } else { none }
}
