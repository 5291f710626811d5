// Why the formula is right for any numbers of chains and loops, once the long ones are merged.
part of formula

// The two lengths are 0 if there's no such chain or loop.
spec data Endgame {
  has_one: Bool,
  has_two: Bool,
  threes: Int,
  long_chain: Int,
  fours: Int,
  sixes: Int,
  long_loop: Int,
}

spec fn Endgame.gain(self) -> Int {
  Totals {
    has_one: @has_one,
    has_two: @has_two,
    threes: @threes,
    longer_chains: Int(@long_chain > 0),
    fours: @fours,
    longer_loops: @sixes + Int(@long_loop > 0),
    fields: 3 * @threes + @long_chain + 4 * @fours + 6 * @sixes + @long_loop,
  }.gain()
}

// Returns the formula's gain for each opening, given the opponent's better reply.
spec fn Endgame.gains_of_openings(self) -> [Int?; 7] {
  [
    opening(@has_one, 1, 0, Endgame { ..self, has_one: false }),
    opening(@has_two, 2, 0, Endgame { ..self, has_two: false }),
    opening(@threes > 0, 3, 2, Endgame { ..self, threes: @threes - 1 }),
    opening(@long_chain > 0, @long_chain, 2, Endgame { ..self, long_chain: 0 }),
    opening(@fours > 0, 4, 4, Endgame { ..self, fours: @fours - 1 }),
    opening(@sixes > 0, 6, 4, Endgame { ..self, sixes: @sixes - 1 }),
    opening(@long_loop > 0, @long_loop, 4, Endgame { ..self, long_loop: 0 }),
  ]
}

spec fn opening(exists: Bool, fields: Int, decline_cost: Int, left: Endgame) -> Int? {
  if exists { -Offer { fields, decline_cost }.gain(left.gain()) } else { none }
}

// Each opening leaves fewer fields, so only the true gain can satisfy this everywhere.
pub proof fn the_formula_is_the_best_opening(game: Endgame) {
  spec gains = game.gains_of_openings()

  require 0 <= game.threes < 1 << 40, 0 <= game.fours < 1 << 40, 0 <= game.sixes < 1 << 40
  require game.long_chain == 0 or 4 <= game.long_chain < 1 << 40
  require game.long_loop == 0 or (8 <= game.long_loop < 1 << 40 and game.long_loop % 2 == 0)

  claim every at in 0..7 { (gains[at] else game.gain()) <= game.gain() }
  claim (any at in 0..7 { gains[at] == game.gain() })
    or (game.gain() == 0 and every at in 0..7 { gains[at] is none })

  // Taking the openings one at a time keeps the proof quick.
  prove (gains[0] else game.gain()) <= game.gain()
  prove (gains[1] else game.gain()) <= game.gain()
  prove (gains[2] else game.gain()) <= game.gain()
  prove (gains[3] else game.gain()) <= game.gain()
  prove (gains[4] else game.gain()) <= game.gain()
  prove (gains[5] else game.gain()) <= game.gain()
}
