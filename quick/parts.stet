// What a pool stands for, in words for claims to use. These numbers have no limit.

// Each is a count, apart from the two lengths. A triangle is a loop of three.
pub spec data Parts {
  ones: Int,
  twos: Int,
  triangles: Int,
  threes: Int,
  long_chain: Int,
  fours: Int,
  fives: Int,
  sixes: Int,
  sevens: Int,
  long_loop: Int,
}

pub spec fn Parts.fields(self) -> Int {
  @ones
    + 2 * @twos
    + 3 * (@triangles + @threes)
    + @long_chain
    + 4 * @fours
    + 5 * @fives
    + 6 * @sixes
    + 7 * @sevens
    + @long_loop
}

pub spec fn Parts.loops_of(self, length: Int) -> Int {
  require 4 <= length < 8

  [@fours, @fives, @sixes, @sevens][length - 4]
}

pub spec fn Parts.plus(self, other: Parts) -> Parts {
  Parts {
    ..self,
    threes: @threes + other.threes,
    long_chain: @long_chain + other.long_chain,
    fours: @fours + other.fours,
    fives: @fives + other.fives,
    sixes: @sixes + other.sixes,
    sevens: @sevens + other.sevens,
    long_loop: @long_loop + other.long_loop,
  }
}

pub spec fn Parts.with_chain(self, length: Int) -> Parts {
  match length {
    0 => self
    1 => Parts { ..self, ones: 1 - @ones }
    2 => Parts { ..self, twos: 1 - @twos }
    3 => Parts { ..self, threes: @threes + 1 }
    else => Parts {
      ..self,
      long_chain: if @long_chain > 0 { @long_chain + length - 4 } else { length },
    }
  }
}

// A loop of one or two is the same offer as such a chain.
pub spec fn Parts.with_loop(self, length: Int) -> Parts {
  match length {
    1 | 2 => @with_chain(length)
    3 => Parts { ..self, triangles: 1 - @triangles }
    4 => Parts { ..self, fours: @fours + 1 }
    5 => Parts { ..self, fives: @fives + 1 }
    6 => Parts { ..self, sixes: @sixes + 1 }
    7 => Parts { ..self, sevens: @sevens + 1 }
    else => Parts {
      ..self,
      long_loop: if @long_loop > 0 { @long_loop + length - 8 } else { length },
    }
  }
}

pub spec fn Parts.without_shortest_loop(self) -> (Int, Parts)? {
  if @fours > 0 { return (4, Parts { ..self, fours: @fours - 1 }) }
  if @fives > 0 { return (5, Parts { ..self, fives: @fives - 1 }) }
  if @sixes > 0 { return (6, Parts { ..self, sixes: @sixes - 1 }) }
  if @sevens > 0 { return (7, Parts { ..self, sevens: @sevens - 1 }) }
  if @long_loop > 0 { (@long_loop, Parts { ..self, long_loop: 0 }) } else { none }
}
