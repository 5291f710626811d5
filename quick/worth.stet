// A position's *worth* is its fields, less what it costs to keep control through each opening
// that's left. control.stet makes a bound of it. It's the sum of the shares below, so a move only
// has to adjust it for the parts that change.

// Declining gives two fields back, or four of a loop, and each costs two of the margin.
pub const opening_cost = 4
pub const loop_cost = 8

// This is for a chain too.
pub inline fn corridor_worth(length: Int) -> Int { length - opening_cost }

pub inline fn loop_worth(length: Int) -> Int { length - loop_cost }

// A junction is one field, and saves one opening, since it will join two corridors. So joining them
// leaves the worth as it was.
pub const junction_worth = 1 + opening_cost
