// What to do when fields are there for the taking. Only two plans can be best: take them all and
// then move elsewhere, or leave the last few so that the opponent has to.
part proofs/captures

import ../rules/game { Game }
import ../rules/layout { Layout }
import ../theory/declining {
  across, can_decline_with, cannot_decline, cost_of, is_cheapest, is_gift, is_inner,
  only_pairs_are_left,
}
import ../theory/taking { after_taking_all, captures_leave_the_rest, same_rest }
import ./sheet { Sheet }

// Fences in the order that they're drawn, and the fields that they close.
pub data Run { moves: List<Int>, fields: List<Int> }

pub spec fn run_leads_to(before: Layout, run: Run, after: Layout) -> Bool {
  opaque

  before.are_captures(run.moves)
    and identical(after, before.after(run.moves))
    and before.are_closed_by(run.fields, after)
}

// Returns whether a run has taken all that it could from the sheet's game.
pub spec fn took_all(sheet: Sheet, run: Run) -> Bool {
  run_leads_to(sheet.start(), run, sheet.layout())
    and identical(sheet.layout(), after_taking_all(sheet.start()))
}

// Returns whether a field can't be taken, except by a spared fence.
spec fn is_left_alone(layout: Layout, field: Int, spared: [Int]) -> Bool {
  opaque

  layout.open_count(field) != 1 or any fence in spared { layout.is_exit(fence, field) }
}

// Closes fields for as long as it can, without drawing any of the spared fences.
pub fn take_all(edit sheet: Sheet, spared: [Int] = []) -> Run {
  spec before = (old sheet).layout()

  claim run_leads_to(before, result, sheet.layout())
  claim every fence in spared { not result.moves.has(fence) }
  claim if spared.is_empty() { identical(sheet.layout(), after_taking_all(before)) }
  claim every field in 0..sheet.outside { is_left_alone(sheet.layout(), field, spared) }
  claim identical(sheet.start(), (old sheet).start())

  var run = Run { moves: [], fields: [] }
  run.moves.reserve(16)
  run.fields.reserve(16)
  for start in 0..sheet.outside {
    invariant run_leads_to(before, run, sheet.layout())
    invariant every fence in spared { not run.moves.has(fence) }
    invariant every other in 0..start { is_left_alone(sheet.layout(), other, spared) }

    var field = start
    while sheet.open_count(field) == 1 {
      invariant run_leads_to(before, run, sheet.layout())
      invariant every fence in spared { not run.moves.has(fence) }
      invariant every other in 0..=start {
        other == field or is_left_alone(sheet.layout(), other, spared)
      }

      fence = sheet.only_exit(field)
      if spared.has(fence) { break }

      spec (earlier, run_before) = (sheet.layout(), run)
      run.moves.push(fence)
      sheet.draw(fence, edit run.fields)
      proof {
        one_more_capture(before, run_before, earlier, fence, run)
        prove sheet.start().is_open(fence) and sheet.sides[fence] == earlier.sides(fence)
        others_stay_alone(earlier, fence, field, spared)
      }

      field = sheet.across(fence, field)
    }
  }

  proof {
    captures_leave_the_rest(before, run.moves)
    same_rest(sheet.layout(), before)
  }

  run
}

pub fn on_offer(edit sheet: Sheet) -> List<Int> {
  claim lists_what_can_be_taken((old sheet).layout(), result)

  take_all(edit sheet).fields.sorted()
}

// Returns whether these are all the fields that the player to move could take, in order.
pub spec fn lists_what_can_be_taken(layout: Layout, fields: [Int]) -> Bool {
  layout.are_closed_by(fields, after_taking_all(layout)) and fields.is_sorted()
}

pub spec fn takes_everything(start: Layout, moves: [Int]) -> Bool {
  start.after(moves).closed_count() == after_taking_all(start).closed_count()
}

// A fence that closes nothing, and cuts off a pair of fields on each side of it that would
// otherwise be taken. That leaves two or four `fields`.
pub data Refusal { fence: Int, fields: Int }

// Returns the cheapest way to decline some of what was taken from a game, which left `rest`.
// There's none if every fence around those fields would close one.
pub fn refusal(game: Game, rest: Sheet, taken: Run) -> Refusal? {
  spec start = game.layout()

  proved require identical(rest.start(), start) and took_all(rest, taken)
  claim match result {
    some(left) => is_cheapest(start, left.fence) and left.fields == cost_of(start, left.fence)
    none => cannot_decline(start)
  }

  proof captures_are_distinct(start, taken.moves)
  var best: Refusal? = none
  for at, fence in taken.moves {
    invariant if best is some(left) {
      can_decline_with(start, left.fence) and left.fields == cost_of(start, left.fence)
    }

    invariant every other in taken.moves[..at] {
      if can_decline_with(start, other) {
        best is some(left) and left.fields <= cost_of(start, other)
      }
    }

    (first, second) = rest.sides[fence]
    prove start.is_open(fence) and (first, second) == start.sides(fence)
    prove not after_taking_all(start).is_open(fence)
    if game.open_count(first) == 1 or (second != rest.outside and game.open_count(second) == 1) {
      continue
    }

    fields = 2 * (Int(rest.open_count(first) == 0) + Int(rest.open_count(second) == 0))
    if fields < (best?.fields else Int.max_value()) { best = Refusal { fence, fields } }
  }

  best
}

// Puts back what was taken, and plays the turn that ends with the refusal instead.
pub fn decline(edit sheet: Sheet, taken: Run, refusal: Refusal) -> Run {
  spec start = (old sheet).start()

  proved require took_all(sheet, taken) and is_cheapest(start, refusal.fence)
  claim result.moves.last() == refusal.fence and start.is_one_turn(result.moves)
  claim identical(sheet.layout(), start.after(result.moves))
  claim is_gift(start, sheet.layout(), cost_of(start, refusal.fence))

  (first, second) = sheet.sides[refusal.fence]
  prove (first, second) == start.sides(refusal.fence)
  left = inner_fence(sheet, taken, refusal.fence, first)
  right = inner_fence(sheet, taken, refusal.fence, second)
  put_back(edit sheet, taken)
  var run = take_all(edit sheet, [refusal.fence, left, right])
  proof {
    captures_leave_the_rest(start, run.moves)
    only_pairs_are_left(start, sheet.layout(), refusal.fence, left, right)
  }

  run.moves.push(refusal.fence)
  sheet.draw(refusal.fence, edit run.fields)
  run
}

// Returns the fence inside the pair that's left on one side of the fence that declines. If that
// side wasn't taken, there's no pair, and it returns the same fence.
fn inner_fence(rest: Sheet, taken: Run, declining: Int, side: Int) -> Int {
  spec start = rest.start()

  proved require took_all(rest, taken) and can_decline_with(start, declining)
  proved require side == start.sides(declining).0 or side == start.sides(declining).1
  claim is_inner(start, declining, side, result)

  if rest.open_count(side) > 0 { return declining }

  proof captures_are_distinct(start, taken.moves)
  inner = taken.moves.first_where(fence => {
    fence != declining and (rest.sides[fence].0 == side or rest.sides[fence].1 == side)
  })

  inner else panic("a quiet fence isn't the last of its field")
}

inline fn put_back(edit sheet: Sheet, taken: Run) {
  spec start = (old sheet).start()

  proved require run_leads_to(start, taken, sheet.layout())
  claim identical(sheet.layout(), start) and identical(sheet.start(), start)

  proof captures_are_distinct(start, taken.moves)
  for at, fence in taken.moves {
    invariant every other: Int {
      sheet.layout().is_open(other) == (start.is_open(other) and not taken.moves[at..].has(other))
    }

    sheet.rub_out(fence)
  }
}
