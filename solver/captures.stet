// What to do when fields are there for the taking. Only two plans can be best: take them all and
// then move elsewhere, or leave the last few so that the opponent has to.
part proofs/captures

import ../rules/game { Game }
import ../rules/layout { Layout, same_fences }
import ./sheet { Sheet }

// Fences in the order that they're drawn, and the fields that they close.
pub data Run { moves: List<Int>, fields: List<Int> }

pub spec fn run_leads_to(before: Layout, run: Run, after: Layout) -> Bool {
  opaque

  before.are_captures(run.moves)
    and identical(after, before.after(run.moves))
    and before.are_closed_by(run.fields, after)
}

// Returns whether a field can't be taken, except by a spared fence.
spec fn is_left_alone(layout: Layout, field: Int, spared: [Int]) -> Bool {
  layout.open_count(field) != 1 or any fence in spared { layout.is_exit(fence, field) }
}

// Closes fields for as long as it can, without drawing any of the spared fences.
pub fn take_all(edit sheet: Sheet, spared: [Int] = []) -> Run {
  spec before = (old sheet).layout()

  claim run_leads_to(before, result, sheet.layout())
  claim every fence in spared { not result.moves.has(fence) }
  claim every field in 0..sheet.outside { is_left_alone(sheet.layout(), field, spared) }
  claim identical(sheet.start(), (old sheet).start())

  var run = Run { moves: [], fields: [] }
  run.moves.reserve(16)
  run.fields.reserve(16)
  for start in 0..sheet.outside {
    invariant run_leads_to(before, run, sheet.layout())
    invariant every fence in spared { not run.moves.has(fence) }
    invariant every other in 0..start { is_left_alone(sheet.layout(), other, spared) }

    var field = start
    while sheet.open_count(field) == 1 {
      invariant run_leads_to(before, run, sheet.layout())
      invariant every fence in spared { not run.moves.has(fence) }
      invariant every other in 0..=start {
        other == field or is_left_alone(sheet.layout(), other, spared)
      }

      fence = sheet.only_exit(field)
      if spared.has(fence) { break }

      spec (earlier, run_before) = (sheet.layout(), run)
      run.moves.push(fence)
      sheet.draw(fence, edit run.fields)
      proof one_more_capture(before, run_before, earlier, fence, run)
      field = sheet.across(fence, field)
    }
  }

  run
}

// A fence that closes nothing, and cuts off a pair of fields on each side of it that would
// otherwise be taken. That leaves two or four `fields`.
pub data Refusal { fence: Int, fields: Int }

// Returns the cheapest way to decline some of what was taken from a game, which left `rest`.
// There's none if every fence around those fields would close one.
pub fn refusal(game: Game, rest: Sheet, taken: Run) -> Refusal? {
  var best: Refusal? = none
  for fence in taken.moves {
    (first, second) = rest.sides[fence]
    if game.open_count(first) == 1 or (second != rest.outside and game.open_count(second) == 1) {
      continue
    }

    fields = 2 * (Int(rest.open_count(first) == 0) + Int(rest.open_count(second) == 0))
    if fields < (best?.fields else Int.max_value()) { best = Refusal { fence, fields } }
  }

  best
}

// Puts back what was taken, and plays the turn that ends with the refusal instead.
pub fn decline(edit sheet: Sheet, taken: Run, refusal: Refusal) -> Run {
  proved require run_leads_to(sheet.start(), taken, sheet.layout())

  var spared: List<Int> = [refusal.fence]
  (first, second) = sheet.sides[refusal.fence]
  for field in [first, second] {
    if sheet.open_count(field) > 0 { continue }

    within_pair = taken.moves.first_where(fence => {
      fence != refusal.fence and (sheet.sides[fence].0 == field or sheet.sides[fence].1 == field)
    })

    spared.push(within_pair else panic("a quiet fence isn't the last of its field"))
  }

  put_back(edit sheet, taken)
  var run = take_all(edit sheet, spared)
  run.moves.push(refusal.fence)
  sheet.draw(refusal.fence, edit run.fields)
  run
}

inline fn put_back(edit sheet: Sheet, taken: Run) {
  spec start = (old sheet).start()

  proved require run_leads_to(start, taken, sheet.layout())
  claim identical(sheet.layout(), start) and identical(sheet.start(), start)

  proof captures_are_distinct(start, taken.moves)
  for at, fence in taken.moves {
    invariant identical(sheet.start(), start)
    invariant every other: Int {
      sheet.layout().is_open(other) == (start.is_open(other) and not taken.moves[at..].has(other))
    }

    sheet.rub_out(fence)
  }

  proof same_fences(sheet.layout(), start)
}
