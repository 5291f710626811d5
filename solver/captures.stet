// What to do when fields are there for the taking. Only two plans can be best: take them all and
// then move elsewhere, or leave the last few so that the opponent has to.
import ../rules/game { Game }
import ./sheet { Sheet }

// Fences in the order that they're drawn, and the fields that they close.
pub data Run { moves: List<Int>, fields: List<Int> }

// Closes fields for as long as it can, without drawing any of the spared fences.
pub fn take_all(edit sheet: Sheet, spared: [Int] = []) -> Run {
  var run = Run { moves: [], fields: [] }
  run.moves.reserve(16)
  run.fields.reserve(16)
  for start in 0..sheet.outside {
    var field = start
    while sheet.open_count(field) == 1 {
      fence = sheet.only_exit(field)
      if spared.has(fence) { break }

      run.moves.push(fence)
      sheet.draw(fence, edit run.fields)
      field = sheet.across(fence, field)
    }
  }

  run
}

// A fence that closes nothing, and cuts off a pair of fields on each side of it that would
// otherwise be taken. That leaves two or four `fields`.
pub data Refusal { fence: Int, fields: Int }

// Returns the cheapest way to decline some of what was taken from a game, which left `rest`.
// There's none if every fence around those fields would close one.
pub fn refusal(game: Game, rest: Sheet, taken: Run) -> Refusal? {
  var best: Refusal? = none
  for fence in taken.moves {
    (first, second) = rest.sides[fence]
    if game.open_count(first) == 1 or (second != rest.outside and game.open_count(second) == 1) {
      continue
    }

    fields = 2 * (Int(rest.open_count(first) == 0) + Int(rest.open_count(second) == 0))
    if fields < (best?.fields else Int.max_value()) { best = Refusal { fence, fields } }
  }

  best
}

// Puts back what was taken, and plays the turn that ends with the refusal instead.
pub fn decline(edit sheet: Sheet, taken: Run, refusal: Refusal) -> Run {
  var spared: List<Int> = [refusal.fence]
  (first, second) = sheet.sides[refusal.fence]
  for field in [first, second] {
    if sheet.open_count(field) > 0 { continue }

    within_pair = taken.moves.first_where(fence => {
      fence != refusal.fence and (sheet.sides[fence].0 == field or sheet.sides[fence].1 == field)
    })

    spared.push(within_pair else panic("a quiet fence isn't the last of its field"))
  }

  for fence in taken.moves { sheet.rub_out(fence) }
  var run = take_all(edit sheet, spared)
  run.moves.push(refusal.fence)
  sheet.draw(refusal.fence, edit run.fields)
  run
}
