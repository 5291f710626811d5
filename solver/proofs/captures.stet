// Lemmas about taking fields and declining them.
part of captures

proof fn one_more_capture(start: Layout, run: Run, at: Layout, fence: Int, longer: Run) {
  require run_leads_to(start, run, at), at.is_open(fence), at.closes(fence) > 0
  require longer.moves == run.moves + [fence], longer.fields == run.fields + at.closed_by(fence)
  claim run_leads_to(start, longer, at.draw(fence))

  prove longer.moves[..longer.moves.size - 1] == run.moves
  prove start.are_captures(longer.moves)
  prove identical(at.draw(fence), start.after(longer.moves))
  prove at.are_closed_by(at.closed_by(fence), at.draw(fence))
  prove start.are_closed_by(longer.fields, at.draw(fence))
}

proof fn captures_are_distinct(start: Layout, moves: [Int]) {
  require start.are_captures(moves)
  claim every at, fence in moves { start.is_open(fence) and not moves[at + 1..].has(fence) }

  if moves.size > 0 { captures_are_distinct(start, moves[..moves.size - 1]) }
}

// Taking a field can only put the one beyond it on offer.
proof fn others_stay_alone(layout: Layout, fence: Int, taken: Int, spared: [Int]) {
  require layout.is_exit(fence, taken), layout.open_count(taken) == 1
  claim every field: Int {
    if field != across(layout, fence, taken)
        and (field == taken or is_left_alone(layout, field, spared)) {
      is_left_alone(layout.draw(fence), field, spared)
    }
  }
}
