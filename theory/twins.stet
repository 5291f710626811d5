// Two fences that stand between the same two fields are as good as each other.
import ../rules/layout { Layout, same_fences }
import ./minimax { a_best_move, gain, gain_of_move, no_move_does_better }
import ./taking { open_total }

pub proof fn twins_are_alike(layout: Layout, a: Int, b: Int) {
  require layout.is_open(a), layout.is_open(b), layout.sides(a) == layout.sides(b)
  claim gain_of_move(layout, a) == gain_of_move(layout, b)

  a_twin_leaves_no_more(layout, a, b)
  a_twin_leaves_no_more(layout, b, a)
}

proof fn a_twin_leaves_no_more(layout: Layout, a: Int, b: Int) {
  require layout.is_open(a), layout.is_open(b), layout.sides(a) == layout.sides(b)
  decreases open_total(layout)
  claim gain(layout.draw(a)) <= gain(layout.draw(b))

  if a != b and a_best_move(layout.draw(a)) is some(reply) {
    if reply == b {
      same_fences(layout.draw(a).draw(b), layout.draw(b).draw(a))
      no_move_does_better(layout.draw(b), a)
    } else {
      a_twin_leaves_no_more(layout.draw(reply), a, b)
      a_twin_leaves_no_more(layout.draw(reply), b, a)
      same_fences(layout.draw(a).draw(reply), layout.draw(reply).draw(a))
      same_fences(layout.draw(b).draw(reply), layout.draw(reply).draw(b))
      no_move_does_better(layout.draw(b), reply)
    }
  }
}
