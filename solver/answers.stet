// Keeps the answers to the positions that a caller has asked about. The quick search forgets one
// game when it turns to another, and this saves it from solving the same position again.
import ./budget { Budget }
import ./corridor { Corridor }
import ./memo { Bounds, Memo }

// A number for each position, as both of its bounds.
pub type Answers { memo: Memo }

pub fn Answers.new(max_bytes: Size) -> Answers { Answers { memo: Memo.new(max_bytes) } }

pub fn Answers.recall_or<E>(
  edit self,
  edit budget: Budget,
  corridors: [Corridor],
  work_out: fn(edit Budget) -> Int fails E,
) -> Int {
  if @memo.find(corridors) is some(known) { return known.low }

  searched_before = budget.searched
  answer = work_out(edit budget)
  searched = budget.searched - searched_before
  if searched > 0 {
    @memo.store(corridors, Bounds { low: answer, high: answer }, searched)
  }

  answer
}
