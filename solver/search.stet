// Searches reduced positions. A position's gain is how many more of its fields the player to move
// gets than the other one.
//
// The search only ever asks whether a gain reaches a target, which the first good enough move
// settles. It answers with a bound: the gain is at least an answer that reaches the target, and at
// most one that doesn't. Gains, targets and bounds all have the same parity as the number of
// fields.
import ./budget { Budget, GaveUp }
import ./chains { Chains }
import ./corridor { Corridor, Offer, is_independent }
import ./formula { gain_by_formula }
import ./labels { Labeler }
import ./memo { Bounds, Memo }
import ./moves { Move, MoveLister, index_of }
import ./opening { open }
import ./shrink { shrink }

// Before it searches a position, the search offers the question to a helper. That answers with a
// bound, or returns none to leave it to the search. The junctions' labels have no gaps.
pub trait Helper {
  take_over(edit self, edit budget: Budget, corridors: [Corridor], fields: Int, target: Int) -> Int?
    fails GaveUp
}

pub type Search { memo: Memo, chains: Chains, labeler: Box<Labeler>, lister: Box<MoveLister> }

pub fn Search.new(memo_bytes: Size) -> Search {
  Search {
    memo: Memo.new(memo_bytes),
    chains: Chains.new(),
    labeler: Labeler.new(),
    lister: MoveLister.new(),
  }
}

// Returns the gain of a position whose corridors and junctions have this many fields.
pub fn Search.gain(
  edit self,
  edit budget: Budget,
  corridors: [Corridor],
  fields: Int,
  edit helper: any Helper,
) -> Int fails GaveUp {
  var low = -fields, high = fields
  while low < high {
    decreases high - low

    target = high - (high - low) / 4 * 2

    // It's as if the opponent had left this position by a move that offered nothing.
    offer = Offer { fields: 0, decline_cost: 0 }
    trial = Trial { offer, left: copy corridors, fields, target: 2 - target }
    bound = -@bound_move(edit budget, trial, edit helper)
    if bound >= target { low = bound } else { high = bound }
  }

  low
}

// Returns the shortest of the sorted corridors whose opening achieves the position's gain.
pub fn Search.best_opening(
  edit self,
  edit budget: Budget,
  corridors: [Corridor],
  fields: Int,
  gain: Int,
  edit helper: any Helper,
) -> Int fails GaveUp {
  for index in @lister.list(corridors).map(index_of).sorted() {
    // Chains and loops alone have three moves at most.
    if not corridors.all(is_independent) { budget.spend_on_look(corridors.size) }
    trial = Trial.of(corridors, index, fields, gain)
    if @bound_move(edit budget, trial, edit helper) >= gain { return index }
  }

  panic("no opening achieves the gain")
}

// Asks whether a move reaches the target. It has to do so whether the opponent declines the offer
// or takes it all.
type Trial {
  offer: Offer,
  // What's left once the offer is gone, and how many fields that has.
  left: List<Corridor>,
  fields: Int,
  target: Int,
  // The opponent's next plan to look at, and the least bound from those before it.
  plan: Plan? = :take_all,
  bound: Int = Int.max_value(),
}

type Plan = decline | take_all

inline fn Trial.of(corridors: [Corridor], index: Int, fields: Int, target: Int) -> Trial {
  var left = copy corridors
  (offer, size) = open(corridors, index, edit left)
  left.truncate(size)
  trial = Trial { offer, left, fields: fields - offer.fields, target }
  if offer.decline_cost == 0 { return trial }

  // Given a choice, the opponent does at least as well as the average of the two plans.
  ceiling = offer.decline_cost - offer.fields - trial.fields % 2
  if ceiling < target { return Trial { ..trial, plan: none, bound: ceiling } }
  Trial { ..trial, plan: :decline }
}

// Returns the target to ask of what's left, or none once the trial's bound is settled.
inline fn Trial.question(self) -> Int? {
  match try @plan {
    :decline => @target + @lost_if_declined()
    :take_all => 2 - @target - @offer.fields
  }
}

// Takes the bound on what's left that answers that question.
inline fn Trial.answer(edit self, later: Int) {
  declines = @plan == :decline
  @bound = min(@bound, if declines { later - @lost_if_declined() } else { -@offer.fields - later })
  @plan = if declines and @bound >= @target { :take_all } else { none }
}

inline fn Trial.lost_if_declined(self) -> Int { @offer.fields - 2 * @offer.decline_cost }

// A trial whose question is being answered by trying the moves of what it left.
type Level {
  trial: Trial,
  target: Int,
  known: Bounds,
  searched_before: Int,
  moves: List<Move>,
  tried: Int = 0,
  best: Int,
}

// Bounds the gain of a move. The search can go thousands of levels down, which is more than a
// browser's stack holds, so it keeps them in a list.
fn Search.bound_move(
  edit self,
  edit budget: Budget,
  take first: Trial,
  edit helper: any Helper,
) -> Int fails GaveUp {
  var levels = List<Level>()
  var settled = @begin(edit budget, first, edit levels, edit helper)

  // allow(may-not-terminate): each level has fewer corridors, and tries each of its moves once.
  while edit levels.last() is some(level) {
    if settled is some(bound) { level.best = max(level.best, bound) }
    if level.best < level.target and level.tried < level.moves.size {
      index = index_of(level.moves[level.tried])
      level.tried += 1
      budget.spend_on_look(level.trial.left.size)
      trial = Trial.of(level.trial.left, index, level.trial.fields, level.target)
      settled = @begin(edit budget, trial, edit levels, edit helper)
    } else {
      trial = @finish(budget, levels.remove(levels.size - 1))
      settled = @carry_on(edit budget, trial, edit levels, edit helper)
    }
  }

  settled else panic("a trial that isn't settled has a level")
}

inline fn Search.begin(
  edit self,
  edit budget: Budget,
  take trial: Trial,
  edit levels: List<Level>,
  edit helper: any Helper,
) -> Int? {
  if trial.plan is none { return trial.bound }

  trial.fields -= shrink(edit trial.left)
  @labeler.normalize(edit trial.left)
  @carry_on(edit budget, trial, edit levels, edit helper)
}

// Returns a trial's bound, or else adds a level for its first question that needs a search.
inline fn Search.carry_on(
  edit self,
  edit budget: Budget,
  take trial: Trial,
  edit levels: List<Level>,
  edit helper: any Helper,
) -> Int? {
  // allow(may-not-terminate): a trial has at most two questions.
  while trial.question() is some(target) {
    var known = Bounds { low: -trial.fields, high: trial.fields }
    if known.low < target <= known.high { known = @memo.find(trial.left) else known }

    searched_before = budget.searched
    if known.low >= target {
      trial.answer(known.low)
    } else if known.high < target {
      trial.answer(known.high)
    } else if trial.left.all(is_independent) {
      trial.answer(@gain_of_chains(edit budget, trial.left))
    } else if helper.take_over(edit budget, trial.left, trial.fields, target) is some(bound) {
      @memo.store(trial.left, known.settling(target, bound), budget.searched - searched_before)
      trial.answer(bound)
    } else {
      best = -trial.fields
      budget.spend(1)
      moves = @lister.list(trial.left)
      levels.push(Level { trial, target, known, searched_before, moves, best })
      return none
    }
  }

  trial.bound
}

// Remembers what a level found, and returns its trial with the question answered.
inline fn Search.finish(edit self, budget: Budget, take level: Level) -> Trial {
  bounds = level.known.settling(level.target, level.best)
  @memo.store(level.trial.left, bounds, budget.searched - level.searched_before)
  level.trial.answer(level.best)
  take level.trial
}

fn Search.gain_of_chains(edit self, edit budget: Budget, corridors: [Corridor]) -> Int
    fails GaveUp {
  by_formula = gain_by_formula(corridors)
  positions = if by_formula is none { @chains.load(corridors) } else { 1 }
  budget.spend(positions)
  gain = by_formula else @chains.gain()
  @memo.store(corridors, Bounds { low: gain, high: gain }, positions)
  gain
}
