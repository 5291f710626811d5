// Chooses which of the two searches takes a position. If that's the general one, it hands each
// later position that fits to the quick one.
import ../quick/quick { Quick, Root }
import ./budget { Budget, GaveUp }
import ./corridor { Corridor, is_independent }
import ./reduce { Reduced }
import ./search { Search }
import ./sheet { Sheet }

pub type Searches { general: Search, quick: Quick }

pub fn Searches.new(max_bytes: Size) -> Searches {
  quarter = max_bytes / 4
  Searches { general: Search.new(quarter), quick: Quick.new(3 * quarter) }
}

// A position with nothing to take, as it's needed by the search that was chosen for it. The general
// search needs its corridors and its number of fields.
pub type Job = quick(Root) | general([Corridor], Int)

pub fn Searches.assign(edit self, sheet: Sheet, reduced: Reduced, fields: Int) -> Job {
  if not is_many_chains(reduced.corridors) and @quick.load(sheet, reduced, fields) is some(root) {
    return :quick(root)
  }

  :general(reduced.corridors, fields)
}

// With no junction, the general search has a formula or a table for the answer. From this many
// chains and loops up, that's sooner than the quick search, even if they'd fit it.
const many_chains = 32

fn is_many_chains(corridors: [Corridor]) -> Bool {
  corridors.size >= many_chains and corridors.all(is_independent)
}

pub fn Searches.gain(edit self, edit budget: Budget, job: Job) -> Int fails GaveUp {
  match job {
    :quick(root) => @quick.gain(edit budget, root)
    :general(corridors, fields) => @general.gain(edit budget, corridors, fields, edit @quick)
  }
}

// Returns the first of the job's corridors whose opening achieves its gain.
pub fn Searches.best_opening(edit self, edit budget: Budget, job: Job, gain: Int) -> Int
    fails GaveUp {
  match job {
    :quick(root) => @quick.best_opening(edit budget, root, gain)
    :general(corridors, fields) =>
      @general.best_opening(edit budget, corridors, fields, gain, edit @quick)
  }
}
