// These lie on either side of what's narrow, and are few, so that keys often repeat.
const samples = [
  pack(0, 0, 0),
  pack(0, 0, 2),
  pack(63, 31, 31),
  pack(64, 0, 0),
  pack(0, 0, 32),
  pack(0, 32, 32),
]

type Sample = Int where 0 <= it < 6

test "it agrees with a Map" (steps: List<(List<Sample>, Int, Int)>) {
  var memo = Memo.new(1 << 30), model = Map<List<Corridor>, Bounds>()
  for (picks, low, high) in steps {
    corridors = picks.map(pick => samples[pick])
    expect memo.find(corridors) == model.get(corridors)
    memo.store(corridors, Bounds { low, high }, 1)
    model[corridors] = Bounds { low, high }
  }

  for corridors, bounds in model { expect memo.find(corridors) == bounds }
}

fn numbered(number: Int) -> List<Corridor> {
  List.filled_by(1 + number % 7, at => pack(number / 50 + at, 0, number % 50))
}

test "nothing is lost as it grows" {
  var memo = Memo.new(1 << 30)
  for number in 0..5000 {
    memo.store(numbered(number), Bounds { low: -number, high: number }, 1)
  }

  for number in 0..5000 {
    expect memo.find(numbered(number)) == Bounds { low: -number, high: number }
  }

  expect memo.find(numbered(5000)) is none
}

test "a key isn't mistaken for another with the same hash" {
  var memo = Memo.new(1 << 30), other = List<u64>()
  memo.store(numbered(1), Bounds { low: 0, high: 0 }, 1)
  hash = hash_of(memo.key)
  encode(numbered(each(8, 6, 4000)), edit other)
  expect memo.entry_in(memo.slot_for(other, hash)) is none
}

test "a full memo stays within its limit, and keeps what was hardest to find" {
  var memo = Memo.new(20_000)
  for number in 0..5000 {
    searched = if number % 100 == 0 { 1000 } else { number % 3 }
    memo.store(numbered(number), Bounds { low: -number, high: number }, searched)
    expect 8 * (memo.entries.size + memo.slots.size) <= 20_000
    expect memo.find(numbered(number)) is not none
  }

  for number in 0..5000 {
    found = memo.find(numbered(number))
    expect found == Bounds { low: -number, high: number } or (found is none and number % 100 != 0)
  }
}

test "a memo with no room remembers nothing" {
  var memo = Memo.new(0)
  memo.store(numbered(1), Bounds { low: 0, high: 0 }, 1)
  expect memo.find(numbered(1)) is none
}
