// Remembers what's known about reduced positions. An entry holds its whole position and not just a
// hash, so it's never mistaken for another, and it's good for any game on any map.
import ./corridor { Corridor, high_end, length_of, low_end, pack }
import ./labels { mix }

// The gain of the player to move lies in low..=high.
pub data Bounds { low: Int, high: Int }

// Returns the bounds once a search has answered a target with another.
pub inline fn Bounds.settling(self, target: Int, bound: Int) -> Bounds {
  if bound >= target { Bounds { ..self, low: bound } } else { Bounds { ..self, high: bound } }
}

// An entry is a run of words: its low bound, its high bound, its effort, and then its key. The
// effort is the bit width of the most positions that a search of it has taken.
const low_at = 0
const high_at = 1
const effort_at = 2
const key_at = 3

// A slot is 0 if it's empty. Otherwise it has the top bits of a key's hash, which settle most
// mismatches without a look at the entry, and then the key's position in `entries`.
const position_bits = 40
const initial_slots = 64

// The number of slots is a power of two, and at least half of them are empty.
pub type Memo { entries: List<u64>, slots: List<u64>, count: Size, max_words: Size, key: List<u64> }

pub fn Memo.new(max_bytes: Size) -> Memo {
  Memo {
    entries: [],
    slots: List.filled(initial_slots, 0),
    count: 0,
    max_words: max_bytes / 8,
    key: [],
  }
}

pub fn Memo.find(edit self, corridors: [Corridor]) -> Bounds? {
  encode(corridors, edit @key)
  entry = try @entry_in(@slot_for(@key, hash_of(@key)))
  Bounds { low: Int.wrap(@entries[entry + low_at]), high: Int.wrap(@entries[entry + high_at]) }
}

// `searched` is how many positions it took to find the bounds.
pub fn Memo.store(edit self, corridors: [Corridor], bounds: Bounds, searched: Size) {
  encode(corridors, edit @key)
  hash = hash_of(@key)
  entry = @entry_in(@slot_for(@key, hash)) else (@add_key(hash) else return)
  @entries[entry + low_at] = u64.wrap(bounds.low)
  @entries[entry + high_at] = u64.wrap(bounds.high)
  @entries[entry + effort_at] = max(@entries[entry + effort_at], u64(u64(searched).bit_width()))
}

// Adds an entry for the key that was last encoded, unless no room can be made for it.
fn Memo.add_key(edit self, hash: u64) -> Int? {
  if not @has_room() { @forget_easiest() }
  if not @has_room() { return none }

  @count += 1
  if @slots.size < slots_for(@count) { @rebuild_slots() }
  entry = @entries.size
  @slots[@slot_for(@key, hash)] = slot_value(hash, entry)
  @entries.grow_by(key_at, 0)
  @entries.extend(@key)
  entry
}

fn Memo.has_room(self) -> Bool {
  @entries.size + key_at + @key.size + slots_for(@count + 1) <= @max_words
}

fn slots_for(count: Size) -> Int { max(1 << u64(2 * count).bit_width(), initial_slots) }

// Drops at least half of what's stored, beginning with what's quickest to work out again.
fn Memo.forget_easiest(edit self) {
  var words_by_effort = [0; 65], entry = 0
  while entry < @entries.size {
    words_by_effort[Int(@entries[entry + effort_at])] += @end_of(entry) - entry
    entry = @end_of(entry)
  }

  var least_kept = 0, dropped = 0
  while 2 * dropped < @entries.size {
    dropped += words_by_effort[least_kept]
    least_kept += 1
  }

  var kept = 0
  (entry, @count) = (0, 0)
  while entry < @entries.size {
    size = @end_of(entry) - entry
    if @entries[entry + effort_at] >= least_kept {
      @entries.copy_items(entry, kept, size)
      kept += size
      @count += 1
    }

    entry += size
  }

  @entries.truncate(kept)
  @rebuild_slots()
}

// Returns the slot that has the key, or else the empty one where it belongs.
inline fn Memo.slot_for(self, key: [u64], hash: u64) -> Int {
  var slot = Int(hash & u64(@slots.size - 1))

  // allow(may-not-terminate): at least half of the slots are empty.
  while @entry_in(slot) is some(entry) {
    if @slots[slot] >> position_bits == hash >> position_bits and @has_key(entry, key) { break }
    slot = (slot + 1) & (@slots.size - 1)
  }

  slot
}

// A key begins with its size, so this stops before it can run past a shorter one.
inline fn Memo.has_key(self, entry: Int, key: [u64]) -> Bool {
  for at, word in key {
    if @entries[entry + key_at + at] != word { return false }
  }

  true
}

inline fn Memo.entry_in(self, slot: Int) -> Int? {
  if @slots[slot] == 0 { none } else { Int(@slots[slot] % (1 << position_bits)) - key_at }
}

inline fn slot_value(hash: u64, entry: Int) -> u64 {
  (hash >> position_bits << position_bits) | u64(entry + key_at)
}

fn Memo.rebuild_slots(edit self) {
  @slots.clear()
  @slots.grow_to(slots_for(@count), 0)
  var entry = 0
  while entry < @entries.size {
    end = @end_of(entry)
    key = @entries[entry + key_at..end]
    hash = hash_of(key)
    @slots[@slot_for(key, hash)] = slot_value(hash, entry)
    entry = end
  }
}

inline fn Memo.end_of(self, entry: Int) -> Int {
  entry + key_at + key_size(@entries[entry + key_at])
}

// A key's first word has its number of corridors, and a bit that says whether they're narrow. Most
// positions have only narrow ones, and those are packed four to a word.
const narrow_bits = pack(63, 31, 31)

fn encode(corridors: [Corridor], edit key: List<u64>) {
  var used_bits: u64 = 0
  for corridor in corridors { used_bits |= corridor }
  is_narrow = used_bits & ~narrow_bits == 0
  key.clear()
  key.push(u64(2 * corridors.size + Int(is_narrow)))
  if not is_narrow { return key.extend(corridors) }

  for start in 0..corridors.size by 4 {
    var word: u64 = 0
    for corridor in corridors[start..min(start + 4, corridors.size)] {
      word = (word <<% 16) | narrow(corridor)
    }

    key.push(word)
  }
}

inline fn key_size(first_word: u64) -> Int {
  corridor_count = Int(first_word / 2)
  1 + (if first_word % 2 == 1 { corridor_count.ceil_div(4) } else { corridor_count })
}

inline fn narrow(corridor: Corridor) -> u64 {
  claim if corridor & ~narrow_bits == 0 { result < 1 << 16 and widen(result) == corridor } by bits

  (u64(length_of(corridor)) << 10) | (u64(low_end(corridor)) << 5) | u64(high_end(corridor))
}

spec fn widen(code: u64) -> u64 {
  ((code >> 10) <<% 24) | ((code >> 5 & 31) <<% 12) | (code & 31)
}

inline fn hash_of(key: [u64]) -> u64 {
  var hash: u64 = 0
  for word in key { hash = mix(hash ^ word) }
  hash
}
