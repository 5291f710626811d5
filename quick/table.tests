import ./pool { Pool }

const nothing_known = Bounds { low: -bias, high: max_bound }

fn numbered(number: Int) -> Key {
  Key { pieces: u64(number / 4) << 50, pool: Pool { bits: u64(number % 4) << (pool_bits - 2) } }
}

fn bounds_for(number: Int) -> Bounds {
  Bounds { low: number % 300 - max_bound, high: max_bound - number % 299 }
}

test "a key gets its own bounds or none, however small the table is" {
  max_bytes = each(0, 10_000, 1 << 20)
  var table = Table.new(max_bytes), kept = 0
  for number in 1..=5000 {
    expect table.find(numbered(number)) == nothing_known
    table.tighten(numbered(number), bounds_for(number).low, is_low: true)
    table.tighten(numbered(number), bounds_for(number).high, is_low: false)
    expect table.find(numbered(number)) == bounds_for(number)
  }

  for number in 1..=5000 {
    found = table.find(numbered(number))
    if found == bounds_for(number) { kept += 1 } else { expect found == nothing_known }
  }

  expect table.buckets.size <= max(max_bytes / bucket_bytes, least_buckets)
  expect max_bytes < 1 << 20 or kept > 2500
  table.clear()
  expect table.find(numbered(5000)) == nothing_known
}

test "a pool that's too wide for an entry isn't mistaken for one that fits" {
  var table = Table.new(0)
  table.tighten(numbered(5), 7, is_low: true)
  Key { pieces, pool } = each(numbered(5), Key {})
  wide = Pool { bits: pool.bits | (u64(1) << each(pool_bits..64)) }
  expect table.find(Key { pieces, pool: wide }) == nothing_known
}
