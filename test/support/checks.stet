// The stopwatch that the scripts share, and their one way of failing.

// The longest wait that the package promises for its largest cases.
pub const promised_wait = 2s

// Returns the work's result, and how long it took.
pub fn timed<T, E>(work: fn() -> T fails E) -> (T, Duration) {
  start = Clock.monotonic()
  result = work()
  (result, Clock.monotonic() - start)
}

// Ends the script, and says what's wrong with which case, unless something holds.
pub fn check(label: Str, holds: Bool, fault: Str) {
  if holds { return }
  Log.line("{label}: {fault}")
  panic("a check failed")
}

pub fn check_wait(label: Str, took: Duration, limit: Duration = promised_wait) {
  Console.print("{label.pad_end(72)} {took.ms()} ms")
  check(label, took <= limit, "it took {took}, and the limit is {limit}")
}
