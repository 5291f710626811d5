// Prints the benchmarks' times so that they line up.

pub fn in_ms(duration: Duration) -> Text {
  "{(duration.float_seconds() * 1000.0).to_fixed(2).pad_start(9)} ms"
}
