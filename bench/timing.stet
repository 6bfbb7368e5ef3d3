// How every benchmark times a call, and holds it to a limit.

import backbone { Problem }

pub data Timing { call: Text, taken: Duration }
pub data TooSlow { call: Text, ms: Int, limit_ms: Int }

// Makes a call some number of times, and prints how long it took on average.
pub fn time(name: Str, call: fn() fails Problem, times: Int = 1) -> ignorable Timing {
  require times > 0

  start = Clock.monotonic()
  for _ in 0..times { call() }
  taken = (Clock.monotonic() - start) / times
  Console.print("  {name}: {taken.ms()} ms")
  Timing { call: name, taken }
}

pub fn Timing.check_under(self, limit: Duration) fails TooSlow {
  if @taken >= limit {
    fail TooSlow { call: @call, ms: @taken.ms(), limit_ms: limit.ms() }
  }
}
