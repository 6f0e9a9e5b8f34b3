// Times a call, and compares it with the same call on a small pipeline.

// This allows for a busy machine. Work that grows with the film costs thousands of times as much.
const allowed_slowdown = 30

data TooSlow { name: Text, small_ns: Int, large_ns: Int }
data WrongAnswer { name: Text }

// Repeats a check for a tenth of a second, and returns the nanoseconds that each one took.
pub fn time(name: Str, is_right: fn() -> Bool) -> Int {
  start = Clock.monotonic()
  var count = 0
  while count == 0 or Clock.monotonic() - start < 100ms {
    batch = count + 1
    for _ in 0..batch {
      if not is_right() { fail WrongAnswer { name } }
    }

    count += batch
  }

  nanoseconds = (Clock.monotonic() - start).micros() * 1000 / count
  Console.print("{name}: {nanoseconds.with_commas()} ns")
  nanoseconds
}

pub fn compare(name: Str, small_ns: Int, large_ns: Int) {
  if large_ns > (small_ns + 1) * allowed_slowdown { fail TooSlow { name, small_ns, large_ns } }
}
