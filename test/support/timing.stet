// What the timing scripts share. They time some work, and compare it with the same work on a small
// pipeline. Times are in nanoseconds.

pub const night = 12 * 60 * 60 * 24  // Twelve hours of film, at 24 frames a second.

// Jumping around in memory costs a few times as much, and a busy machine adds to that. Work that
// grows with the film costs hundreds of times as much, or more.
pub const allowed_slowdown = 30

pub data TooSlow { name: Text, taken_ns: Int, limit_ns: Int }
data WrongAnswer { name: Text }

pub fn nanoseconds_since(start: MonotonicTime) -> Int {
  (Clock.monotonic() - start).micros() * 1000
}

// Repeats a check for a tenth of a second, and returns the nanoseconds that each one took.
pub fn time(name: Str, is_right: fn() -> Bool) -> Int {
  start = Clock.monotonic()
  var count = 0
  while count == 0 or Clock.monotonic() - start < 100ms {
    batch = count + 1
    for _ in 0..batch {
      if not is_right() { fail WrongAnswer { name } }
    }

    count += batch
  }

  nanoseconds = nanoseconds_since(start) / count
  Console.print("{name}: {nanoseconds.with_commas()} ns")
  nanoseconds
}

// Fails unless `large` takes at most `slowdown` times as long as `small`, in one of the tries.
pub fn compare<E>(
  name: Str,
  small: fn() -> Int fails E,
  large: fn() -> Int fails E,
  slowdown: Int = allowed_slowdown,
  tries: Int = 1,
) {
  require tries > 0

  for attempt in 1..=tries {
    limit_ns = (small() + 1) * slowdown
    taken_ns = large()
    if taken_ns <= limit_ns { return }
    if attempt == tries { fail TooSlow { name, taken_ns, limit_ns } }
  }
}
