// Times frames that keep their pixels in fixed arrays. A step's time mustn't grow with the size of
// the other frames in memory, so each run is compared with one that holds no others.
import framegc { Collector, Graph, Input, Limit, Pattern, Stage }
import random

const minute = 60 * 24
const hd = 1920 * 1080 * 3
const uhd = 3840 * 2160 * 3

// This allows for a busy machine, and for frames that no longer fit in the processor's cache.
const allowed_slowdown = 4

data Frame<n> { pixels: [u8; n] }

data WrongFrame { number: Int }
data WrongCount { freed: Int, held_bytes: Int }
data TooSlow { bytes: Int, held: Int }

fn Frame.new(number: Int) -> Frame<n> { Frame { pixels: [u8.wrap(number); n] } }

// It looks at one byte in every few pages, so that the time is mostly the collector's.
fn Frame.check(self, number: Int) {
  for at in 0..n by 9973 {
    if @pixels[n - 1 - at] != u8.wrap(number) { fail WrongFrame { number } }
  }
}

// Scan runs as far ahead of archive as its limit allows.
fn time_film<n>(length: Int, limit: Limit) -> Duration {
  var graph = Graph.new()
  scan = graph.add(Stage { name: "scan", work: :on_demand, limit })
  inputs: List<Input> = [Input { source: scan }]
  archive = graph.add(Stage { name: "archive", work: :every_step, inputs, end: length })
  var frames = Collector<Frame<n>>.new(graph), freed = 0

  start = Clock.monotonic()
  while frames.holdup(archive) is not :finished {
    while frames.start(scan) is :started(number) {
      frames.deliver(scan, number, Frame<n>.new(number), bytes: n).or_fail()
    }

    if frames.start(archive) is :started(number) {
      frame = frames.get(archive, scan, number) else fail WrongFrame { number }
      frame.check(number)
      frames.finish(archive, number)
    }

    for each in frames.collect().freed {
      if each.number != freed { fail WrongFrame { number: each.number } }
      each.frame.check(each.number)
      freed += 1
    }
  }

  taken = Clock.monotonic() - start
  Console.print("{length} frames of {n} bytes, with a limit of {limit}: {taken.ms()} ms")
  if freed != length or frames.held_bytes != 0 {
    fail WrongCount { freed, held_bytes: frames.held_bytes }
  }

  taken
}

// Delivers and frees frames in a random order, between `held` others that a stalled reader keeps.
fn time_among<n>(length: Int, held: Int) -> Duration {
  var graph = Graph.new()
  scan = graph.add(Stage { name: "scan", work: :every_step, end: length })
  stride = length / (held + 1)
  inputs: List<Input> = [Input { source: scan, pattern: Pattern { stride } }]
  _ = graph.add(Stage { name: "stalled", work: :every_step, inputs, end: held })
  var frames = Collector<Frame<n>>.new(graph), running = List<Int>()
  while frames.start(scan) is :started(number) {
    if number % stride == 0 and number / stride < held {
      frames.deliver(scan, number, Frame<n>.new(number), bytes: n).or_fail()
    } else {
      running.push(number)
    }
  }

  var rng = random.new(held)
  rng.shuffle(edit running)
  start = Clock.monotonic()
  for number in running {
    frames.deliver(scan, number, Frame<n>.new(number), bytes: n).or_fail()
    freed = frames.collect().freed
    if freed.size != 1 or frames.held_bytes != held * n {
      fail WrongCount { freed: freed.size, held_bytes: frames.held_bytes }
    }

    freed[0].frame.check(number)
  }

  taken = Clock.monotonic() - start
  Console.print("{running.size} frames of {n} bytes, among {held} others: {taken.ms()} ms")
  taken
}

// Other scripts run beside this one, and may slow just one run of a pair. So a pair gets three
// tries.
fn compare<E>(bytes: Int, held: Limit, fewest: Limit, time: fn(Limit) -> Duration fails E) {
  for _ in 0..3 {
    if time(held) <= time(fewest) * allowed_slowdown { return }
  }

  fail TooSlow { bytes, held }
}

fn main() {
  // A program that handles one 4K frame at a time has to run even in a development build.
  _ = time_film<uhd>(24, limit: 8)

  for held in [10, 100, 1000] {
    compare(16_384, held, 0, count => time_among<16_384>(200_000, held: count))
    compare(262_144, held, 0, count => time_among<262_144>(10_000, held: count))
  }

  for held in [8, 100] { compare(hd, held, 1, limit => time_film<hd>(minute, limit)) }
}
