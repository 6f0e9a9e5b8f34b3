// Times frames that keep their pixels in fixed arrays. A step's time mustn't grow with the size of
// the other frames in memory, so each run is compared with one that holds no others.
import framegc { Collector, Graph, Input, Limit, Pattern, Stage }
import random

import ./support/timing { compare, nanoseconds_since }

const minute = 60 * 24
const hd = 1920 * 1080 * 3
const uhd = 3840 * 2160 * 3

// This allows for a busy machine, and for frames that no longer fit in the processor's cache.
const slowdown = 4

// Other scripts run beside this one, and may slow just one run of a pair.
const tries = 3

data Frame<n> { pixels: [u8; n] }

data WrongFrame { number: Int }
data WrongCount { freed: Int, held_bytes: Int }

fn Frame.new(number: Int) -> Frame<n> { Frame { pixels: [u8.wrap(number); n] } }

// It looks at one byte in every few pages, so that the time is mostly the collector's.
fn Frame.check(self, number: Int) {
  for at in 0..n by 9973 {
    if @pixels[n - 1 - at] != u8.wrap(number) { fail WrongFrame { number } }
  }
}

// Scan runs as far ahead of archive as its limit allows.
fn time_film<n>(length: Int, limit: Limit) -> Int {
  var graph = Graph.new()
  scan = graph.add(Stage { name: "scan", work: :on_demand, limit })
  inputs: List<Input> = [Input { source: scan }]
  archive = graph.add(Stage { name: "archive", work: :every_step, inputs, end: length })
  var frames = Collector<Frame<n>>.new(graph), freed = 0

  start = Clock.monotonic()
  while frames.holdup(archive) is not :finished {
    while frames.start(scan) is :started(number) {
      frames.deliver(scan, number, Frame<n>.new(number), bytes: n).or_fail()
    }

    if frames.start(archive) is :started(number) {
      frame = frames.get(archive, scan, number) else fail WrongFrame { number }
      frame.check(number)
      frames.finish(archive, number)
    }

    for each in frames.collect().freed {
      if each.number != freed { fail WrongFrame { number: each.number } }
      each.frame.check(each.number)
      freed += 1
    }
  }

  taken_ns = nanoseconds_since(start)
  Console.print("{length} frames of {n} bytes, with a limit of {limit}: {taken_ns / 1_000_000} ms")
  if freed != length or frames.held_bytes != 0 {
    fail WrongCount { freed, held_bytes: frames.held_bytes }
  }

  taken_ns
}

// Delivers and frees frames in a random order, between `held` others that a stalled reader keeps.
fn time_among<n>(length: Int, held: Int) -> Int {
  var graph = Graph.new()
  scan = graph.add(Stage { name: "scan", work: :every_step, end: length })
  stride = length / (held + 1)
  inputs: List<Input> = [Input { source: scan, pattern: Pattern { stride } }]
  _ = graph.add(Stage { name: "stalled", work: :every_step, inputs, end: held })
  var frames = Collector<Frame<n>>.new(graph), running = List<Int>()
  while frames.start(scan) is :started(number) {
    if number % stride == 0 and number / stride < held {
      frames.deliver(scan, number, Frame<n>.new(number), bytes: n).or_fail()
    } else {
      running.push(number)
    }
  }

  var rng = random.new(held)
  rng.shuffle(edit running)
  start = Clock.monotonic()
  for number in running {
    frames.deliver(scan, number, Frame<n>.new(number), bytes: n).or_fail()
    freed = frames.collect().freed
    if freed.size != 1 or frames.held_bytes != held * n {
      fail WrongCount { freed: freed.size, held_bytes: frames.held_bytes }
    }

    freed[0].frame.check(number)
  }

  taken_ns = nanoseconds_since(start)
  Console.print(
    "{running.size} frames of {n} bytes, among {held} others: {taken_ns / 1_000_000} ms"
  )
  taken_ns
}

fn check_among<n>(length: Int, held: Int) {
  name = "{n} bytes among {held} others"
  compare(name, () => time_among<n>(length, 0), () => time_among<n>(length, held), slowdown, tries)
}

fn main() {
  // A program that handles one 4K frame at a time has to run even in a development build.
  _ = time_film<uhd>(24, limit: 8)

  for held in [10, 100, 1000] {
    check_among<16_384>(200_000, held)
    check_among<262_144>(10_000, held)
  }

  for limit in [8, 100] {
    name = "HD with a limit of {limit}"
    compare(
      name,
      () => time_film<hd>(minute, 1),
      () => time_film<hd>(minute, limit),
      slowdown,
      tries,
    )
  }
}
