// Ends or gives up a night's steps out of order, as workers do that share a film out among them.
// That must take about as long as ending them in order does, however wide their windows are.
import framegc { Collector, Graph, Input, Pattern, Stage }
import random { Rng }

import ./support/timing { TooSlow, allowed_slowdown, nanoseconds_since, night }

data WrongFrames { name: Text, freed: Int }

// Starts every step, and then scans and denoises them in this order, with a collection after each.
// It returns the nanoseconds that it took.
fn run(name: Str, pattern: Pattern, order: [Int], limit_ns: Int) -> Int {
  var graph = Graph.new()
  scan = graph.add(Stage { name: "scan", work: :on_demand, end: night })
  inputs: List<Input> = [Input { source: scan, pattern }]
  denoise = graph.add(Stage { name: "denoise", work: :every_step, inputs, end: night })

  start = Clock.monotonic()
  var frames = Collector<Int>.new(graph), freed = 0, steps_done = 0
  for stage in [scan, denoise] {
    while frames.start(stage) is :started(_) {}
    for step in order {
      frames.deliver(stage, step, step, 1).or_fail()
      freed += frames.collect().freed.size
      steps_done += 1
      check_time(name, start, steps_done, limit_ns)
    }
  }

  if freed != 2 * night { fail WrongFrames { name, freed } }
  taken_ns = nanoseconds_since(start)
  Console.print("{name}: {steps_done} steps of {taken_ns / steps_done} ns")
  taken_ns
}

// Cuts the thumbnails short by one at a time. Denoise hasn't started, and only one in 24 of its
// steps is wanted, so each cut has to find which of its input the earlier ones still need.
fn cut_from_the_end(pattern: Pattern, limit_ns: Int) {
  name = "cut from the end"
  var graph = Graph.new()
  scan = graph.add(Stage { name: "scan", work: :on_demand, end: night })
  wide = Input { source: scan, pattern }
  denoise = graph.add(Stage { name: "denoise", work: :on_demand, inputs: [wide] })
  sparse = Input { source: denoise, pattern: Pattern { stride: 24 } }
  count = night / 24
  thumbnails =
    graph.add(Stage { name: "thumbnails", work: :every_step, inputs: [sparse], end: count })

  start = Clock.monotonic()
  var frames = Collector<Int>.new(graph), freed = 0
  while frames.start(scan) is :started(step) { frames.deliver(scan, step, step, 1).or_fail() }
  for end in reverse 0..count {
    frames.end_at(thumbnails, end)
    freed += frames.collect().freed.size
    check_time(name, start, count - end, limit_ns)
  }

  if freed != night { fail WrongFrames { name, freed } }
  Console.print("{name}: {(Clock.monotonic() - start).ms()} ms")
}

// A run that grows with the film could take hours, so it fails as soon as it passes its limit.
fn check_time(name: Str, start: MonotonicTime, steps_done: Int, limit_ns: Int) {
  if steps_done % 256 != 0 { return }
  taken_ns = nanoseconds_since(start)
  if taken_ns > limit_ns {
    fail TooSlow { name: "{name}, after {steps_done} steps", taken_ns, limit_ns }
  }
}

// Cuts the film into reels, which are shuffled, and each run forward or backward. A few workers or
// many take a reel each, do a step in turn, and then take the next reels.
fn draw_order(edit rng: Rng, reel_count: Int) -> List<Int> {
  var reels = List.filled_by(reel_count, reel => {
    first = reel * night / reel_count
    List.filled_by((reel + 1) * night / reel_count - first, i => first + i)
  })

  rng.shuffle(edit reels)
  for edit reel in reels {
    if rng.chance(0.5) { reel.reverse() }
  }

  var order = List<Int>()
  for batch in reels.chunks(rng.between(1, reel_count)) {
    for i in 0..night.ceil_div(reel_count) { order += batch.filter_map(reel => reel.get(i)) }
  }

  order
}

fn main() {
  nearby = Pattern { before: 2, after: 2 }
  in_order_ns =
    run("in order", nearby, List.filled_by(night, i => i), limit_ns: 10m.micros() * 1000)
  limit_ns = in_order_ns * allowed_slowdown

  eight_reels = List.filled_by(night, i => i % 8 * (night / 8) + i / 8)
  _ = run("eight workers with a reel each", nearby, eight_reels, limit_ns)

  wide = Pattern { before: 50_000, after: 50_000 }
  _ = run(
    "a wide window, last step first",
    wide,
    List.filled_by(night, i => night - 1 - i),
    limit_ns,
  )
  cut_from_the_end(wide, limit_ns)

  var rng = random.new(1)
  for reel_count in [2, 5, 100, 10_000, night] {
    _ = run("{reel_count} reels", nearby, draw_order(edit rng, reel_count), limit_ns)
  }
}
