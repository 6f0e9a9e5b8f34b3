// Runs a minute of film whose frames keep their pixels in fixed arrays. A step's time mustn't grow
// with the other frames in memory, so a higher limit should cost about the same.
import framegc { Collector, Graph, Input, Limit, Stage }

const minute = 60 * 24
const hd = 1920 * 1080 * 3

// This allows for a busy machine, and for frames that no longer fit in the processor's cache.
const allowed_slowdown = 4

data Frame<n> { pixels: [u8; n] }

data WrongFrame { number: Int }
data WrongCount { freed: Int, held_bytes: Int }
data TooSlow { limit: Limit }

fn Frame.new(number: Int) -> Frame<n> { Frame { pixels: [u8.wrap(number); n] } }

// It looks at one byte in every few pages, so that the time is mostly the collector's.
fn Frame.check(self, number: Int) {
  for at in 0..n by 9973 {
    if @pixels[n - 1 - at] != u8.wrap(number) { fail WrongFrame { number } }
  }
}

// Scan runs as far ahead of archive as its limit allows.
fn time_film<n>(length: Int, limit: Limit) -> Duration {
  var graph = Graph.new()
  scan = graph.add(Stage { name: "scan", work: :on_demand, limit })
  inputs: List<Input> = [Input { source: scan }]
  archive = graph.add(Stage { name: "archive", work: :every_step, inputs, end: length })
  var frames = Collector<Frame<n>>.new(graph), freed = 0

  start = Clock.monotonic()
  while frames.holdup(archive) is not :finished {
    while frames.start(scan) is :started(number) {
      frames.deliver(scan, number, Frame<n>.new(number), bytes: n).or_fail()
    }

    if frames.start(archive) is :started(number) {
      frame = frames.get(archive, scan, number) else fail WrongFrame { number }
      frame.check(number)
      frames.finish(archive, number)
    }

    for each in frames.collect().freed {
      if each.number != freed { fail WrongFrame { number: each.number } }
      each.frame.check(each.number)
      freed += 1
    }
  }

  taken = Clock.monotonic() - start
  Console.print("{length} frames of {n} bytes, with a limit of {limit}: {taken.ms()} ms")
  if freed != length or frames.held_bytes != 0 {
    fail WrongCount { freed, held_bytes: frames.held_bytes }
  }

  taken
}

fn main() {
  alone = time_film<hd>(minute, limit: 1)
  for limit in [8, 100] {
    if time_film<hd>(minute, limit) > alone * allowed_slowdown { fail TooSlow { limit } }
  }
}
