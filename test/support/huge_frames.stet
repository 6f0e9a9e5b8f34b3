// Runs frames that leave the stack no room for a copy, so the package mustn't put one there.
import framegc { Collector, Graph, Input, Stage, StageId }
import tasks

const length = 24
const bytes_4k = 3840 * 2160 * 3
const bytes_8k = 7680 * 4320 * 3

data Frame<n> { pixels: [u8; n] }
data WrongFrame { number: Int }

fn new_reel<T: Owned>() -> (Collector<T>, StageId, StageId) {
  var graph = Graph.new()
  scan = graph.add(Stage { name: "scan", work: :on_demand, limit: 2 })
  inputs: List<Input> = [Input { source: scan }]
  archive = graph.add(Stage { name: "archive", work: :every_step, inputs, end: length })
  (Collector.new(graph), scan, archive)
}

// This has two frames of its own on the stack, and a third wouldn't fit.
fn pooled_4k() {
  var (frames, scan, archive) = new_reel<Frame<bytes_4k>>()
  var pool = List<Frame<bytes_4k>>()
  for step in 0..length {
    while frames.start(scan) is :started(number) {
      var frame = pool.pop() else Frame { pixels: [0; bytes_4k] }
      frame.pixels[bytes_4k - 1] = u8(number)
      if frames.deliver(scan, number, frame, bytes_4k) is :refused(_, unused) { pool.push(unused) }
    }

    frame = frames.get(archive, scan, step) else fail WrongFrame { number: step }
    if frame.pixels[bytes_4k - 1] != step { fail WrongFrame { number: step } }
    frames.advance(archive, step + 1)
    for freed in take frames.collect().freed { pool.push(freed.frame) }
  }
}

// This is README.md's way round, for a frame that's larger than the stack.
fn boxed_8k() {
  var (frames, scan, archive) = new_reel<Box<Frame<bytes_8k>>>()
  for step in 0..length {
    while frames.start(scan) is :started(number) {
      frame = Box.of(Frame { pixels: [u8(number); bytes_8k] })
      frames.deliver(scan, number, frame, bytes_8k).or_fail()
    }

    frame = frames.get(archive, scan, step) else fail WrongFrame { number: step }
    if frame.pixels[bytes_8k - 1] != step { fail WrongFrame { number: step } }
    frames.advance(archive, step + 1)
    _ = frames.collect()
  }
}

fn main() {
  pooled_4k()
  _ = tasks.all(boxed_8k, boxed_8k)
}
