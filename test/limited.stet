// Times limits and `holdup` on long films and large graphs. A call that mustn't depend on a size is
// compared with the same call on a small pipeline.
import framegc { Collector, Graph, Holdup, Input, Limit, NamedStage, Pattern, Stage, StageId }

import ./support/timing { compare, night, time }

// A collector whose scan has run ahead of the other stages.
data Backlog { frames: Collector<Int>, scan: StageId, sink: StageId }

// Puts `depth` on-demand stages between scan and a sink, each reading the one before at offsets of
// 0 and 1. Scan then does all that it can, and the others do nothing.
fn Backlog.new(length: Int, limit: Limit?, depth: Int = 0) -> Backlog {
  var graph = Graph.new()
  scan = graph.add(Stage { name: "scan", work: :on_demand, limit })
  var source = scan
  for _ in 0..depth {
    inputs: List<Input> = [Input { source }, Input { source, pattern: Pattern { offset: 1 } }]
    source = graph.add(Stage { name: "filter", work: :on_demand, inputs })
  }

  sink =
    graph.add(Stage { name: "sink", work: :every_step, inputs: [Input { source }], end: length })
  var frames = Collector<Int>.new(graph)
  while frames.start(scan) is :started(step) { frames.deliver(scan, step, step, 1).or_fail() }
  Backlog { frames, scan, sink }
}

fn Backlog.busy_sink(self) -> Holdup { :busy([NamedStage { stage: @sink, name: "sink" }]) }

fn full_answer(held: Int) -> Int {
  var lab = Backlog.new(held + 1, limit: held)
  time("starting a stage that's full with {held} frames", () => lab.frames.start(lab.scan) is :full)
}

fn stalled_sink(length: Int, held: Int) -> Int {
  lab = Backlog.new(length, limit: held)
  time("asking about a stage that's full with {held} frames of {length}", () => {
    lab.frames.holdup(lab.scan) == lab.busy_sink()
  })
}

// The sink waits for scan's last step, so scan is involved. It isn't full, so its frames don't
// count.
fn stalled_scan(held: Int) -> Int {
  var lab = Backlog.new(held + 1, limit: held)
  lab.frames.set_limit(lab.scan, none)
  while lab.frames.start(lab.sink) is :started(_) {}
  time("asking about stages with {held} frames and running steps, and no limit", () => {
    lab.frames.holdup(lab.sink) is :busy(stages) and stages.size == 2
  })
}

fn jam_behind(depth: Int) {
  lab = Backlog.new(night, 1, depth)
  jam = Holdup.jammed([NamedStage { stage: lab.scan, name: "scan" }])
  _ = time(
    "finding a jam behind {depth} stages and 2^{depth} paths",
    () => lab.frames.holdup(lab.sink) == jam,
  )
}

fn main() {
  compare("a full answer", () => full_answer(8), () => full_answer(night))
  compare(
    "a stalled sink",
    () => stalled_sink(10, held: 8),
    () => stalled_sink(framegc.endless, held: 8),
  )
  compare("a stalled scan", () => stalled_scan(8), () => stalled_scan(night))
  _ = stalled_sink(night + 1, held: night)
  for depth in [60, 1000] { jam_behind(depth) }
}
