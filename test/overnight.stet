// Runs long films and large graphs through the collector, with a collection after every step. It
// checks how many frames each one makes and holds, and prints how long a step takes.
import framegc { Collector, Graph, Input, Pattern, Stage, StageId }

import ./support/timing { nanoseconds_since, night }

data Outcome { steps: Int = 0, peak_frames: Int = 0 }
data WrongOutcome { name: Text, found: Outcome, left: Int }
data WrongStep { step: Int? }

type Pipeline { graph: Graph = Graph.new(), stages: List<StageId> = [] }

fn Pipeline.on_demand(edit self, take inputs: List<Input>, end: Int = framegc.endless) -> StageId {
  @add(Stage { name: "filter", work: :on_demand, inputs, end })
}

fn Pipeline.sink(edit self, source: StageId, pattern: Pattern, end: Int) -> StageId {
  @add(Stage { name: "sink", work: :every_step, inputs: [Input { source, pattern }], end })
}

fn Pipeline.add(edit self, take stage: Stage) -> StageId {
  id = @graph.add(stage)
  @stages.push(id)
  id
}

// Gives each stage a step in turn, until none can take one. Each frame counts as one byte.
fn run(edit frames: Collector<Int>, stages: [StageId], edit outcome: Outcome) {
  loop {
    before = outcome.steps
    for stage in stages {
      :started(step) = frames.start(stage) else continue
      frames.deliver(stage, step, step, 1).or_fail()
      _ = frames.collect()
      outcome.steps += 1
      outcome.peak_frames = max(outcome.peak_frames, frames.held_bytes)
    }

    if outcome.steps == before { return }
  }
}

// The stalled stage does nothing until all the others have done what they can.
fn check(name: Str, pipeline: Pipeline, expected: Outcome, stalled: StageId? = none) {
  start = Clock.monotonic()
  var frames = Collector<Int>.new(pipeline.graph), found = Outcome {}
  run(edit frames, pipeline.stages.filter(stage => stage != stalled), edit found)
  if frames.top_holder()?.stage != stalled {
    fail WrongOutcome { name, found, left: frames.held_bytes }
  }

  run(edit frames, pipeline.stages, edit found)
  nanoseconds = nanoseconds_since(start) / found.steps
  Console.print(
    "{name}: {found.steps} steps of {nanoseconds} ns, {found.peak_frames} frames at most"
  )
  if found != expected or frames.held_bytes != 0 {
    fail WrongOutcome { name, found, left: frames.held_bytes }
  }
}

fn film_lab() {
  var lab = Pipeline {}
  scan = lab.on_demand([], night)
  archive = lab.sink(scan, Pattern {}, night)
  denoise = lab.on_demand([Input { source: scan, pattern: Pattern { before: 2, after: 2 } }])
  thumbnails = lab.sink(denoise, Pattern { stride: 24 }, night / 24)
  steps = 2 * night + 2 * night / 24
  check("a night", lab, Outcome { steps, peak_frames: 5 })
  check("thumbnails stalled", lab, Outcome { steps, peak_frames: night / 24 + 4 }, thumbnails)
  check("copy stalled", lab, Outcome { steps, peak_frames: night }, archive)
}

fn wide_window() {
  var lab = Pipeline {}
  _ = lab.sink(lab.on_demand([], night), Pattern { before: 50_000, after: 50_000 }, night)
  check("a window of 100,001", lab, Outcome { steps: 2 * night, peak_frames: 100_001 })
}

fn huge_stride() {
  var lab = Pipeline {}
  _ = lab.sink(lab.on_demand([]), Pattern { stride: 1 << 41 }, 1 << 20)
  check("a stride of 2^41", lab, Outcome { steps: 2 << 20, peak_frames: 1 })
}

fn long_chain() {
  var lab = Pipeline {}
  var source = lab.on_demand([])
  for _ in 0..998 { source = lab.on_demand([Input { source }]) }
  _ = lab.sink(source, Pattern {}, 20)
  check("1,000 stages in a row", lab, Outcome { steps: 20_000, peak_frames: 1 })
}

fn many_readers() {
  var lab = Pipeline {}
  source = lab.on_demand([])
  for _ in 0..1000 { _ = lab.sink(source, Pattern {}, 20) }
  check("1,000 readers", lab, Outcome { steps: 20_020, peak_frames: 1 })
}

fn splits_and_joins() {
  var lab = Pipeline {}
  var source = lab.on_demand([])
  for _ in 0..30 {
    left = lab.on_demand([Input { source }])
    right = lab.on_demand([Input { source }])
    source = lab.on_demand([Input { source: left }, Input { source: right }])
  }

  _ = lab.sink(source, Pattern { stride: 24 }, 500)
  check("30 splits and joins", lab, Outcome { steps: 92 * 500, peak_frames: 2 })
}

// The worst case. Each stage doubles the number of frames that a search has to ask about.
fn doubling_offsets(count: Int) {
  var lab = Pipeline {}
  scan = lab.on_demand([])
  var source = scan
  for k in 0..count {
    distant = Input { source, pattern: Pattern { offset: 2.pow(k) } }
    source = lab.on_demand([Input { source }, distant])
  }

  _ = lab.sink(source, Pattern { stride: 1 << 40 }, 2)
  var frames = Collector<Int>.new(lab.graph)
  frames.advance(scan, 1 << 30)
  start = Clock.monotonic()
  step = frames.next_step(scan)
  Console.print("{count} doubling offsets: one search of {(Clock.monotonic() - start).ms()} ms")
  if step != 1 << 40 { fail WrongStep { step } }
}

fn main() {
  film_lab()
  wide_window()
  huge_stride()
  long_chain()
  many_readers()
  splits_and_joins()
  for count in [16, 18, 20] { doubling_offsets(count) }
}
