// Small pipelines that the other tests share. A frame is just its own number.
import framegc { Collector, Graph, Input, Limit, NamedStage, Pattern, Stage, StageId }

// Denoise reads one frame on each side, and thumbnails read every fourth frame of denoise.
pub data Lab { frames: Collector<Int>, scan: StageId, denoise: StageId, thumbnails: StageId }

pub fn Lab.new() -> Lab {
  var graph = Graph.new()
  scan = graph.add(Stage { name: "scan", work: :on_demand, end: 12 })
  nearby = Input { source: scan, pattern: Pattern { before: 1, after: 1 } }
  denoise = graph.add(Stage { name: "denoise", work: :on_demand, inputs: [nearby], end: 12 })
  sparse = Input { source: denoise, pattern: Pattern { stride: 4 } }
  thumbnails = graph.add(Stage { name: "thumbnails", work: :every_step, inputs: [sparse], end: 3 })
  Lab { frames: Collector.new(graph), scan, denoise, thumbnails }
}

// Scan is on demand, and archive reads it at each step.
pub data Reel { graph: Graph, scan: StageId, archive: StageId }

pub fn Reel.new(
  end: Int = 10,
  scan_limit: Limit? = none,
  archive_limit: Limit? = none,
  pattern: Pattern = Pattern {},
  names: (Str, Str) = ("scan", "archive"),
) -> Reel {
  var graph = Graph.new()
  scan = graph.add(Stage { name: names.0, work: :on_demand, end, limit: scan_limit })
  inputs: List<Input> = [Input { source: scan, pattern }]
  archive = graph.add(Stage { name: names.1, work: :every_step, inputs, end, limit: archive_limit })
  Reel { graph, scan, archive }
}

// A frame that can't be copied.
pub unique type Buffer { pub number: Int }

// Starts and delivers at most `count` of a stage's steps, and returns them. It doesn't collect.
pub fn deliver_steps(
  edit frames: Collector<Int>,
  stage: StageId,
  count: Int,
  bytes: Size = 100,
) -> List<Int> {
  var steps = List<Int>()
  while steps.size < count and frames.start(stage) is :started(step) {
    frames.deliver(stage, step, step, bytes).or_fail()
    steps.push(step)
  }

  steps
}

// Collects, and returns the numbers of the freed frames that `stage` made.
pub fn collect_from(edit frames: Collector<Int>, stage: StageId) -> List<Int> {
  frames.collect().freed.filter(freed => freed.stage == stage).map(freed => freed.frame)
}

pub fn named(stage: StageId, name: Str) -> NamedStage { NamedStage { stage, name } }
