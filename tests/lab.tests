// Small pipelines that the other tests share. A frame is just its own number.
import framegc { Collector, Graph, Input, Limit, NamedStage, Pattern, Stage, StageId, endless }

import ./film { Film, nearby, reads }

// Denoise reads one frame on each side, and thumbnails read every fourth frame of denoise.
pub data Lab { frames: Collector<Int>, scan: StageId, denoise: StageId, thumbnails: StageId }

pub fn Lab.new() -> Lab {
  var graph = Graph.new()
  scan = graph.add(Stage { name: "scan", work: :on_demand, end: 12 })
  window = Input { source: scan, pattern: Pattern { before: 1, after: 1 } }
  denoise = graph.add(Stage { name: "denoise", work: :on_demand, inputs: [window], end: 12 })
  sparse = Input { source: denoise, pattern: Pattern { stride: 4 } }
  thumbnails = graph.add(Stage { name: "thumbnails", work: :every_step, inputs: [sparse], end: 3 })
  Lab { frames: Collector.new(graph), scan, denoise, thumbnails }
}

// Scan is on demand, and archive reads it at each step.
pub data Reel { film: Film, scan: StageId, archive: StageId }

pub fn Reel.new(
  end: Int = 10,
  scan_limit: Limit? = none,
  archive_limit: Limit? = none,
  pattern: Pattern = Pattern {},
  names: (Str, Str) = ("scan", "archive"),
) -> Reel {
  var film = Film {}
  scan = film.add(names.0, :on_demand, [], end, scan_limit)
  archive = film.add(names.1, :every_step, [Input { source: scan, pattern }], end, archive_limit)
  Reel { film, scan, archive }
}

// Archive reads scan, and so does denoise, with two frames on each side. Encode reads each frame of
// denoise, and thumbnails reads one in 24.
pub data Night {
  film: Film,
  scan: StageId,
  archive: StageId,
  denoise: StageId,
  encode: StageId,
  thumbnails: StageId,
}

// Archive is declared with scan's end, and encode with denoise's.
pub fn Night.new(
  scan_end: Int = endless,
  denoise_end: Int = endless,
  thumbnails_end: Int = endless,
  scan_limit: Limit? = none,
  denoise_limit: Limit? = none,
) -> Night {
  var film = Film {}
  scan = film.add("scan", :on_demand, [], scan_end, scan_limit)
  archive = film.add("archive", :every_step, [reads(scan)], scan_end)
  window = Input { source: scan, pattern: nearby }
  denoise = film.add("denoise", :on_demand, [window], denoise_end, denoise_limit)
  encode = film.add("encode", :every_step, [reads(denoise)], denoise_end)
  thumbnails = film.add("thumbnails", :every_step, [reads(denoise, stride: 24)], thumbnails_end)
  Night { film, scan, archive, denoise, encode, thumbnails }
}

// A frame that can't be copied.
pub unique type Buffer { pub number: Int }

// Starts and delivers at most `count` of a stage's steps, and returns them. It doesn't collect.
pub fn deliver_steps(
  edit frames: Collector<Int>,
  stage: StageId,
  count: Int,
  bytes: Size = 100,
) -> List<Int> {
  var steps = List<Int>()
  while steps.size < count and frames.start(stage) is :started(step) {
    frames.deliver(stage, step, step, bytes).or_fail()
    steps.push(step)
  }

  steps
}

// Collects, and returns the numbers of the freed frames that `stage` made.
pub fn collect_from(edit frames: Collector<Int>, stage: StageId) -> List<Int> {
  frames.collect().freed.filter(freed => freed.stage == stage).map(freed => freed.frame)
}

pub fn named(stage: StageId, name: Str) -> NamedStage { NamedStage { stage, name } }
