// Whole pipelines that jam, stall or finish under their limits.
import framegc { Collector, FrameId, Graph, Input, Limit, Pattern, Stage, StageId }

import ./lab { Reel, named }

const frame_bytes = 50
const nearby = Pattern { before: 2, after: 2 }

// Gives the stages a step each in this order, with a collection after each, until none can start.
// Only the `makers` deliver frames. It returns the most frames that were ever in memory.
fn run(
  edit frames: Collector<Int>,
  turns: [StageId],
  makers: [StageId],
  hang: FrameId? = none,
) -> Int {
  var peak = 0, is_hung = false, has_moved = true
  while has_moved {
    has_moved = false
    for stage in turns {
      if is_hung and stage == hang?.stage { continue }
      :started(number) = frames.start(stage) else continue
      has_moved = true
      if hang == FrameId { stage, number } {
        is_hung = true
      } else if makers.has(stage) {
        frames.deliver(stage, number, number, frame_bytes).or_fail()
      } else {
        frames.finish(stage, number)
      }

      peak = max(peak, frames.held_bytes / frame_bytes)
      _ = frames.collect()
    }
  }

  peak
}

// Checks that a stage with no running step has just these frames, which `reader` may ask for.
fn expect_frames(frames: Collector<Int>, source: StageId, reader: StageId, first: Int, last: Int) {
  expect frames.places_used(source) == last - first + 1
  for number in first..=last { expect frames.get(reader, source, number) == number }
}

test "a limit that's narrower than a window jams, until it's raised" {
  Reel { graph, scan, archive } = Reel.new(scan_limit: 4, pattern: nearby)
  var frames = Collector<Int>.new(graph)
  _ = run(edit frames, [scan, archive], makers: [scan])
  expect frames.start(scan) == :full
  expect_frames(frames, scan, archive, first: 0, last: 3)
  expect frames.start(archive) == :waiting(FrameId { stage: scan, number: 4 })
  for stage in [scan, archive] {
    expect frames.holdup(stage) == :jammed([named(scan, "scan")])
  }

  frames.set_limit(scan, 5)
  expect frames.holdup(archive) == :busy([named(scan, "scan")])
  expect run(edit frames, [scan, archive], makers: [scan]) == 5
  for stage in [scan, archive] { expect frames.holdup(stage) == :finished }
}

data Night {
  graph: Graph,
  scan: StageId,
  archive: StageId,
  denoise: StageId,
  encode: StageId,
  thumbnails: StageId,
}

fn Night.new() -> Night {
  var graph = Graph.new()
  scan = graph.add(Stage { name: "scan", work: :on_demand, end: 240, limit: 8 })
  archive = graph.add(Stage {
    name: "archive",
    work: :every_step,
    inputs: [Input { source: scan }],
    end: 240,
  })

  window = Input { source: scan, pattern: nearby }
  denoise =
    graph.add(Stage { name: "denoise", work: :on_demand, inputs: [window], end: 240, limit: 4 })
  clean = Input { source: denoise }
  encode = graph.add(Stage { name: "encode", work: :every_step, inputs: [clean], end: 240 })
  sparse = Input { source: denoise, pattern: Pattern { stride: 24 } }
  thumbnails = graph.add(Stage { name: "thumbnails", work: :every_step, inputs: [sparse], end: 10 })
  Night { graph, scan, archive, denoise, encode, thumbnails }
}

fn Night.turns(self) -> List<StageId> {
  [@scan, @scan, @scan, @archive, @denoise, @encode, @thumbnails]
}

test "limits hold back a scanner that's three times as fast as the rest" {
  night = Night.new()
  var frames = Collector<Int>.new(night.graph)
  expect run(edit frames, night.turns(), makers: [night.scan, night.denoise]) <= 12
  for stage in night.turns() { expect frames.holdup(stage) == :finished }
  expect frames.held_bytes == 0
}

test "a hung stage is named, and not the top holder that's waiting for it" {
  night = Night.new()
  var frames = Collector<Int>.new(night.graph)
  hang = FrameId { stage: night.encode, number: 18 }
  _ = run(edit frames, night.turns(), [night.scan, night.denoise], hang)
  expect_frames(frames, night.scan, night.denoise, first: 20, last: 27)
  expect_frames(frames, night.denoise, night.encode, first: 18, last: 21)
  expect frames.held_bytes == 12 * frame_bytes
  expect frames.top_holder() is some(top) and top.stage == night.denoise and top.frames == 8
  for stage in night.turns() {
    expect frames.holdup(stage) == :busy([named(night.encode, "encode")])
  }
}

// Mix reads scan by two paths, which are 12 frames apart. Sound has nothing to do with them.
data Mixer { frames: Collector<Int>, scan: StageId, ahead: StageId, mix: StageId, sound: StageId }

// Leaves sound's first step running, and runs the others.
fn run_mixer(limit: Limit) -> Mixer {
  var graph = Graph.new()
  scan = graph.add(Stage { name: "scan", work: :on_demand, end: 100, limit })
  later = Input { source: scan, pattern: Pattern { offset: 12 } }
  ahead = graph.add(Stage { name: "ahead", work: :on_demand, inputs: [later], end: 100 })
  inputs: List<Input> = [Input { source: scan }, Input { source: ahead }]
  mix = graph.add(Stage { name: "mix", work: :every_step, inputs, end: 100 })
  sound = graph.add(Stage { name: "sound", work: :every_step, end: 100 })
  var frames = Collector<Int>.new(graph)
  expect frames.start(sound) == :started(0)
  _ = run(edit frames, [scan, ahead, mix], makers: [scan, ahead])
  Mixer { frames, scan, ahead, mix, sound }
}

test "a jam is found while another stage is busy, and giving up a step clears it" {
  var mixer = run_mixer(limit: 12)
  expect_frames(mixer.frames, mixer.scan, mixer.mix, first: 0, last: 11)
  for stage in [mixer.scan, mixer.ahead, mixer.mix] {
    expect mixer.frames.holdup(stage) == :jammed([named(mixer.scan, "scan")])
  }

  expect mixer.frames.holdup(mixer.sound) == :busy([named(mixer.sound, "sound")])
  mixer.frames.advance(mixer.mix, 1)
  expect mixer.frames.holdup(mixer.mix) == :collect
  _ = mixer.frames.collect()
  expect mixer.frames.holdup(mixer.mix) == :busy([named(mixer.scan, "scan")])
}

test "a limit that spans both paths doesn't jam" {
  Mixer { frames, scan, ahead, mix, .. } = run_mixer(limit: 13)
  for stage in [scan, ahead, mix] { expect frames.holdup(stage) == :finished }
}
