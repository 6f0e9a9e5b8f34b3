import framegc { Collector, FrameId, Graph, Stage }

import ./lab { Lab, collect_from, deliver_steps }

test "a canceled step is reported once, and keeps its input until it ends" {
  var lab = Lab.new()
  _ = deliver_steps(edit lab.frames, lab.scan, 2)
  expect lab.frames.start(lab.denoise) == :started(0)
  lab.frames.advance(lab.thumbnails, 1)
  collection = lab.frames.collect()
  expect collection.canceled == [FrameId { stage: lab.denoise, number: 0 }]
  expect collection.freed.is_empty() and lab.frames.get(lab.denoise, lab.scan, 1) == 1
  expect lab.frames.collect().canceled.is_empty()
  lab.frames.finish(lab.denoise, 0)
  expect collect_from(edit lab.frames, lab.scan) == [0, 1]
}

test "a cancellation passes upstream through a stage that hasn't started" {
  var lab = Lab.new()
  for step in [0, 1, 3] { expect lab.frames.start(lab.scan) == :started(step) }
  lab.frames.advance(lab.thumbnails, 1)
  expect lab.frames.collect().canceled == [0, 1].map(number => FrameId { stage: lab.scan, number })
}

test "a frame that's delivered after its step was canceled is freed by the next collection" {
  var lab = Lab.new()
  expect lab.frames.start(lab.scan) == :started(0)
  lab.frames.end_at(lab.thumbnails, 0)
  expect lab.frames.collect().canceled.size == 1
  lab.frames.deliver(lab.scan, 0, 0, 100).or_fail()
  expect collect_from(edit lab.frames, lab.scan) == [0] and lab.frames.held_bytes == 0
}

test "a stage that does every step is never canceled, even with no readers" {
  var graph = Graph.new()
  scan = graph.add(Stage { name: "scan", work: :every_step })
  var frames = Collector<Int>.new(graph)
  expect frames.start(scan) == :started(0)
  _ = deliver_steps(edit frames, scan, 1)
  expect frames.collect().canceled.is_empty()
}
