import framegc { Collector, FrameId, Graph, Refusal, Stage, endless }

import ./lab { Lab, deliver_steps }

test "stages on demand do only the steps that the thumbnails depend on" {
  var lab = Lab.new()
  expect deliver_steps(edit lab.frames, lab.scan, 99) == [0, 1, 3, 4, 5, 7, 8, 9]
  expect deliver_steps(edit lab.frames, lab.denoise, 99) == [0, 4, 8]
  expect lab.frames.start(lab.scan) == :done and lab.frames.next_step(lab.scan) is none
  expect lab.frames.get(lab.thumbnails, lab.denoise, 4) == 4
}

test "a step waits for its whole window, even if it's delivered out of order" {
  var lab = Lab.new()
  expect lab.frames.start(lab.scan) == :started(0)
  expect deliver_steps(edit lab.frames, lab.scan, 1) == [1]
  expect lab.frames.start(lab.denoise) == :waiting(FrameId { stage: lab.scan, number: 0 })
  expect lab.frames.get(lab.denoise, lab.scan, 0) fails :not_ready
  lab.frames.deliver(lab.scan, 0, 0, 100).or_fail()
  expect lab.frames.start(lab.denoise) == :started(0)
}

test "a step doesn't wait for a frame that will never exist" {
  var lab = Lab.new()
  expect lab.frames.start(lab.scan) == :started(0)
  lab.frames.finish(lab.scan, 0)
  lab.frames.end_at(lab.scan, 1)
  expect lab.frames.start(lab.denoise) == :started(0)
  expect lab.frames.get(lab.denoise, lab.scan, each(Int.min_value(), -1, 0, 1, endless)) is none
}

test "a stage can't ask outside its pattern, or behind its progress" {
  var lab = Lab.new()
  _ = deliver_steps(edit lab.frames, lab.scan, 99)
  expect lab.frames.get(lab.denoise, lab.scan, 2) fails :outside_pattern
  expect lab.frames.get(lab.thumbnails, lab.scan, 0) fails :outside_pattern
  lab.frames.advance(lab.denoise, 1)
  expect lab.frames.get(lab.denoise, lab.scan, 1) fails :outside_pattern
}

test "a stage can't take back its progress" {
  var lab = Lab.new()
  lab.frames.advance(lab.thumbnails, 2)
  expect lab.frames.advance(lab.thumbnails, 1) fails :takes_back_progress
  expect lab.frames.end_at(lab.thumbnails, 4) fails :takes_back_progress
  expect deliver_steps(edit lab.frames, lab.scan, 99) == [7, 8, 9]
  expect lab.frames.advance(lab.scan, 9) fails :takes_back_progress
}

test "only a running step can deliver, and only once" {
  var lab = Lab.new()
  expect lab.frames.deliver(lab.scan, 0, 77, 100) == :refused(:not_running, 77)
  _ = deliver_steps(edit lab.frames, lab.scan, 1)
  expect lab.frames.deliver(lab.scan, 0, 77, 100) == :refused(:not_running, 77)
  expect lab.frames.get(lab.denoise, lab.scan, 0) == 0 and lab.frames.held_bytes == 100
}

test "a size that would overflow the total is refused, and its step goes on running" {
  var graph = Graph.new()
  scan = graph.add(Stage { name: "scan", work: :every_step })
  var frames = Collector<Int>.new(graph)
  expect deliver_steps(edit frames, scan, 128, bytes: 1 << 56) fails :too_many_bytes
  frames.deliver(scan, 127, 127, 5).or_fail()
  expect frames.held_bytes == 127 * (1 << 56) + 5
}

test "a refusal says what was wrong" {
  var lab = Lab.new(), message = ""
  lab.frames.finish(lab.scan, 0) catch refusal { message = "{refusal}" }
  expect message == "that step isn't running"
}

test "each of the other refusals has its own words" {
  expect "{Refusal.takes_back_progress}" == "a stage can't take back its progress"
  expect "{Refusal.outside_pattern}" == "none of the stage's remaining steps may ask for that frame"
  expect "{Refusal.not_ready}" == "that frame hasn't been delivered yet"
  expect "{Refusal.too_many_bytes}"
    == "the sizes of the frames would add up to more than an Int can hold"
  expect "{Refusal.below_places_used}" == "the stage is using more places than that limit allows"
}
