// How a stage's places are taken and released.
import framegc { Collector, FrameId, endless }

import ./lab { Reel, collect_from, named, deliver_steps }

test "a delivery passes its place on to its frame, which keeps it until it's collected" {
  Reel { film, scan, archive } = Reel.new(scan_limit: 3)
  var frames = Collector<Int>.new(film.graph)
  for step in 0..3 { expect frames.start(scan) == :started(step) }
  for step in 0..2 { expect frames.deliver(scan, step, step, 50) == :stored }
  expect frames.start(scan) == :full
  expect frames.places_used(scan) == 3 and frames.next_step(scan) == 3
  expect frames.holdup(scan) == :busy([named(scan, "scan"), named(archive, "archive")])

  expect frames.start(archive) == :started(0)
  frames.finish(archive, 0)
  expect frames.start(scan) == :full
  expect frames.holdup(scan) == :collect
  expect collect_from(edit frames, scan) == [0]
  expect frames.start(scan) == :started(3)
}

test "a canceled step keeps its place, and a full answer passes over nothing" {
  Reel { film, scan, archive } = Reel.new(scan_limit: 1)
  var frames = Collector<Int>.new(film.graph)
  expect frames.start(scan) == :started(0)
  frames.advance(archive, 5)
  expect frames.collect().canceled == [FrameId { stage: scan, number: 0 }]
  expect frames.start(scan) == :full
  expect frames.holdup(archive) == :busy([named(scan, "scan")])

  frames.advance(scan, 2)
  frames.finish(scan, 0)
  expect frames.start(scan) == :started(5)
}

test "waiting and done come before full" {
  Reel { film, scan, archive } = Reel.new(archive_limit: 0)
  var frames = Collector<Int>.new(film.graph)
  expect frames.start(archive) == :waiting(FrameId { stage: scan, number: 0 })
  expect deliver_steps(edit frames, scan, 1, bytes: 50) == [0]
  expect frames.start(archive) == :full
  expect frames.holdup(archive) == :jammed([named(archive, "archive")])

  frames.end_at(archive, 0)
  expect frames.start(archive) == :done
  expect frames.holdup(archive) == :finished
}

test "a stage with no place isn't listed in a jam while it's waiting" {
  Reel { film, scan, archive } = Reel.new(end: endless, scan_limit: 0, archive_limit: 0)
  var frames = Collector<Int>.new(film.graph)
  expect frames.start(archive) == :waiting(FrameId { stage: scan, number: 0 })
  expect frames.holdup(archive) == :jammed([named(scan, "scan")])

  frames.set_limit(scan, 1)
  expect deliver_steps(edit frames, scan, 1, bytes: 50) == [0]
  expect frames.start(archive) == :full
  expect frames.holdup(archive) == :jammed([named(archive, "archive")])
}

test "a stage has no limit by default, and may have the largest Int" {
  Reel { film, scan, archive } = Reel.new(scan_limit: Int.max_value())
  var frames = Collector<Int>.new(film.graph)
  expect frames.limit(scan) == Int.max_value() and frames.limit(archive) is none
  for stage in [scan, archive] {
    expect deliver_steps(edit frames, stage, 10).size == 10
    expect frames.places_used(stage) == 10
  }
}

test "a limit can be changed in one collector, but not to below the places in use" {
  Reel { film, scan, .. } = Reel.new(scan_limit: 3)
  earlier = Collector<Int>.new(film.graph)
  var frames = Collector<Int>.new(film.graph)
  for step in 0..2 { expect frames.start(scan) == :started(step) }
  frames.deliver(scan, 0, 0, 50).or_fail()
  expect frames.set_limit(scan, 1) fails :below_places_used
  expect frames.limit(scan) == 3

  frames.set_limit(scan, 2)
  expect frames.start(scan) == :full
  frames.set_limit(scan, none)
  expect frames.start(scan) == :started(2)
  expect earlier.limit(scan) == 3 and Collector<Int>.new(film.graph).limit(scan) == 3
}
