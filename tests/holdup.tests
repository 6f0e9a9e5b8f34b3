// Whole pipelines that jam, stall or finish under their limits.
import framegc { Collector, FrameId, Input, Limit, StageId }

import ./film { Film, frame_bytes, nearby, reads }
import ./lab { Night, Reel, deliver_steps, named }

// Checks that a stage with no running step has just these frames, which `reader` may ask for.
fn expect_frames(frames: Collector<Int>, source: StageId, reader: StageId, first: Int, last: Int) {
  expect frames.places_used(source) == last - first + 1
  for number in first..=last { expect frames.get(reader, source, number) == number }
}

test "a limit that's narrower than a window jams, until it's raised" {
  Reel { film, scan, archive } = Reel.new(scan_limit: 4, pattern: nearby)
  var frames = Collector<Int>.new(film.graph)
  _ = film.run(edit frames)
  expect frames.start(scan) == :full
  expect_frames(frames, scan, archive, first: 0, last: 3)
  expect frames.start(archive) == :waiting(FrameId { stage: scan, number: 4 })
  for stage in [scan, archive] {
    expect frames.holdup(stage) == :jammed([named(scan, "scan")])
  }

  frames.set_limit(scan, 5)
  expect frames.holdup(archive) == :busy([named(scan, "scan")])
  expect film.run_to_end(edit frames).peak_frames == 5
}

fn limited_night() -> Night {
  Night.new(scan_end: 240, denoise_end: 240, thumbnails_end: 10, scan_limit: 8, denoise_limit: 4)
}

fn Night.turns(self) -> List<StageId> {
  [@scan, @scan, @scan, @archive, @denoise, @encode, @thumbnails]
}

test "limits hold back a scanner that's three times as fast as the rest" {
  night = limited_night()
  var frames = Collector<Int>.new(night.film.graph)
  expect night.film.run_to_end(edit frames, night.turns()).peak_frames <= 12
}

test "a hung stage is named, and not the top holder that's waiting for it" {
  night = limited_night()
  var frames = Collector<Int>.new(night.film.graph)
  hang = FrameId { stage: night.encode, number: 18 }
  _ = night.film.run(edit frames, night.turns(), hang)
  expect_frames(frames, night.scan, night.denoise, first: 20, last: 27)
  expect_frames(frames, night.denoise, night.encode, first: 18, last: 21)
  expect frames.held_bytes == 12 * frame_bytes
  expect frames.top_holder() is some(top) and top.stage == night.denoise and top.frames == 8
  for stage in night.turns() {
    expect frames.holdup(stage) == :busy([named(night.encode, "encode")])
  }
}

// Mix reads scan by two paths, which are 12 frames apart. Sound has nothing to do with them.
data Mixer { frames: Collector<Int>, scan: StageId, ahead: StageId, mix: StageId, sound: StageId }

// Leaves sound's first step running, and runs the others.
fn run_mixer(limit: Limit) -> Mixer {
  var film = Film {}
  scan = film.add("scan", :on_demand, end: 100, limit: limit)
  ahead = film.add("ahead", :on_demand, [reads(scan, offset: 12)], end: 100)
  mix = film.add("mix", :every_step, [reads(scan), reads(ahead)], end: 100)
  sound = film.add("sound", :every_step, end: 100)
  var frames = Collector<Int>.new(film.graph)
  expect frames.start(sound) == :started(0)
  _ = film.run(edit frames, turns: [scan, ahead, mix])
  Mixer { frames, scan, ahead, mix, sound }
}

test "a jam is found while another stage is busy, and giving up a step clears it" {
  var mixer = run_mixer(limit: 12)
  expect_frames(mixer.frames, mixer.scan, mixer.mix, first: 0, last: 11)
  for stage in [mixer.scan, mixer.ahead, mixer.mix] {
    expect mixer.frames.holdup(stage) == :jammed([named(mixer.scan, "scan")])
  }

  expect mixer.frames.holdup(mixer.sound) == :busy([named(mixer.sound, "sound")])
  mixer.frames.advance(mixer.mix, 1)
  expect mixer.frames.holdup(mixer.mix) == :collect
  _ = mixer.frames.collect()
  expect mixer.frames.holdup(mixer.mix) == :busy([named(mixer.scan, "scan")])
}

test "a limit that spans both paths doesn't jam" {
  Mixer { frames, scan, ahead, mix, .. } = run_mixer(limit: 13)
  for stage in [scan, ahead, mix] { expect frames.holdup(stage) == :finished }
}

test "a reader of one fixed frame hides a jam until it has an end" {
  var film = Film {}
  scan = film.add("scan", :on_demand, limit: 4)
  archive = film.add("archive", :every_step, [Input { source: scan, pattern: nearby }])
  still = film.add("still", :every_step, [reads(scan, stride: 0)])
  var frames = Collector<Int>.new(film.graph)
  expect deliver_steps(edit frames, scan, 4, frame_bytes) == [0, 1, 2, 3]
  for step in 0..2 {
    expect frames.start(archive) == :started(step)
    frames.finish(archive, step)
  }

  expect frames.holdup(archive) == :busy([named(still, "still")])

  frames.end_at(still, 10)
  expect film.run(edit frames).counts(done: [4, 2]) == [4, 2, 10]
  expect frames.holdup(archive) == :jammed([named(scan, "scan")])
}
