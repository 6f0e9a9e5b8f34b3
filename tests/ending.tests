// Whole pipelines whose film is ended in one call.
import framegc { Collector, Input, Pattern, StageId, endless }

import ./film { Film, frame_bytes, nearby, reads }
import ./lab { Night, collect_from, named, deliver_steps }

const blocks = Pattern { stride: 24, offset: 12, before: 12, after: 11 }

// Ends the film on a fresh collector, and runs it.
fn Film.run_until(self, stage: StageId, end: Int) -> List<Int> {
  var frames = Collector<Int>.new(@graph)
  frames.end_film(stage, end)
  @run_to_end(edit frames).counts()
}

test "the end is carried through strides and windows" {
  Night { film, scan, .. } = Night.new()
  expect film.run_until(scan, 100) == [100, 100, 100, 100, 5]
  expect film.run_until(scan, 97) == [97, 97, 97, 97, 5]
  expect film.run_until(scan, 96) == [96, 96, 96, 96, 4]
  expect film.run_until(scan, 0) == [0, 0, 0, 0, 0]
}

test "the end goes only downstream" {
  Night { film, denoise, .. } = Night.new(scan_end: 240)
  expect film.run_until(denoise, 48) == [240, 240, 48, 48, 2]
}

test "an offset moves the end, and the last input to run out decides" {
  var film = Film {}
  scan = film.add("scan", :on_demand)
  ahead = film.add("ahead", :on_demand, [reads(scan, offset: 12)])
  _ = film.add("late", :every_step, [reads(scan, offset: -5)])
  _ = film.add("mix", :every_step, [reads(scan), reads(ahead)])
  _ = film.add("preview", :every_step, [reads(ahead, stride: 10, offset: 3)])
  expect film.run_until(scan, 100) == [100, 88, 105, 100, 9]
  expect film.run_until(scan, 10) == [10, 0, 15, 10, 0]
}

test "an input doesn't count if its stride is 0, or the end doesn't reach its source" {
  var film = Film {}
  scan = film.add("scan", :on_demand)
  grain = film.add("grain", :on_demand)
  _ = film.add("print", :every_step, [reads(scan), reads(grain)])
  still = film.add("still", :on_demand, [reads(scan, stride: 0, offset: 5)], end: 50)
  _ = film.add("titles", :every_step, [reads(still)], end: 60)
  expect film.run_until(scan, 10) == [10, 10, 10, 50, 60]

  // That's so even if the frame that it reads is past the end.
  expect film.run_until(scan, 3) == [3, 3, 3, 50, 60]
}

test "running steps carry on, and it's the next collection that frees and cancels" {
  var film = Film {}
  scan = film.add("scan", :on_demand)
  archive = film.add("archive", :every_step, [reads(scan)])
  var frames = Collector<Int>.new(film.graph)
  for step in 0..=6 { expect frames.start(scan) == :started(step) }
  for step in 0..=4 { frames.deliver(scan, step, step, frame_bytes).or_fail() }
  for step in 0..=3 { expect frames.start(archive) == :started(step) }

  frames.end_film(scan, 3)
  expect frames.held_bytes == 250
  expect frames.start(scan) == :done and frames.start(archive) == :done

  collection = frames.collect()
  expect collection.freed.map(each => (each.stage, each.number)) == [(scan, 4)]
  expect collection.canceled.map(job => (job.stage, job.number)) == [(scan, 5), (scan, 6)]
  expect frames.get(archive, scan, 3) == 3
  frames.finish(archive, 3)
  expect collect_from(edit frames, scan) == [3]
}

test "ending the film clears a jam" {
  var film = Film {}
  scan = film.add("scan", :on_demand, limit: 4)
  archive = film.add("archive", :every_step, [Input { source: scan, pattern: nearby }])
  var frames = Collector<Int>.new(film.graph)
  expect film.run(edit frames).counts() == [4, 2]
  for stage in [scan, archive] {
    expect frames.holdup(stage) == :jammed([named(scan, "scan")])
  }

  frames.end_film(scan, 4)
  expect frames.holdup(archive) == :busy([named(archive, "archive")])
  expect film.run(edit frames).counts(done: [4, 2]) == [4, 4]
  for stage in [scan, archive] { expect frames.holdup(stage) == :finished }
  expect frames.limit(scan) == 4
}

// Scan is declared to end at 100, and archive at 200.
fn overlong_archive() -> (Film, StageId) {
  var film = Film {}
  scan = film.add("scan", :on_demand, end: 100)
  _ = film.add("archive", :every_step, [reads(scan)], end: 200)
  (film, scan)
}

test "an end past the stage's own is refused, and isn't carried" {
  (film, scan) = overlong_archive()
  var frames = Collector<Int>.new(film.graph)
  expect frames.end_film(scan, 101) fails :takes_back_progress
  expect film.run(edit frames).counts() == [100, 200]
}

test "the end that a stage already has is carried" {
  (film, scan) = overlong_archive()
  expect film.run_until(scan, 100) == [100, 100]
}

test "the film can be ended again, sooner" {
  (film, scan) = overlong_archive()
  var frames = Collector<Int>.new(film.graph)
  frames.end_film(scan, 100)
  frames.end_film(scan, 60)
  expect film.run(edit frames).counts() == [60, 60]
}

test "ending a single stage ends no other" {
  (film, scan) = overlong_archive()
  var frames = Collector<Int>.new(film.graph)
  frames.end_at(scan, 60)
  expect film.run(edit frames).counts() == [60, 200]
}

test "a later end of a single stage isn't carried until the film is ended again" {
  var film = Film {}
  scan = film.add("scan", :on_demand)
  _ = film.add("archive", :every_step, [reads(scan)])
  var frames = Collector<Int>.new(film.graph)
  frames.end_film(scan, 100)
  frames.end_at(scan, 60)
  var ended_again = copy frames
  expect film.run_to_end(edit frames).counts() == [60, 100]

  ended_again.end_film(scan, 60)
  expect film.run_to_end(edit ended_again).counts() == [60, 60]
}

test "a stage that ends sooner keeps its end, and its readers run out from there" {
  var film = Film {}
  scan = film.add("scan", :on_demand)
  _ = film.add("archive", :every_step, [reads(scan)])
  trailer = film.add("trailer", :on_demand, [reads(scan)], end: 50)
  _ = film.add("encode", :every_step, [reads(trailer)])
  expect film.run_until(scan, 100) == [100, 100, 50, 50]

  var frames = Collector<Int>.new(film.graph)
  frames.end_at(trailer, 20)
  frames.end_film(scan, 100)
  expect film.run(edit frames).counts() == [100, 100, 20, 20]
}

test "an input may never run out, and the end still reaches the stages after it" {
  var film = Film {}
  scan = film.add("scan", :on_demand)
  late = film.add("late", :every_step, [reads(scan), reads(scan, offset: -endless)])
  sparse = film.add("sparse", :every_step, [reads(late, stride: endless, offset: -endless)])
  var frames = Collector<Int>.new(film.graph)
  frames.end_film(scan, each(0, 100, endless))
  frames.advance(late, endless - 1)
  expect frames.next_step(late) == endless - 1
  frames.advance(sparse, 1)
  expect frames.next_step(sparse) == 1
  frames.advance(sparse, 2)
  expect frames.next_step(sparse) is none
}

// Denoise reads scan, and encode reads denoise.
data Chain { film: Film, scan: StageId, denoise: StageId, encode: StageId }

fn Chain.new(
  denoise_end: Int = endless,
  encode_end: Int = endless,
  pattern: Pattern = Pattern {},
) -> Chain {
  var film = Film {}
  scan = film.add("scan", :on_demand)
  denoise = film.add("denoise", :on_demand, [reads(scan)], denoise_end)
  encode = film.add("encode", :every_step, [Input { source: denoise, pattern }], encode_end)
  Chain { film, scan, denoise, encode }
}

// Returns a collector in which scan has delivered 50 frames, and denoise the first `count`.
fn Chain.denoised(self, count: Int) -> Collector<Int> {
  var frames = Collector<Int>.new(@film.graph)
  expect deliver_steps(edit frames, @scan, 50, frame_bytes).size == 50
  expect deliver_steps(edit frames, @denoise, count, frame_bytes).size == count
  frames
}

test "the frames that a retired stage made are still read, up to the film's end" {
  chain = Chain.new(encode_end: each(endless, 50))
  var frames = chain.denoised(50)
  for step in 0..10 {
    expect frames.start(chain.encode) == :started(step)
    frames.finish(chain.encode, step)
  }

  (end, held_bytes, steps_left) = each((100, 2000, 40), (30, 1000, 20))
  frames.end_at(chain.denoise, 0)
  frames.end_film(chain.scan, end)
  _ = frames.collect()
  expect frames.held_bytes == held_bytes
  expect chain.film.run_to_end(edit frames).counts(done: [50, 50, 10]) == [50, 50, 10 + steps_left]
}

test "a retired stage's running steps are read too, but not those that it gave up" {
  chain = Chain.new()
  var frames = chain.denoised(48)
  for step in [48, 49] { expect frames.start(chain.denoise) == :started(step) }
  frames.advance(chain.denoise, 80)
  frames.end_at(chain.denoise, 0)
  frames.end_film(chain.scan, 100)
  expect frames.collect().canceled == []
  for step in [48, 49] {
    frames.deliver(chain.denoise, step, step, frame_bytes).or_fail()
  }

  expect chain.film.run_to_end(edit frames).counts(done: [50, 50]) == [50, 50, 50]
}

test "a retired stage's steps are read even if they ended with no frame" {
  Chain { film, scan, denoise, encode } = Chain.new()
  var frames = Collector<Int>.new(film.graph)
  expect deliver_steps(edit frames, scan, 10, frame_bytes).size == 10
  for step in 0..10 {
    expect frames.start(denoise) == :started(step)
    frames.finish(denoise, step)
  }

  frames.end_at(denoise, 0)
  frames.end_film(scan, 100)
  for number in [0, 9] { expect frames.get(encode, denoise, number) is none }
  expect frames.get(encode, denoise, 10) fails :outside_pattern
  expect film.run_to_end(edit frames).counts(done: [10, 10]) == [10, 10, 10]
}

test "the named stage's readers go by the end that's given, though it has made later frames" {
  chain = Chain.new()
  var frames = chain.denoised(50)
  _ = frames.collect()
  frames.end_film(chain.denoise, 20)
  expect frames.held_bytes == 2500
  expect frames.collect().freed.size == 30 and frames.held_bytes == 1000
  expect chain.film.run_to_end(edit frames).counts(done: [50, 50]) == [50, 50, 20]
}

test "the readers of a stage that has started nothing go by its end" {
  Chain { film, scan, denoise, .. } = Chain.new()
  var frames = Collector<Int>.new(film.graph)
  frames.end_at(denoise, 0)
  frames.end_film(scan, 100)
  expect film.run_to_end(edit frames).counts() == [0, 0, 0]

  short = Chain.new(denoise_end: 50)
  expect short.film.run_until(short.scan, 100) == [50, 50, 50]
}

// Returns how many steps scan does, and then encode, which reads it in this pattern.
fn steps_with(pattern: Pattern, end: Int) -> List<Int> {
  var film = Film {}
  scan = film.add("scan", :on_demand)
  _ = film.add("encode", :every_step, [Input { source: scan, pattern }])
  film.run_until(scan, end)
}

test "a reader of blocks gets the last one, whichever frame it's declared from" {
  pattern =
    each(blocks, Pattern { stride: 24, offset: 23, before: 23 }, Pattern { stride: 24, after: 23 })
  (end, steps) = each((100, 5), (97, 5), (96, 4), (5, 1), (0, 0))
  expect steps_with(pattern, end) == [end, steps]
}

test "the last block is carried downstream" {
  var film = Film {}
  scan = film.add("scan", :on_demand)
  encode = film.add("encode", :on_demand, [Input { source: scan, pattern: blocks }])
  _ = film.add("archive", :every_step, [reads(encode)])
  expect film.run_until(scan, 100) == [100, 5, 5]
}

test "a window adds no step once an earlier one has covered the last frame" {
  expect steps_with(nearby, 100) == [100, 100]
  overlapping = Pattern { ..blocks, before: 14, after: 13 }
  expect steps_with(overlapping, 98) == [98, 4]
  expect steps_with(overlapping, 99) == [99, 5]
}

test "a window that leaves gaps adds no step" {
  (pattern, end) =
    each((Pattern { ..nearby, stride: 24 }, 96), (Pattern { ..blocks, after: 10 }, 100))
  var film = Film {}
  scan = film.add("scan", :on_demand)
  encode = film.add("encode", :every_step, [Input { source: scan, pattern }])
  var frames = Collector<Int>.new(film.graph)
  frames.end_film(scan, end)
  _ = deliver_steps(edit frames, scan, 1000)
  expect deliver_steps(edit frames, encode, 1000) == [0, 1, 2, 3]
}

test "the first step to cover the last frame is counted from 0, wherever a stage begins" {
  (first, scanned, encoded): (Int, List<Int>, List<Int>) =
    each((98, [96, 97, 98, 99], [98, 99]), (100, [], []))
  is_advanced = each(false, true)
  var film = Film {}
  scan = film.add("scan", :on_demand)
  window = Input { source: scan, pattern: nearby }
  encode = film.add("encode", :every_step, [window], first: if is_advanced { 0 } else { first })
  var frames = Collector<Int>.new(film.graph)
  if is_advanced { frames.advance(encode, first) }
  frames.end_film(scan, 100)
  expect film.run_to_end(edit frames).steps == [scanned, encoded]
}

test "a reader of blocks gets the last frames that a retired stage made" {
  chain = Chain.new(pattern: blocks)
  var frames = chain.denoised(50)
  frames.end_at(chain.denoise, 0)
  frames.end_film(chain.scan, 100)
  expect chain.film.run_to_end(edit frames).counts(done: [50, 50]) == [50, 50, 3]
}

test "the shorter of two sources cuts the longer, unless it's ended alone" {
  var film = Film {}
  picture = film.add("picture", :on_demand)
  sound = film.add("sound", :on_demand)
  _ = film.add("mix", :every_step, [reads(picture), reads(sound)])
  var cut = Collector<Int>.new(film.graph), kept = Collector<Int>.new(film.graph)
  endings = each([(picture, 100), (sound, 90)], [(sound, 90), (picture, 100)])
  for (source, end) in endings { cut.end_film(source, end) }
  expect film.run_to_end(edit cut).counts() == [90, 90, 90]

  kept.end_at(sound, 90)
  kept.end_film(picture, 100)
  expect film.run_to_end(edit kept).counts() == [100, 90, 100]
}
