// Whole pipelines whose film is ended in one call.
import framegc { Collector, Graph, Input, Limit, Pattern, Stage, StageId, Work, endless }

import ./lab { collect_from, named }

const frame_bytes = 50
const nearby = Pattern { before: 2, after: 2 }

// Only the stages on demand make frames.
type Film { graph: Graph = Graph.new(), stages: List<(StageId, Work)> = [] }

fn Film.add(
  edit self,
  name: Str,
  work: Work,
  take inputs: List<Input> = [],
  end: Int = endless,
  limit: Limit? = none,
) -> StageId {
  id = @graph.add(Stage { name, work, inputs, end, limit })
  @stages.push((id, work))
  id
}

fn reads(source: StageId, stride: Int = 1, offset: Int = 0) -> Input {
  Input { source, pattern: Pattern { stride, offset } }
}

// Starts steps, ends them and collects until no stage can start. It checks that each stage did its
// steps in turn from 0, and returns how many, including any that were `done` in an earlier run.
fn Film.run(self, edit frames: Collector<Int>, take done: List<Int> = []) -> List<Int> {
  var counts = done
  counts.grow_to(@stages.size, 0)
  loop {
    before = counts.sum()
    for at, (stage, work) in @stages {
      :started(step) = frames.start(stage) else continue
      expect step == counts[at] and step < 1000
      counts[at] += 1
      match work {
        :on_demand => frames.deliver(stage, step, step, frame_bytes).or_fail()
        :every_step => frames.finish(stage, step)
      }

      _ = frames.collect()
    }

    if counts.sum() == before { return counts }
  }
}

// Ends the film on a fresh collector and runs it, which has to leave nothing behind.
fn Film.run_until(self, stage: StageId, end: Int) -> List<Int> {
  var frames = Collector<Int>.new(@graph)
  frames.end_film(stage, end)
  counts = @run(edit frames)
  for (each, _) in @stages { expect frames.holdup(each) == :finished }
  expect frames.held_bytes == 0
  counts
}

data WholeLab { film: Film, scan: StageId, denoise: StageId }

// Scan and archive are declared with this end.
fn WholeLab.new(end: Int = endless) -> WholeLab {
  var film = Film {}
  scan = film.add("scan", :on_demand, end: end)
  _ = film.add("archive", :every_step, [reads(scan)], end)
  denoise = film.add("denoise", :on_demand, [Input { source: scan, pattern: nearby }])
  _ = film.add("encode", :every_step, [reads(denoise)])
  _ = film.add("thumbnails", :every_step, [reads(denoise, stride: 24)])
  WholeLab { film, scan, denoise }
}

test "the end is carried through strides, and windows play no part" {
  WholeLab { film, scan, .. } = WholeLab.new()
  expect film.run_until(scan, 100) == [100, 100, 100, 100, 5]
  expect film.run_until(scan, 97) == [97, 97, 97, 97, 5]
  expect film.run_until(scan, 96) == [96, 96, 96, 96, 4]
  expect film.run_until(scan, 0) == [0, 0, 0, 0, 0]
}

test "the end goes only downstream" {
  WholeLab { film, denoise, .. } = WholeLab.new(end: 240)
  expect film.run_until(denoise, 48) == [240, 240, 48, 48, 2]
}

test "an offset moves the end, and the last input to run out decides" {
  var film = Film {}
  scan = film.add("scan", :on_demand)
  ahead = film.add("ahead", :on_demand, [reads(scan, offset: 12)])
  _ = film.add("late", :every_step, [reads(scan, offset: -5)])
  _ = film.add("mix", :every_step, [reads(scan), reads(ahead)])
  _ = film.add("preview", :every_step, [reads(ahead, stride: 10, offset: 3)])
  expect film.run_until(scan, 100) == [100, 88, 105, 100, 9]
  expect film.run_until(scan, 10) == [10, 0, 15, 10, 0]
}

test "an input doesn't count if its stride is 0, or the end doesn't reach its source" {
  var film = Film {}
  scan = film.add("scan", :on_demand)
  grain = film.add("grain", :on_demand)
  _ = film.add("print", :every_step, [reads(scan), reads(grain)])
  still = film.add("still", :on_demand, [reads(scan, stride: 0, offset: 5)], end: 50)
  _ = film.add("titles", :every_step, [reads(still)], end: 60)
  expect film.run_until(scan, 10) == [10, 10, 10, 50, 60]

  // That's so even if the frame that it reads is past the end.
  expect film.run_until(scan, 3) == [3, 3, 3, 50, 60]
}

test "running steps carry on, and it's the next collection that frees and cancels" {
  var film = Film {}
  scan = film.add("scan", :on_demand)
  archive = film.add("archive", :every_step, [reads(scan)])
  var frames = Collector<Int>.new(film.graph)
  for step in 0..=6 { expect frames.start(scan) == :started(step) }
  for step in 0..=4 { frames.deliver(scan, step, step, frame_bytes).or_fail() }
  for step in 0..=3 { expect frames.start(archive) == :started(step) }

  frames.end_film(scan, 3)
  expect frames.held_bytes == 250
  expect frames.start(scan) == :done and frames.start(archive) == :done

  collection = frames.collect()
  expect collection.freed.map(each => (each.stage, each.number)) == [(scan, 4)]
  expect collection.canceled.map(job => (job.stage, job.number)) == [(scan, 5), (scan, 6)]
  expect frames.get(archive, scan, 3) == 3
  frames.finish(archive, 3)
  expect collect_from(edit frames, scan) == [3]
}

test "ending the film clears a jam" {
  var film = Film {}
  scan = film.add("scan", :on_demand, limit: 4)
  archive = film.add("archive", :every_step, [Input { source: scan, pattern: nearby }])
  var frames = Collector<Int>.new(film.graph)
  expect film.run(edit frames) == [4, 2]
  for stage in [scan, archive] {
    expect frames.holdup(stage) == :jammed([named(scan, "scan")])
  }

  frames.end_film(scan, 4)
  expect frames.holdup(archive) == :busy([named(archive, "archive")])
  expect film.run(edit frames, done: [4, 2]) == [4, 4]
  for stage in [scan, archive] { expect frames.holdup(stage) == :finished }
  expect frames.limit(scan) == 4
}

// Scan is declared to end at 100, and archive at 200.
fn overlong_archive() -> (Film, StageId) {
  var film = Film {}
  scan = film.add("scan", :on_demand, end: 100)
  _ = film.add("archive", :every_step, [reads(scan)], end: 200)
  (film, scan)
}

test "an end past the stage's own is refused, and isn't carried" {
  (film, scan) = overlong_archive()
  var frames = Collector<Int>.new(film.graph)
  expect frames.end_film(scan, 101) fails :takes_back_progress
  expect film.run(edit frames) == [100, 200]
}

test "the end that a stage already has is carried" {
  (film, scan) = overlong_archive()
  expect film.run_until(scan, 100) == [100, 100]
}

test "the film can be ended again, sooner" {
  (film, scan) = overlong_archive()
  var frames = Collector<Int>.new(film.graph)
  frames.end_film(scan, 100)
  frames.end_film(scan, 60)
  expect film.run(edit frames) == [60, 60]
}

test "ending a single stage ends no other" {
  (film, scan) = overlong_archive()
  var frames = Collector<Int>.new(film.graph)
  frames.end_at(scan, 60)
  expect film.run(edit frames) == [60, 200]
}

test "a stage that ends sooner keeps its end, and its readers run out from there" {
  var film = Film {}
  scan = film.add("scan", :on_demand)
  _ = film.add("archive", :every_step, [reads(scan)])
  trailer = film.add("trailer", :on_demand, [reads(scan)], end: 50)
  _ = film.add("encode", :every_step, [reads(trailer)])
  expect film.run_until(scan, 100) == [100, 100, 50, 50]

  var frames = Collector<Int>.new(film.graph)
  frames.end_at(trailer, 20)
  frames.end_film(scan, 100)
  expect film.run(edit frames) == [100, 100, 20, 20]
}

test "an input may never run out, and the end still reaches the stages after it" {
  var film = Film {}
  scan = film.add("scan", :on_demand)
  late = film.add("late", :every_step, [reads(scan), reads(scan, offset: -endless)])
  sparse = film.add("sparse", :every_step, [reads(late, stride: endless, offset: -endless)])
  var frames = Collector<Int>.new(film.graph)
  frames.end_film(scan, each(0, 100, endless))
  frames.advance(late, endless - 1)
  expect frames.next_step(late) == endless - 1
  frames.advance(sparse, 1)
  expect frames.next_step(sparse) == 1
  frames.advance(sparse, 2)
  expect frames.next_step(sparse) is none
}
