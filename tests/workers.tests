// Several workers for each stage share one collector, and wait while they hold a step.
import framegc { Holdup, Limit, Start, StageId }
import sim
import tasks

import ./lab { Lab }

shared port Floor = Shop {
  start,
  read_window,
  deliver,
  skip_thumbnail,
  run_out,
  thumbnails,
  held_bytes,
  set_limit,
  holdup,
  make_room,
  limit,
}

type Shop { lab: Lab, thumbnails_made: List<Int> = [] }

fn Shop.start(edit self, stage: StageId) -> Start { @lab.frames.start(stage) }

// Returns the input that a step of denoise or thumbnails can get.
fn Shop.read_window(self, stage: StageId, step: Int) -> List<Int> {
  source = if stage == @lab.denoise { @lab.scan } else { @lab.denoise }
  var found = List<Int>()
  for number in window(@lab, stage, step) {
    frame = @lab.frames.get(stage, source, number) catch refusal { panic("{refusal}") }
    if frame is some(value) { found.push(value) }
  }

  found
}

fn Shop.deliver(edit self, stage: StageId, step: Int) {
  @lab.frames.deliver(stage, step, step, 100).or_fail() catch refusal { panic("{refusal}") }
  if stage == @lab.thumbnails { @thumbnails_made.push(step) }
  _ = @lab.frames.collect()
}

fn Shop.skip_thumbnail(edit self) {
  step = @lab.frames.next_step(@lab.thumbnails) else return
  @lab.frames.advance(@lab.thumbnails, step + 1) catch refusal { panic("{refusal}") }
  _ = @lab.frames.collect()
}

// Ends a step of scan that found no film. Another worker may have found an earlier end already.
fn Shop.run_out(edit self, step: Int) {
  @lab.frames.end_film(@lab.scan, step) catch refusal { expect refusal == :takes_back_progress }
  @lab.frames.finish(@lab.scan, step) catch refusal { panic("{refusal}") }
  _ = @lab.frames.collect()
}

fn Shop.thumbnails(self) -> List<Int> { @thumbnails_made.sorted() }

fn Shop.held_bytes(self) -> Int { @lab.frames.held_bytes }

fn Shop.limit(self, stage: StageId) -> Limit? { @lab.frames.limit(stage) }

fn Shop.holdup(self, stage: StageId) -> Holdup { @lab.frames.holdup(stage) }

fn Shop.set_limit(edit self, stage: StageId, limit: Limit) {
  @lab.frames.set_limit(stage, limit) catch refusal { panic("{refusal}") }
}

fn Shop.make_room(edit self, stage: StageId) {
  @set_limit(stage, @lab.frames.places_used(stage) + 1)
}

fn window(lab: Lab, stage: StageId, step: Int) -> List<Int> {
  if stage == lab.scan { return [] }
  if stage == lab.thumbnails { return [step * 4] }
  [step - 1, step, step + 1].filter(number => number >= 0)
}

fn work(lab: Lab, stage: StageId) {
  loop {
    match Floor.start(stage) {
      :done => return
      :waiting(_) | :full => _ = tasks.sleep(5ms)
      :started(step) => {
        _ = tasks.sleep(Duration.from_ms(Sim.below(20)))
        expect Floor.read_window(stage, step) == window(lab, stage, step)
        Floor.deliver(stage, step)
      }
    }
  }
}

test "no worker loses its input while others finish, skip and collect"
    with Floor = Shop { lab: Lab.new() } {
  lab = Lab.new()
  stages = [lab.scan, lab.scan, lab.denoise, lab.denoise, lab.thumbnails]
  simulate(only: [], () => {
    _ = tasks.all(
      () => tasks.map(stages, stage => work(lab, stage)),
      () => {
        _ = tasks.sleep(Duration.from_ms(Sim.below(60)))
        Floor.skip_thumbnail()
      },
    )
  })

  expect Floor.held_bytes() == 0
}

// Gives each stage in a jam one more place, until the thumbnails are finished.
fn clear_jams(lab: Lab) {
  loop {
    expect Floor.held_bytes() <= 500
    match Floor.holdup(lab.thumbnails) {
      :finished => return
      :collect | :busy(_) => _ = tasks.sleep(3ms)
      :jammed(full) => for each in full { Floor.make_room(each.stage) }
    }
  }
}

test "a watcher that clears the workers' jams raises no limit further than it has to"
    with Floor = Shop { lab: Lab.new() } {
  lab = Lab.new()
  stages = [lab.scan, lab.scan, lab.denoise, lab.denoise, lab.thumbnails]
  for stage in stages { Floor.set_limit(stage, 0) }
  simulate(only: [], () => {
    _ = tasks.all(() => tasks.map(stages, stage => work(lab, stage)), () => clear_jams(lab))
  })

  expect Floor.limit(lab.scan) == 3
  expect Floor.limit(lab.denoise) == 1 and Floor.limit(lab.thumbnails) == 1
  expect Floor.held_bytes() == 0
}

fn scan_reel(lab: Lab, length: Int) {
  while Floor.start(lab.scan) is :started(step) {
    _ = tasks.sleep(Duration.from_ms(Sim.below(20)))
    if step < length { Floor.deliver(lab.scan, step) } else { Floor.run_out(step) }
  }
}

test "scanners that run out in any order end the film for the other workers"
    with Floor = Shop { lab: Lab.new() } {
  lab = Lab.new()
  stages = [lab.scan, lab.scan, lab.scan, lab.denoise, lab.denoise, lab.thumbnails]
  simulate(only: [], () => {
    _ = tasks.map(stages, stage => {
      if stage == lab.scan { scan_reel(lab, length: 7) } else { work(lab, stage) }
    })
  })

  expect Floor.thumbnails() == [0, 1] and Floor.held_bytes() == 0
  for stage in stages { expect Floor.holdup(stage) == :finished }
}
