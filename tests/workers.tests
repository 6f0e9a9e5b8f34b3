// Several workers for each stage share one collector, and wait while they hold a step.
import framegc { Start, StageId }
import sim
import tasks

import ./lab { Lab }

shared port Floor = Shop { start, read_window, deliver, skip_thumbnail, held_bytes }

type Shop { lab: Lab }

fn Shop.start(edit self, stage: StageId) -> Start { @lab.frames.start(stage) }

// Returns the input that a step of denoise or thumbnails can get.
fn Shop.read_window(self, stage: StageId, step: Int) -> List<Int> {
  source = if stage == @lab.denoise { @lab.scan } else { @lab.denoise }
  var found = List<Int>()
  for number in window(@lab, stage, step) {
    frame = @lab.frames.get(stage, source, number) catch refusal { panic("{refusal}") }
    if frame is some(value) { found.push(value) }
  }

  found
}

fn Shop.deliver(edit self, stage: StageId, step: Int) {
  @lab.frames.deliver(stage, step, step, 100).or_fail() catch refusal { panic("{refusal}") }
  _ = @lab.frames.collect()
}

fn Shop.skip_thumbnail(edit self) {
  step = @lab.frames.next_step(@lab.thumbnails) else return
  @lab.frames.advance(@lab.thumbnails, step + 1) catch refusal { panic("{refusal}") }
  _ = @lab.frames.collect()
}

fn Shop.held_bytes(self) -> Int { @lab.frames.held_bytes }

fn window(lab: Lab, stage: StageId, step: Int) -> List<Int> {
  if stage == lab.scan { return [] }
  if stage == lab.thumbnails { return [step * 4] }
  [step - 1, step, step + 1].filter(number => number >= 0)
}

fn work(lab: Lab, stage: StageId) {
  loop {
    match Floor.start(stage) {
      :done => return
      :waiting(_) | :full => _ = tasks.sleep(5ms)
      :started(step) => {
        _ = tasks.sleep(Duration.from_ms(Sim.below(20)))
        expect Floor.read_window(stage, step) == window(lab, stage, step)
        Floor.deliver(stage, step)
      }
    }
  }
}

test "no worker loses its input while others finish, skip and collect"
    with Floor = Shop { lab: Lab.new() } {
  lab = Lab.new()
  stages = [lab.scan, lab.scan, lab.denoise, lab.denoise, lab.thumbnails]
  simulate(only: [], () => {
    _ = tasks.all(
      () => tasks.map(stages, stage => work(lab, stage)),
      () => {
        _ = tasks.sleep(Duration.from_ms(Sim.below(60)))
        Floor.skip_thumbnail()
      },
    )
  })

  expect Floor.held_bytes() == 0
}
