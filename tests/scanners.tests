// Several scanners share a collector and a pool of buffers, while the viewer skips their frames.
import framegc { Collector, Delivery, StageId, Start }
import sim
import tasks

import ./lab { Buffer, Reel }

shared port Booth = Projector { start, take_buffer, give_back, deliver, skip_to, spare_buffers }

type Projector { frames: Collector<Buffer>, scan: StageId, viewer: StageId, pool: List<Buffer> }

fn Projector.new() -> Projector {
  Reel { film, scan: source, archive: viewer } = Reel.new(end: 8)
  pool = List.filled_by(8, number => Buffer { number })
  Projector { frames: Collector.new(film.graph), scan: source, viewer, pool }
}

fn Projector.start(edit self) -> Start { @frames.start(@scan) }

fn Projector.take_buffer(edit self) -> Buffer? { @pool.pop() }

fn Projector.give_back(edit self, take buffer: Buffer) { @pool.push(buffer) }

fn Projector.deliver(edit self, step: Int, take buffer: Buffer) -> Delivery<Buffer> {
  @frames.deliver(@scan, step, buffer, 50)
}

// Finishes the canceled steps without waiting for their scanners.
fn Projector.skip_to(edit self, step: Int) {
  @frames.advance(@viewer, step) catch refusal { panic("{refusal}") }
  collection = @frames.collect()
  for job in collection.canceled {
    @frames.finish(job.stage, job.number) catch refusal { panic("{refusal}") }
  }

  for freed in take collection.freed { @pool.push(freed.frame) }
}

fn Projector.spare_buffers(self) -> List<Int> { @pool.map(buffer => buffer.number).sorted() }

fn scan() {
  while Booth.start() is :started(step) {
    buffer = Booth.take_buffer() else panic("there's a buffer for each frame")
    _ = tasks.sleep(Duration.from_ms(Sim.below(20)))
    if Booth.deliver(step, buffer) is :refused(_, unused) { Booth.give_back(unused) }
  }
}

fn skip_everything() {
  for step in 1..=8 {
    _ = tasks.sleep(Duration.from_ms(Sim.below(10)))
    Booth.skip_to(step)
  }
}

test "every buffer returns to the pool, whether its delivery or the skip comes first"
    with Booth = Projector.new() {
  simulate(only: [], () => tasks.all(scan, scan, skip_everything))
  expect Booth.spare_buffers() == [0, 1, 2, 3, 4, 5, 6, 7]
}
