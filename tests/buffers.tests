// Frames that can't be copied, and that their owner has to get back.
import framegc { Collector, FrameId }

import ./lab { Buffer, Reel }

port Recycler {
  recycle(number: Int)
}

type Bin { numbers: List<Int> = [] }

Bin is Recycler {
  fn recycle(edit self, number: Int) { @numbers.push(number) }
}

unique type Recycled { number: Int } cleanup Recycler.recycle(number)

test "a refused delivery cleans nothing up" with Recycler = Bin {} {
  reel = Reel.new()
  var frames = Collector<Recycled>.new(reel.film.graph)
  expect frames.start(reel.scan) == :started(0)
  frames.deliver(reel.scan, 0, Recycled { number: 3 }, 50).or_fail()
  delivery = frames.deliver(reel.scan, 0, Recycled { number: 4 }, 50)
  expect delivery is :refused(:not_running, buffer) and buffer.number == 4
  expect frames.get(reel.archive, reel.scan, 0)?.number == 3 and frames.held_bytes == 50
  expect Recycler.numbers == []

  // A caller that doesn't want the buffer back drops it, once.
  expect delivery.or_fail() fails :not_running
  expect Recycler.numbers == [4]
}

test "a buffer that arrives after its canceled step was finished comes back" {
  reel = Reel.new()
  var frames = Collector<Buffer>.new(reel.film.graph)
  expect frames.start(reel.scan) == :started(0)
  frames.advance(reel.archive, 1)
  expect frames.collect().canceled == [FrameId { stage: reel.scan, number: 0 }]
  frames.finish(reel.scan, 0)
  delivery = frames.deliver(reel.scan, 0, Buffer { number: 9 }, 50)
  expect delivery is :refused(:not_running, buffer) and buffer.number == 9
  expect frames.held_bytes == 0 and frames.collect().freed.is_empty()
}

test "a buffer that's refused for its size can be delivered once there's room" {
  Reel { film, scan, archive } = Reel.new(end: 200)
  var frames = Collector<Buffer>.new(film.graph)
  huge = 1 << 56
  for step in 0..128 { expect frames.start(scan) == :started(step) }
  for step in 0..127 {
    frames.deliver(scan, step, Buffer { number: step }, huge).or_fail()
  }

  :refused(:too_many_bytes, buffer) =
    frames.deliver(scan, 127, Buffer { number: 127 }, huge) else panic("the total doesn't fit")

  // The size is the reason even if the step isn't running either.
  delivery = frames.deliver(scan, 128, Buffer { number: 128 }, huge)
  expect delivery is :refused(:too_many_bytes, other) and other.number == 128

  frames.advance(archive, 1)
  expect frames.collect().freed.map(freed => freed.number) == [0]
  expect frames.deliver(scan, 127, buffer, huge) is :stored
  expect frames.get(archive, scan, 127)?.number == 127
}

test "a pool of eight lasts a reel in which every hundredth frame is skipped" {
  Reel { film, scan, archive } = Reel.new(end: 2400)
  var frames = Collector<Buffer>.new(film.graph), refusals = 0
  var pool = List.filled_by(8, number => Buffer { number })
  for step in 0..2400 {
    expect frames.start(scan) == :started(step)
    buffer = pool.pop() else panic("the pool is empty at frame {step}")
    if step % 100 == 99 {
      frames.advance(archive, step + 1)
      collection = frames.collect()
      expect collection.canceled == [FrameId { stage: scan, number: step }]
      for freed in take collection.freed { pool.push(freed.frame) }
      frames.finish(scan, step)
    }

    if frames.deliver(scan, step, buffer, 50) is :refused(_, returned) {
      pool.push(returned)
      refusals += 1
    }

    if frames.start(archive) is :started(next) { frames.finish(archive, next) }
    for freed in take frames.collect().freed { pool.push(freed.frame) }
  }

  expect refusals == 24 and frames.held_bytes == 0
  expect pool.map(buffer => buffer.number).sorted() == [0, 1, 2, 3, 4, 5, 6, 7]
}
