// A night at a film lab. Each scanned frame is copied to the archive, and one in 24 has its noise
// reduced and becomes a thumbnail. The thumbnail stage stalls, and then most of its job is dropped.
import framegc { Collector, Graph, Input, Pattern, Stage, StageId }

const reel_length = 240
const frame_bytes = 50_000_000

// A real frame would own its pixels.
data Frame { brightness: Int }

type Lab {
  frames: Collector<Frame>,
  scan: StageId,
  archive: StageId,
  denoise: StageId,
  thumbnails: StageId,
}

fn Lab.new() -> Lab {
  var graph = Graph.new()
  scan = graph.add(Stage { name: "scan", work: :on_demand, end: reel_length })
  each_frame = Input { source: scan }
  archive =
    graph.add(Stage { name: "copy", work: :every_step, inputs: [each_frame], end: reel_length })
  nearby = Input { source: scan, pattern: Pattern { before: 2, after: 2 } }
  denoise = graph.add(Stage { name: "denoise", work: :on_demand, inputs: [nearby] })
  one_a_second = Input { source: denoise, pattern: Pattern { stride: 24 } }
  thumbnails = graph.add(Stage {
    name: "thumbnails",
    work: :every_step,
    inputs: [one_a_second],
    end: reel_length / 24,
  })

  Lab { frames: Collector.new(graph), scan, archive, denoise, thumbnails }
}

// Scans, copies and denoises this many more frames, as far as each is wanted.
fn Lab.run(edit self, count: Int) {
  for _ in 0..count {
    @scan_frame()
    if @frames.start(@archive) is :started(step) { @frames.finish(@archive, step) }
    if @frames.start(@denoise) is :started(step) {
      @frames.deliver(@denoise, step, @average_around(step), frame_bytes).or_fail()
    }

    _ = @frames.collect()  // Dropping the collection drops its frames.
  }
}

fn Lab.scan_frame(edit self) {
  :started(step) = @frames.start(@scan) else return
  @frames.deliver(@scan, step, Frame { brightness: 100 + step * step % 7 }, frame_bytes).or_fail()
}

fn Lab.average_around(self, step: Int) -> Frame {
  var total = 0, count = 0
  for number in step - 2..=step + 2 {
    frame = @frames.get(@denoise, @scan, number) else continue  // It's off the end of the reel.
    total += frame.brightness
    count += 1
  }

  Frame { brightness: total / count }
}

fn Lab.make_thumbnails(edit self) {
  while @frames.start(@thumbnails) is :started(step) {
    if @frames.get(@thumbnails, @denoise, step * 24) is some(frame) {
      Console.print("  thumbnail {step} has brightness {frame.brightness}")
    }

    @frames.finish(@thumbnails, step)
  }
}

fn Lab.collect_and_report(edit self) {
  collection = @frames.collect()
  for job in collection.canceled {
    Console.print("  the work on frame {job.number} is canceled")
    @frames.finish(job.stage, job.number)  // A real worker would be told to stop first.
  }

  freed = collection.freed.size + @frames.collect().freed.size
  Console.print(
    "  {freed.with_noun("frame")} freed, and {@frames.held_bytes / 1_000_000} MB in memory"
  )
  if @frames.top_holder() is some(top) {
    Console.print("  {top.name} holds the most: {top.frames.with_noun("frame")}")
  }
}

fn main() {
  var lab = Lab.new()
  Console.print("The thumbnail stage stalls while 122 frames are scanned.")
  lab.run(122)
  lab.collect_and_report()

  Console.print("Denoise is at work on frame 120 when the order is cut to two thumbnails.")
  lab.scan_frame()
  _ = lab.frames.start(lab.denoise)
  lab.frames.end_at(lab.thumbnails, 2)
  lab.collect_and_report()

  Console.print("The thumbnail stage wakes up, and the reel runs out.")
  lab.run(reel_length)
  lab.make_thumbnails()
  lab.collect_and_report()
}
