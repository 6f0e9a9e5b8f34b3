// Declares whole pipelines, and runs them until nothing can start.
import framegc { Collector, FrameId, Graph, Input, Limit, Pattern, Stage, StageId, Work, endless }

pub const frame_bytes = 50
pub const nearby = Pattern { before: 2, after: 2 }

// A graph that remembers its stages. Only those on demand are `makers` of frames.
pub data Film { graph: Graph = Graph.new(), stages: List<StageId> = [], makers: List<StageId> = [] }

pub fn Film.add(
  edit self,
  name: Str,
  work: Work,
  take inputs: List<Input> = [],
  end: Int = endless,
  limit: Limit? = none,
  first: Int = 0,
) -> StageId {
  id = @graph.add(Stage { name, work, inputs, first, end, limit })
  @stages.push(id)
  if work is :on_demand { @makers.push(id) }
  id
}

pub fn reads(source: StageId, stride: Int = 1, offset: Int = 0) -> Input {
  Input { source, pattern: Pattern { stride, offset } }
}

// The steps that each stage started, and the most frames that were ever in memory.
pub data Run { steps: List<List<Int>>, peak_frames: Int = 0 }

// Gives the stages a step each, with a collection after each step, until none can start. `turns` is
// their order, if it isn't the film's own. The step `hang` never ends, and is its stage's last.
pub fn Film.run(
  self,
  edit frames: Collector<Int>,
  turns: List<StageId>? = none,
  hang: FrameId? = none,
) -> Run {
  var run = Run { steps: List.filled(@stages.size, []) }, is_hung = false, has_moved = true
  while has_moved {
    has_moved = false
    for stage in turns else @stages {
      if is_hung and stage == hang?.stage { continue }
      :started(number) = frames.start(stage) else continue
      expect number < 1000
      has_moved = true
      run.steps[@stages.find(stage) else panic("only the film's stages have turns")].push(number)
      if hang == FrameId { stage, number } {
        is_hung = true
      } else if @makers.has(stage) {
        frames.deliver(stage, number, number, frame_bytes).or_fail()
      } else {
        frames.finish(stage, number)
      }

      run.peak_frames = max(run.peak_frames, frames.held_bytes / frame_bytes)
      _ = frames.collect()
    }
  }

  run
}

// Checks that each stage did its steps in turn from 0, and returns how many, including any that
// were `done` before this run.
pub fn Run.counts(self, take done: List<Int> = []) -> List<Int> {
  var counts = done
  counts.grow_to(@steps.size, 0)
  for at, steps in @steps {
    expect steps == List.filled_by(steps.size, i => counts[at] + i)
    counts[at] += steps.size
  }

  counts
}

// Runs a film whose stages all have ends, which has to leave nothing behind.
pub fn Film.run_to_end(self, edit frames: Collector<Int>, turns: List<StageId>? = none) -> Run {
  run = @run(edit frames, turns)
  for stage in @stages { expect frames.holdup(stage) == :finished }
  expect frames.held_bytes == 0
  run
}
