// The harms that a pipeline must never meet, whatever calls it makes and however many.
import ./collector { Collector, Start, stays_jammed }
import ./graph { Limit, StageId }
import ./pattern { Number, endless }

pub type Call =
  | start(StageId)
  | deliver(StageId, Number, Int, Size)
  | finish(StageId, Number)
  | advance(StageId, Number)
  | end_at(StageId, Number)
  | end_film(StageId, Number)
  | set_limit(StageId, Limit?)
  | collect

fn make(edit frames: Collector<Int>, call: Call) {
  claim every source: StageId {
    every number: Number {
      if frames.is_needed(source, number) {
        (old frames).is_needed(source, number) and every frame: Int {
          if (old frames).holds_frame(source.index, number, frame) {
            frames.holds_frame(source.index, number, frame)
          }
        }
      }
    }
  }

  claim frames.ends_no_later_than(old frames)
  claim call is :set_limit(_, _) | :advance(_, _) | :end_at(_, _) | :end_film(_, _)
    or frames.has_only_worked(old frames)

  match call {
    :start(stage) => _ = frames.start(stage)
    :deliver(stage, step, frame, bytes) => _ = frames.deliver(stage, step, frame, bytes)
    :finish(stage, step) => frames.finish(stage, step) catch _ {}
    :advance(stage, step) => frames.advance(stage, step) catch _ {}
    :end_at(stage, end) => frames.end_at(stage, end) catch _ {}
    :end_film(stage, end) => frames.end_film(stage, end) catch _ {}
    :set_limit(stage, limit) => frames.set_limit(stage, limit) catch _ {}
    :collect => _ = frames.collect()
  }
}

// Once a frame is delivered, a stage that's allowed to ask for it gets that very frame. It's never
// told that the frame doesn't exist or isn't ready.
pub fn no_frame_is_lost(
  edit frames: Collector<Int>,
  source: StageId,
  number: Number,
  frame: Int,
  bytes: Size,
  calls: [Call],
  reader: StageId,
) -> Bool {
  claim result

  if frames.deliver(source, number, frame, bytes) is not :stored { return true }
  for call in calls {
    invariant if frames.is_needed(source, number) {
      frames.holds_frame(source.index, number, frame)
    }

    make(edit frames, call)
  }

  found = frames.get(reader, source, number) catch refusal { return refusal is :outside_pattern }
  found == frame
}

// Once a frame is freed, no stage is ever allowed to ask for it.
pub fn no_freed_frame_is_missed(
  edit frames: Collector<Int>,
  calls: [Call],
  reader: StageId,
) -> Bool {
  claim result

  freed = frames.collect().freed
  for call in calls {
    invariant every each in freed { not frames.is_needed(each.stage, each.number) }

    make(edit frames, call)
  }

  for each in freed {
    _ = frames.get(reader, each.stage, each.number) catch refusal {
      if refusal is :outside_pattern { continue }
      return false
    }

    return false
  }

  true
}

// A jammed stage can't start until a limit is changed or some steps are given up.
pub fn no_jam_clears_by_itself(edit frames: Collector<Int>, stage: StageId, calls: [Call]) -> Bool {
  claim result

  if frames.holdup(stage) is not :jammed(_) { return true }
  for call in calls {
    // The stage stays in a group that's stuck, which proofs/jams.stet defines.
    invariant frames.is_jammed(stage.index)

    if call is :set_limit(_, _) | :advance(_, _) | :end_at(_, _) | :end_film(_, _) { return true }
    spec before = frames
    make(edit frames, call)
    proof stays_jammed(before, frames, stage.index)
  }

  frames.start(stage) is not :started(_)
}

// A night never hangs with no word why. When nothing can start, end or be freed, each stage that
// isn't done is jammed, and has a limit to raise.
pub fn no_standstill_goes_unexplained(frames: Collector<Int>, stage: StageId) -> Bool {
  claim if frames.is_at_standstill() { result }

  frames.next_step(stage) is none or (frames.holdup(stage) is :jammed(full) and not full.is_empty())
}

// Once the film is ended, no stage that the end reaches starts a step at which all of its inputs
// that count have run out.
pub fn no_stage_runs_past_the_film(
  edit frames: Collector<Int>,
  named: StageId,
  end: Number,
  calls: [Call],
  stage: StageId,
) -> Start? {
  claim if result is some(:started(step)) {
    not (old frames).would_run_out(named.index, end, stage.index, step)
  }

  frames.end_film(named, end) catch _ { return none }
  var later = copy frames
  for call in calls {
    invariant later.ends_no_later_than(frames)

    make(edit later, call)
  }

  later.start(stage)
}

// The check that each call makes of its ids passes any that belongs to the graph.
pub fn no_own_id_is_rejected(frames: Collector<Int>, id: StageId) {
  proved require frames.has_stage(id)
  claim never panics

  frames.check_id(id)
}
