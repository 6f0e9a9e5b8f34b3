// Holds a pipeline's frames, and tells its stages which steps to do.
part collecting, ending, holdings, holdup, limits, states
part proofs/collecting, proofs/ending, proofs/holdings, proofs/jams

import sorted { Entry }

import ./graph { Graph, Input, Limit, StageId }
import ./needs { Needs, Reader, stays_live }
import ./pattern { Number, Span, endless }
import ./progress { Progress }
import ./stream { FrameId, Freed, Held, Stream, times_canceled, times_freed }
import ./suspects { Suspects, watch_is_kept, watched_and_needed }

// A call that's refused changes nothing.
pub type Refusal =
  | takes_back_progress
  | not_running
  | outside_pattern
  | not_ready
  | too_many_bytes
  | below_places_used

Refusal is Shown {
  fn text(self) -> Text {
    match self {
      :takes_back_progress => "a stage can't take back its progress"
      :not_running => "that step isn't running"
      :outside_pattern => "none of the stage's remaining steps may ask for that frame"
      :not_ready => "that frame hasn't been delivered yet"
      :too_many_bytes => "the sizes of the frames would add up to more than an Int can hold"
      :below_places_used => "the stage is using more places than that limit allows"
    }
  }
}

// What became of the frame that was given to `deliver`. It's a result and not a failure, so that a
// frame can't be carried off to some distant `catch` and dropped there.
pub type Delivery<T: Owned> = stored | refused(Refusal, T)

// Turns a refusal into a failure and drops its frame, for a caller that doesn't want it back.
pub fn Delivery.or_fail(take self) fails Refusal {
  claim match old self {
    :stored => succeeds
    :refused(reason, _) => fails failure and failure == reason
  }

  if self is :refused(reason, _) { fail reason }
}

// T is whatever stands for a frame, such as its pixels or a handle to a buffer. It's moved in
// and out, which takes time for its own size, and it stays in one place in between.
pub type Collector<T: Owned> {
  needs: Needs,
  streams: List<Stream<T>>,
  suspects: Suspects,
  spans: List<Span>,  // Scratch space for a collection, kept to save an allocation in each one.
  pub readonly held_bytes: Int,
} where streams.size == needs.nodes.size and suspects.spans.size == needs.nodes.size
  claim @held_bytes == @streams.sum(stream => stream.bytes())

  // The step that made a frame has ended for good, so nothing can be delivered in its place.
  claim every stage, stream in @streams {
    every number: Number {
      if stream.frames.has(number) {
        progress = @needs.nodes[stage].progress
        number < progress.after_started and not progress.is_open(number)
      }
    }
  }

  // The next collection will come to each frame in memory, and to each running step that it could
  // cancel, unless they're still needed.
  claim every stage, stream in @streams {
    every number: Number {
      if stream.has_stake(@needs.nodes[stage], number) { @suspects.watches(@needs, stage, number) }
    }
  }

  // Only needless steps are marked as canceled. A collection marks them, and the mark stays until
  // the step ends.
  claim every stage, stream in @streams {
    every step: Number {
      if stream.canceled.has(step) { @needs.is_needless(stage, step) }
    }
  }
  claim every pub method except [collect] {
    every stage: Size {
      every step: Number {
        @is_canceled(stage, step)
          == ((old self).is_canceled(stage, step) and @needs.nodes[stage].progress.is_running(step))
      }
    }
  }

  // A running step has all of its input that will ever exist.
  claim @needs.runs_only_with_input()

  // A stage never uses more places than its limit.
  claim every stage, stream in @streams {
    if stream.limit is some(limit) { stream.places(@needs.nodes[stage]) <= limit }
  }

  claim every method except [set_limit] {
    every stage, stream in old @streams {
      stage < @streams.size and @streams[stage].limit == stream.limit
    }
  }

  // A frame that some stage could ask for stays in memory, just as it was delivered.
  claim every pub method { @keeps_needed(old self) }
  claim every pub method except [deliver, collect] {
    every stage, stream in @streams { identical(stream.frames, (old @streams)[stage].frames) }
  }

  // No call changes a stage's id, its inputs, their patterns, its `work` or its name.
  claim every pub method { @needs.has_graph_of(old @needs) }
  claim every method {
    every stage, stream in old @streams { @streams.get(stage)?.name == stream.name }
  }

  // A frame that no stage could ask for stays that way.
  claim every pub method { @needs.needs_no_more_than(old @needs) }

  // No call takes back any stage's progress.
  claim every pub method {
    @needs.nodes.size == (old @needs).nodes.size and every stage, node in @needs.nodes {
      before = (old @needs).nodes[stage].progress
      node.progress.next >= before.next and node.progress.end <= before.end
    }
  }

spec fn Collector.progress(self, stage: StageId) -> Progress {
  require stage.index < @needs.nodes.size

  @needs.nodes[stage.index].progress
}

spec fn Collector.is_canceled(self, stage: Int, step: Number) -> Bool {
  0 <= stage < @streams.size and @streams[stage].canceled.has(step)
}

spec fn Collector.holds(self, stage: Int, number: Number) -> Bool {
  0 <= stage < @streams.size and @streams[stage].frames.has(number)
}

// Whether an id belongs to the graph. A call that claims this of its argument panics on any other.
internal spec fn Collector.has_stage(self, id: StageId) -> Bool { @needs.has_stage(id) }

internal spec fn Collector.is_needed(self, source: StageId, number: Number) -> Bool {
  @needs.is_needed(source.index, number)
}

internal spec fn Collector.holds_frame(self, stage: Int, number: Number, frame: T) -> Bool {
  0 <= stage < @streams.size and @streams[stage].holds_frame(number, frame)
}

// Whether each frame that was in memory is still there and unchanged, if any stage could ask for
// it.
spec fn Collector.keeps_needed(self, before: Collector<T>) -> Bool {
  @streams.size == before.streams.size and every stage, stream in before.streams {
    every number: Number {
      if stream.frames.has(number) and before.needs.is_needed(stage, number) {
        identical(@streams[stage].frames.get(number), stream.frames.get(number))
      }
    }
  }
}

pub fn Collector.new(graph: Graph) -> Collector<T> {
  // It begins with just the stages that were declared.
  claim result.needs.nodes.size == graph.stages.size
  claim every index, stage in graph.stages {
    result.needs.nodes[index].is_fresh(stage)
      and result.streams[index].name == stage.name
      and result.streams[index].limit == stage.limit
  }

  claim every id: StageId { result.has_stage(id) == graph.ids.has(id) }
  claim every stream in result.streams { stream.frames.is_empty() and stream.canceled.is_empty() }

  streams = graph.stages.map(stage => Stream<T>.new(stage.name, stage.limit))
  suspects = Suspects.new(graph.stages.size)
  Collector { needs: Needs.new(graph), streams, suspects, spans: [], held_bytes: 0 }
}

// Starts the stage's next wanted step, if all of its input that will ever exist is here and the
// stage has a place left. The step keeps that input until `deliver` or `finish` ends it, and other
// steps may start in the meantime.
pub fn Collector.start(edit self, stage: StageId) -> Start {
  spec before = old @needs

  claim @has_stage(stage)
  claim match result {
    :started(step) => before.wants_first(stage.index, step)
      and before.has_input_for(stage.index, step)
      and (old self).has_place(stage.index)
      and @progress(stage).has_started((old self).progress(stage), step)
    :waiting(frame) => any step in 0..endless {
      before.wants_first(stage.index, step)
        and before.waits_for(stage.index, step, frame.stage.index, frame.number)
    }
    :full => (old self).is_full(stage.index)
    :done => every step in 0..endless { not before.is_wanted(stage.index, step) }
  }

  claim if result is :waiting(frame) { @has_stage(frame.stage) }
  claim @needs.changes_only(before, stage.index)
  claim result is :started(_) or identical(self, old self)

  @check_id(stage)
  answer = @would_start(stage)
  :started(step) = answer else return answer
  passed_over = @needs.start(stage.index, step)
  @suspects.add_input_by_search(@needs, stage.index, passed_over)
  proof watched_and_needed(old @suspects, old @needs)
  proof watch_is_kept(@suspects, @needs, old @suspects, old @needs)
  :started(step)
}

// Lends `stage` a frame that `source` made. It returns none if there will never be such a frame,
// because it's past either end of the film or the source skipped it.
pub fn Collector.get(self, stage: StageId, source: StageId, number: Int) -> read T? fails Refusal {
  claim @has_stage(stage) and @has_stage(source)
  claim if not 0 <= number < endless {
    succeeds and result is none
  } else if not @needs.may_ask(stage.index, source.index, number) {
    fails :outside_pattern
  } else if @holds(source.index, number) {
    succeeds and result is some(frame) and @holds_frame(source.index, number, frame)
  } else if @needs.nodes[source.index].progress.is_open(number) {
    fails :not_ready
  } else {
    succeeds and result is none
  }

  @check_id(stage)
  @check_id(source)
  if not 0 <= number < endless { return none }
  if not @may_ask(stage, source, number) { fail :outside_pattern }
  if @streams[source.index].frames.get(number) is some(held) { return held.frame.value }
  if @needs.nodes[source.index].progress.next_open(number) == number { fail :not_ready }
  none
}

// Ends a running step, and stores the frame that it made, or else hands the frame back. `bytes` is
// the memory that the frame takes.
pub fn Collector.deliver(
  edit self,
  stage: StageId,
  step: Number,
  take frame: T,
  bytes: Size,
) -> Delivery<T> {
  spec before = (old self).progress(stage)
  spec fits = old @held_bytes + bytes <= Int.max_value()

  claim @has_stage(stage)

  // The frame is either stored or handed back as it was, and never both or neither.
  claim match result {
    :stored => @holds_frame(stage.index, step, old frame)
      and @streams[stage.index].frames.get(step)?.bytes == bytes
      and @progress(stage).has_finished(before, step)
    :refused(_, returned) => identical(returned, old frame) and identical(self, old self)
  }

  claim match result {
    :stored => fits and before.is_running(step)
    :refused(:too_many_bytes, _) => not fits
    :refused(reason, _) => reason is :not_running and fits and not before.is_running(step)
  }

  claim @needs.changes_only(old @needs, stage.index)
  claim every source, stream in @streams {
    every number: Number {
      (source == stage.index and number == step)
        or identical(stream.frames.get(number), (old @streams)[source].frames.get(number))
    }
  }

  claim every source, stream in @streams {
    source == stage.index or identical(stream.frames, (old @streams)[source].frames)
  }

  @check_id(stage)
  total = @held_bytes.checked_add(bytes) else return :refused(:too_many_bytes, frame)
  @finish(stage, step) catch reason { return :refused(reason, frame) }
  @streams[stage.index].store(step, Held { frame: Box.of(frame), bytes })
  @held_bytes = total
  spec earlier = @suspects
  @suspects.add(stage.index, Span.only(step))
  proof watch_is_kept(@suspects, @needs, earlier, @needs)
  :stored
}

// Ends a running step that makes no frame, or that was abandoned.
pub fn Collector.finish(edit self, stage: StageId, step: Number) fails Refusal {
  spec before = (old self).progress(stage)

  claim @has_stage(stage)
  claim if before.is_running(step) { succeeds } else { fails :not_running }
  claim if fails { identical(self, old self) }
  claim if succeeds { @progress(stage).has_finished(before, step) }
  claim @needs.changes_only(old @needs, stage.index)

  @check_id(stage)
  if not @needs.finish(stage.index, step) { fail :not_running }
  @streams[stage.index].clear_canceled_mark(step)
  @suspects.add_input_by_search(@needs, stage.index, Span.only(step))
  proof watch_is_kept(@suspects, @needs, old @suspects, old @needs)
}

// Declares that the stage will start no step before this one. Steps that are running carry on.
pub fn Collector.advance(edit self, stage: StageId, step: Number) fails Refusal {
  spec before = (old self).progress(stage)

  claim @has_stage(stage)
  claim if step < before.next { fails :takes_back_progress } else { succeeds }
  claim if fails { identical(self, old self) }
  claim if succeeds {
    @progress(stage).changes_only_range(before, step, before.end)
  }

  claim @needs.changes_only(old @needs, stage.index)

  @check_id(stage)
  given_up = @needs.advance(stage.index, step) else fail :takes_back_progress
  @suspects.add_input_by_search(@needs, stage.index, given_up)
  proof watch_is_kept(@suspects, @needs, old @suspects, old @needs)
}

// Declares that the stage will start no step from `end` on. Steps that are running carry on.
pub fn Collector.end_at(edit self, stage: StageId, end: Number) fails Refusal {
  spec before = (old self).progress(stage)

  claim @has_stage(stage)
  claim if end > before.end { fails :takes_back_progress } else { succeeds }
  claim if fails { identical(self, old self) }
  claim if succeeds {
    @progress(stage).changes_only_range(before, before.next, end)
  }

  claim @needs.changes_only(old @needs, stage.index)

  @check_id(stage)
  given_up = @needs.end_at(stage.index, end) else fail :takes_back_progress
  @suspects.add_input_by_search(@needs, stage.index, given_up)
  proof watch_is_kept(@suspects, @needs, old @suspects, old @needs)
}

internal fn Collector.check_id(self, stage: StageId) {
  // A user's build needs the first claim for its guards, and can't work it out from the second.
  claim stage.index < @needs.nodes.size
  claim @has_stage(stage)

  if @needs.nodes.get(stage.index)?.id != stage { panic("that stage comes from another graph") }
}

fn Collector.may_ask(self, stage: StageId, source: StageId, number: Number) -> Bool {
  require stage.index < @needs.nodes.size
  claim if number < endless { result == @needs.may_ask(stage.index, source.index, number) }

  @needs.nodes[stage.index].inputs.any(input => {
    reader = Reader { stage: stage.index, pattern: input.pattern }
    input.source.index == source.index and @needs.next_frame_for(reader, number) == number
  })
}
