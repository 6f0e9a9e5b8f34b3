// Runs a step: starts it, lends it its input and ends it, or gives it up.
part of collector

// Starts the stage's next wanted step, if all of its input that will ever exist is here and the
// stage has a place left. The step keeps that input until `deliver` or `finish` ends it, and other
// steps may start in the meantime.
pub fn Collector.start(edit self, stage: StageId) -> Start {
  spec before = old @needs

  claim @has_stage(stage)
  claim match result {
    :started(step) => before.wants_first(stage.index, step)
      and before.has_input_for(stage.index, step)
      and (old self).has_place(stage.index)
      and @progress(stage).has_started((old self).progress(stage), step)
    :waiting(frame) => any step in 0..endless {
      before.wants_first(stage.index, step)
        and before.waits_for(stage.index, step, frame.stage.index, frame.number)
    }
    :full => (old self).is_full(stage.index)
    :done => every step in 0..endless { not before.is_wanted(stage.index, step) }
  }

  claim if result is :waiting(frame) { @has_stage(frame.stage) }
  claim @needs.changes_only(before, stage.index)
  claim result is :started(_) or identical(self, old self)

  @check_id(stage)
  answer = @would_start(stage)
  :started(step) = answer else return answer
  passed_over = @needs.start(stage.index, step)
  @suspects.add_input_by_search(@needs, stage.index, passed_over)
  proof watched_and_needed(old @suspects, old @needs)
  proof watch_is_kept(@suspects, @needs, old @suspects, old @needs)
  :started(step)
}

// Lends `stage` a frame that `source` made. It returns none if there will never be such a frame,
// because it's past either end of the film or the source skipped it.
pub fn Collector.get(self, stage: StageId, source: StageId, number: Int) -> read T? fails Refusal {
  claim @has_stage(stage) and @has_stage(source)
  claim if not 0 <= number < endless {
    succeeds and result is none
  } else if not @needs.may_ask(stage.index, source.index, number) {
    fails :outside_pattern
  } else if @holds(source.index, number) {
    succeeds and result is some(frame) and @holds_frame(source.index, number, frame)
  } else if @needs.nodes[source.index].progress.is_open(number) {
    fails :not_ready
  } else {
    succeeds and result is none
  }

  @check_id(stage)
  @check_id(source)
  if not 0 <= number < endless { return none }
  if not @may_ask(stage, source, number) { fail :outside_pattern }
  if @streams[source.index].frames.get(number) is some(held) { return held.frame.value }
  if @needs.nodes[source.index].progress.next_open(number) == number { fail :not_ready }
  none
}

fn Collector.may_ask(self, stage: StageId, source: StageId, number: Number) -> Bool {
  require stage.index < @needs.nodes.size
  claim if number < endless { result == @needs.may_ask(stage.index, source.index, number) }

  @needs.nodes[stage.index].inputs.any(input => {
    reader = Reader { stage: stage.index, pattern: input.pattern }
    input.source.index == source.index and @needs.next_frame_for(reader, number) == number
  })
}

// Ends a running step, and stores the frame that it made, or else hands the frame back. `bytes` is
// the memory that the frame takes.
pub fn Collector.deliver(
  edit self,
  stage: StageId,
  step: Number,
  take frame: T,
  bytes: Size,
) -> Delivery<T> {
  spec before = (old self).progress(stage)
  spec fits = old @held_bytes + bytes <= Int.max_value()

  claim @has_stage(stage)

  // The frame is either stored or handed back as it was, and never both or neither.
  claim match result {
    :stored => @holds_frame(stage.index, step, old frame)
      and @streams[stage.index].frames.get(step)?.bytes == bytes
      and @progress(stage).has_finished(before, step)
    :refused(_, returned) => identical(returned, old frame) and identical(self, old self)
  }

  claim match result {
    :stored => fits and before.is_running(step)
    :refused(:too_many_bytes, _) => not fits
    :refused(reason, _) => reason is :not_running and fits and not before.is_running(step)
  }

  claim @needs.changes_only(old @needs, stage.index)
  claim every source, stream in @streams {
    every number: Number {
      (source == stage.index and number == step)
        or identical(stream.frames.get(number), (old @streams)[source].frames.get(number))
    }
  }

  claim every source, stream in @streams {
    source == stage.index or identical(stream.frames, (old @streams)[source].frames)
  }

  @check_id(stage)
  total = @held_bytes.checked_add(bytes) else return :refused(:too_many_bytes, frame)
  @finish(stage, step) catch reason { return :refused(reason, frame) }
  @streams[stage.index].store(step, Held { frame: Box.of(frame), bytes })
  @held_bytes = total
  spec earlier = @suspects
  @suspects.add(stage.index, Span.only(step))
  proof watch_is_kept(@suspects, @needs, earlier, @needs)
  :stored
}

// Ends a running step that makes no frame, or that was abandoned.
pub fn Collector.finish(edit self, stage: StageId, step: Number) fails Refusal {
  spec before = (old self).progress(stage)

  claim @has_stage(stage)
  claim if before.is_running(step) { succeeds } else { fails :not_running }
  claim if fails { identical(self, old self) }
  claim if succeeds { @progress(stage).has_finished(before, step) }
  claim @needs.changes_only(old @needs, stage.index)

  @check_id(stage)
  if not @needs.finish(stage.index, step) { fail :not_running }
  @streams[stage.index].clear_canceled_mark(step)
  @suspects.add_input_by_search(@needs, stage.index, Span.only(step))
  proof watch_is_kept(@suspects, @needs, old @suspects, old @needs)
}

// Declares that the stage will start no step before this one. Steps that are running carry on.
pub fn Collector.advance(edit self, stage: StageId, step: Number) fails Refusal {
  spec before = (old self).progress(stage)

  claim @has_stage(stage)
  claim if step < before.next { fails :takes_back_progress } else { succeeds }
  claim if fails { identical(self, old self) }
  claim if succeeds {
    @progress(stage).changes_only_range(before, step, before.end)
  }

  claim @needs.changes_only(old @needs, stage.index)

  @check_id(stage)
  given_up = @needs.advance(stage.index, step) else fail :takes_back_progress
  @suspects.add_input_by_search(@needs, stage.index, given_up)
  proof watch_is_kept(@suspects, @needs, old @suspects, old @needs)
}

// Declares that the stage will start no step from `end` on. Steps that are running carry on.
pub fn Collector.end_at(edit self, stage: StageId, end: Number) fails Refusal {
  spec before = (old self).progress(stage)

  claim @has_stage(stage)
  claim if end > before.end { fails :takes_back_progress } else { succeeds }
  claim if fails { identical(self, old self) }
  claim if succeeds {
    @progress(stage).changes_only_range(before, before.next, end)
  }

  claim @needs.changes_only(old @needs, stage.index)

  @check_id(stage)
  given_up = @needs.end_at(stage.index, end) else fail :takes_back_progress
  @suspects.add_input_by_search(@needs, stage.index, given_up)
  proof watch_is_kept(@suspects, @needs, old @suspects, old @needs)
}
