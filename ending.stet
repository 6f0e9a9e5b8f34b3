// Ends the film, by carrying one stage's end downstream.
//
// The film is ended at the *named* stage. That stage, and each one that the end reaches, then has a
// *stop*, which is where its readers take its frames to end. A stop can be later than the stage's
// own end, since the stage may have made frames before it was ended sooner. `Ending.stops_at` is
// the one definition of a stop, and `find_stops` is proved to meet it.
part of collector

// Ends a stage as `end_at` does, and ends each stage downstream where its input runs out, unless it
// ends sooner already. An input counts if its stride isn't 0 and the end reaches its source, and
// the last of those to run out decides. If an input's windows leave no gaps, it lasts until one of
// them has covered its source's last frame. A stage that ends sooner is still read up to the last
// step that it started, within the film. Steps that are running carry on.
pub fn Collector.end_film(edit self, stage: StageId, end: Number) fails Refusal {
  spec ending = Ending { before: old @needs, named: stage.index, end }

  claim @has_stage(stage)
  claim if end > (old self).progress(stage).end { fails :takes_back_progress } else { succeeds }
  claim if fails { identical(self, old self) }
  claim if succeeds { @progress(stage).end == end }
  claim if succeeds { ending.gives_up_what_ran_out(@needs) }
  claim ending.spares_unreached_stages(@needs)
  claim @changes_only_ends(old self)

  // No film is lost, and no work is thrown away.
  claim ending.keeps_steps_reading(stage.index, end, @needs)
  claim ending.keeps_last_frames(@needs)
  claim ending.keeps_work(old self, @needs)

  @check_id(stage)
  if end > @needs.nodes[stage.index].progress.end { fail :takes_back_progress }
  stops = find_stops(@needs, stage.index, end)
  for index, entry in stops {
    invariant @changes_only_ends(old self) and @needs.needs_no_more_than(ending.before)
    invariant every other, node in @needs.nodes {
      if other < index and stops[other] is some(stop) {
        node.progress.end == min(stop, ending.before.nodes[other].progress.end)
      } else {
        identical(node, ending.before.nodes[other])
      }
    }

    if entry is some(stop) { @cut_short(index, stop) }
  }

  proof is_read_to_stop(ending, stage.index, end, @needs)
  proof last_frames_are_kept(ending, @needs)
  proof work_is_kept(ending, old self, stops, @needs)
}

// Returns each stage's stop, or none for a stage that has none. A stage comes after all of its
// sources, so one pass is enough however many paths there are.
fn find_stops(needs: Needs, named: Size, end: Number) -> List<Number?> {
  require named < needs.nodes.size
  spec ending = Ending { before: needs, named, end }

  claim result.size == needs.nodes.size
  claim every stage, entry in result { ending.stops_at(stage, entry) }

  var stops = List<Number?>.filled(needs.nodes.size, none)
  stops[named] = end
  for stage in named + 1..needs.nodes.size {
    // The earlier stages have their stops, and they include all of this one's sources.
    invariant every each in 0..stage { ending.stops_at(each, stops[each]) }
    invariant every each in stage..stops.size { stops[each] is none }

    proof runs_out_with_inputs(ending, stops, stage)
    node = needs.nodes[stage]

    // A stage that was ended early may have frames past its own end.
    if last_to_run_out(node.inputs, stops) is some(step) {
      stops[stage] = min(step, max(node.progress.end, node.progress.after_started))
    }
  }

  stops
}

// Returns the step by which all the inputs that count have run out, or none if none of them counts.
fn last_to_run_out(inputs: [Input], stops: [Number?]) -> Number? {
  proved require every input in inputs { input.source.index < stops.size }
  claim (result is none) == every input in inputs {
    input.pattern.stride == 0 or stops[input.source.index] is none
  }

  claim every step in 0..endless {
    (step < (result else 0)) == any input in inputs { lasts(input, stops, step) }
  }

  var latest: Number? = none
  for input in inputs {
    if input.pattern.stride > 0 and stops[input.source.index] is some(stop) {
      latest = max(latest else 0, input.pattern.runs_out_at(stop))
    }
  }

  latest
}

// Whether an input counts, and hasn't run out by this step.
spec fn lasts(input: Input, stops: [Number?], step: Int) -> Bool {
  input.pattern.stride != 0
    and input.source.index < stops.size
    and stops[input.source.index] is some(stop)
    and not input.pattern.has_run_out(step, stop)
}

// Ends a stage, unless it ends sooner already. This doesn't call `end_at`, whose searches can take
// time for each path through the graph.
fn Collector.cut_short(edit self, stage: Size, end: Number) {
  require stage < @needs.nodes.size
  claim @needs.nodes[stage].progress.end == min(end, (old @needs).nodes[stage].progress.end)
  claim @needs.changes_only(old @needs, stage)
  claim @changes_only_ends(old self) and @needs.needs_no_more_than(old @needs)

  given_up = @needs.end_at(stage, end) else return
  @suspects.add_input_without_search(@needs, stage, given_up)
  proof watch_is_kept(@suspects, @needs, old @suspects, old @needs)
}

// The rest of this file defines the claims' terms. An Ending is one call of `end_film`, with the
// stages as it found them.
spec data Ending { before: Needs, named: Size, end: Number }

// Whether a stage has an input that counts.
spec fn Ending.reaches(self, stage: Size) -> Bool {
  decreases (stage, 0)
  claim if result { @named < stage }

  stage < @before.nodes.size
    and any input in @before.nodes[stage].inputs { input.source.index < stage and @counts(input) }
}

spec fn Ending.counts(self, input: Input) -> Bool {
  decreases (input.source.index, 1)

  input.pattern.stride != 0 and (input.source.index == @named or @reaches(input.source.index))
}

// Whether the end reaches a stage, and by this step all of its inputs that count have run out.
spec fn Ending.has_run_out(self, stage: Size, step: Int) -> Bool {
  decreases (stage, 0)

  @reaches(stage) and every input in @before.nodes[stage].inputs {
    every stop: Number {
      if input.source.index < stage and @counts(input) and @stops_at(input.source.index, stop) {
        input.pattern.has_run_out(step, stop)
      }
    }
  }
}

// Whether this is a stage's stop. The named stage's is the end that was given. For one that the end
// reaches, it's the step at which the stage runs out, unless its frames end sooner. No other stage
// has one.
spec fn Ending.stops_at(self, stage: Size, entry: Number?) -> Bool {
  decreases (stage, 1)

  if stage == @named { return entry == @end }
  if not @reaches(stage) { return entry is none }
  progress = @before.nodes[stage].progress
  frames_end = max(progress.end, progress.after_started)
  entry is some(stop)
    and stop <= frames_end
    and every step in 0..frames_end { (step >= stop) == @has_run_out(stage, step) }
}

// Whether each stage but the named one has given up just the steps at which it has run out.
spec fn Ending.gives_up_what_ran_out(self, after: Needs) -> Bool {
  after.nodes.size == @before.nodes.size and every stage, node in after.nodes {
    every step in 0..endless {
      stage == @named
        or (step < node.progress.end)
          == (step < @before.nodes[stage].progress.end and not @has_run_out(stage, step))
    }
  }
}

spec fn Ending.spares_unreached_stages(self, after: Needs) -> Bool {
  after.nodes.size == @before.nodes.size and every stage, node in after.nodes {
    stage == @named or @reaches(stage) or identical(node, @before.nodes[stage])
  }
}

// Whether each stage that moves through a source's frames has kept the steps whose own frames come
// before `bound`.
spec fn Ending.keeps_steps_reading(self, source: Size, bound: Int, after: Needs) -> Bool {
  after.nodes.size == @before.nodes.size and every stage, node in @before.nodes {
    every input in node.inputs {
      if input.source.index == source and input.pattern.stride > 0 {
        every step in after.nodes[stage].progress.end..node.progress.end {
          step * input.pattern.stride + input.pattern.offset >= bound
        }
      }
    }
  }
}

// Whether each input that counts and leaves no gaps has kept the first step to cover each frame
// before its source's stop.
spec fn Ending.keeps_last_frames(self, after: Needs) -> Bool {
  after.nodes.size == @before.nodes.size and every stage, node in @before.nodes {
    every input in node.inputs {
      pattern = input.pattern
      every stop: Number {
        if @counts(input)
            and pattern.before + 1 + pattern.after >= pattern.stride
            and @stops_at(input.source.index, stop) {
          every step in after.nodes[stage].progress.end..node.progress.end {
            every frame in 0..stop { not pattern.is_first_to_cover(step, frame) }
          }
        }
      }
    }
  }
}

// Whether the readers of each stage that the end reaches have kept their steps up to each frame of
// the film that it has made or is making, however early it has been ended.
spec fn Ending.keeps_work<T: Owned>(self, collector: Collector<T>, after: Needs) -> Bool {
  every source: Size {
    every frame in 0..endless {
      if @reaches(source)
          and collector.has_or_is_making(source, frame)
          and not @has_run_out(source, frame) {
        @keeps_steps_reading(source, frame + 1, after)
      }
    }
  }
}

internal spec fn Collector.would_run_out(
  self,
  named: Size,
  end: Number,
  stage: Size,
  step: Int,
) -> Bool {
  Ending { before: @needs, named, end }.has_run_out(stage, step)
}

spec fn Collector.has_or_is_making(self, stage: Size, frame: Number) -> Bool {
  @holds(stage, frame)
    or (stage < @needs.nodes.size and @needs.nodes[stage].progress.is_running(frame))
}

internal spec fn Collector.ends_no_later_than(self, before: Collector<T>) -> Bool {
  @needs.nodes.size == before.needs.nodes.size and every stage, node in @needs.nodes {
    node.progress.end <= before.needs.nodes[stage].progress.end
  }
}

// Whether every running step, frame and limit is as it was, and no stage has advanced.
spec fn Collector.changes_only_ends(self, before: Collector<T>) -> Bool {
  identical(@streams, before.streams)
    and @needs.has_graph_of(before.needs)
    and every stage, node in @needs.nodes {
      was = before.needs.nodes[stage].progress
      node.progress.changes_only_range(was, was.next, node.progress.end)
    }
}
