// Ends the film, by carrying one stage's end downstream.
part of collector

// Whether a stage has an input that counts, when the film is ended at `first`.
spec fn end_reaches(needs: Needs, first: Size, stage: Size) -> Bool {
  decreases (stage, 0)
  claim if result { first < stage }

  stage < needs.nodes.size and any input in needs.nodes[stage].inputs {
    input.source.index < stage and counts(needs, first, input)
  }
}

spec fn counts(needs: Needs, first: Size, input: Input) -> Bool {
  decreases (input.source.index, 1)

  input.pattern.stride != 0
    and (input.source.index == first or end_reaches(needs, first, input.source.index))
}

// Whether the end reaches a stage, and by this step all of its inputs that count have run out.
spec fn has_run_out(needs: Needs, first: Size, end: Number, stage: Size, step: Int) -> Bool {
  decreases (stage, 0)

  end_reaches(needs, first, stage) and every input in needs.nodes[stage].inputs {
    every source_end: Number {
      if input.source.index < stage
          and counts(needs, first, input)
          and readers_go_by(needs, first, end, input.source.index, source_end) {
        input.pattern.has_run_out(step, source_end)
      }
    }
  }
}

// Whether a stage's readers take its frames to stop at `stop`, when `first` is ended at `end`.
spec fn readers_go_by(needs: Needs, first: Size, end: Number, stage: Size, stop: Number) -> Bool {
  decreases (stage, 1)

  if stage == first { return stop == end }
  node = needs.nodes.get(stage) else return false
  latest = max(node.progress.end, node.progress.after_started)
  (stop == latest or (stop < latest and has_run_out(needs, first, end, stage, stop)))
    and every step in 0..stop { not has_run_out(needs, first, end, stage, step) }
}

internal spec fn Collector.would_run_out(
  self,
  first: Size,
  end: Number,
  stage: Size,
  step: Int,
) -> Bool {
  has_run_out(@needs, first, end, stage, step)
}

spec fn Collector.has_or_is_making(self, stage: Size, frame: Number) -> Bool {
  @holds(stage, frame)
    or (stage < @needs.nodes.size and @needs.nodes[stage].progress.is_running(frame))
}

internal spec fn Collector.ends_no_later_than(self, before: Collector<T>) -> Bool {
  @needs.nodes.size == before.needs.nodes.size and every stage, node in @needs.nodes {
    node.progress.end <= before.needs.nodes[stage].progress.end
  }
}

// Whether every running step, frame and limit is as it was, and no stage has advanced.
spec fn Collector.changes_only_ends(self, before: Collector<T>) -> Bool {
  identical(@streams, before.streams)
    and @needs.has_graph_of(before.needs)
    and every stage, node in @needs.nodes {
      was = before.needs.nodes[stage].progress
      node.progress.changes_only_range(was, was.next, node.progress.end)
    }
}

// Ends a stage as `end_at` does, and ends each stage downstream where its input runs out, unless it
// ends sooner already. An input counts if its stride isn't 0 and this call ends its source. Where
// several count, the last to run out decides. A stage that ends sooner is still read up to the last
// step that it started, within the film. Steps that are running carry on.
pub fn Collector.end_film(edit self, stage: StageId, end: Number) fails Refusal {
  spec before = old @needs
  spec first = stage.index

  claim @has_stage(stage)
  claim if end > (old self).progress(stage).end { fails :takes_back_progress } else { succeeds }
  claim if fails { identical(self, old self) }
  claim if succeeds { @progress(stage).end == end }

  // Any other stage gives up just the steps at which it has run out.
  claim if succeeds {
    every other, node in @needs.nodes {
      every step in 0..endless {
        other == first
          or (step < node.progress.end)
            == (step < before.nodes[other].progress.end
              and not has_run_out(before, first, end, other, step))
      }
    }
  }

  // None of the film is lost. A stage that reads through it keeps its step for each frame.
  claim every other, node in before.nodes {
    every input in node.inputs {
      every step in 0..node.progress.end {
        frame = step * input.pattern.stride + input.pattern.offset
        if input.source == stage and input.pattern.stride > 0 and frame < end {
          step < @needs.nodes[other].progress.end
        }
      }
    }
  }

  // And one whose windows leave no gaps keeps the first step that covers each frame.
  claim every other, node in before.nodes {
    every input in node.inputs {
      pattern = input.pattern
      every stop: Number {
        if counts(before, first, input)
            and pattern.before + 1 + pattern.after >= pattern.stride
            and readers_go_by(before, first, end, input.source.index, stop) {
          every step in @needs.nodes[other].progress.end..node.progress.end {
            every frame in 0..stop { not pattern.is_first_to_cover(step, frame) }
          }
        }
      }
    }
  }

  // Nor is any work thrown away. If a stage on the way has made a frame of the film, or is making
  // it, its readers keep their steps up to that frame, however early it has been ended.
  claim every other, node in before.nodes {
    every input in node.inputs {
      source = input.source.index
      every frame in 0..endless {
        if end_reaches(before, first, source)
            and (old self).has_or_is_making(source, frame)
            and not has_run_out(before, first, end, source, frame) {
          every step in 0..node.progress.end {
            if input.pattern.stride > 0
                and step * input.pattern.stride + input.pattern.offset <= frame {
              step < @needs.nodes[other].progress.end
            }
          }
        }
      }
    }
  }

  claim every other, node in @needs.nodes {
    other == first or end_reaches(before, first, other) or identical(node, before.nodes[other])
  }

  claim @changes_only_ends(old self)

  @check_id(stage)
  if end > @needs.nodes[stage.index].progress.end { fail :takes_back_progress }
  ends = carry_end(@needs, stage.index, end)
  proof carries_exactly(before, ends, first, end, ends.size)
  for index, carried in ends {
    invariant @changes_only_ends(old self) and @needs.needs_no_more_than(before)
    invariant every other, node in @needs.nodes {
      if other < index and ends[other] is some(new_end) {
        node.progress.end == min(new_end, before.nodes[other].progress.end)
      } else {
        identical(node, before.nodes[other])
      }
    }

    if carried is some(new_end) { @cut_short(index, new_end) }
  }
}

// Returns the end that each stage's readers go by, or none if the end doesn't reach it. A stage
// comes after all of its sources, so one pass is enough however many paths there are.
fn carry_end(needs: Needs, first: Size, end: Number) -> List<Number?> {
  require first < needs.nodes.size
  claim result.size == needs.nodes.size
  claim result[first] == end
  claim every stage in 0..result.size { stage == first or is_carried(needs, result, first, stage) }

  var ends = List<Number?>.filled(needs.nodes.size, none)
  ends[first] = end
  for stage in first + 1..needs.nodes.size {
    invariant ends.size == needs.nodes.size and ends[first] == end
    invariant every each in 0..stage { each == first or is_carried(needs, ends, first, each) }
    invariant every each in stage..ends.size { ends[each] is none }

    node = needs.nodes[stage]

    // A stage that was ended early may have frames past its own end.
    if last_to_run_out(node.inputs, ends) is some(step) {
      ends[stage] = min(step, max(node.progress.end, node.progress.after_started))
    }
  }

  ends
}

// Whether a stage's entry in `ends` follows from those of its sources.
spec fn is_carried(needs: Needs, ends: [Number?], first: Size, stage: Size) -> Bool {
  require stage < ends.size, ends.size == needs.nodes.size

  node = needs.nodes[stage]
  end = ends[stage] else return not end_reaches(needs, first, stage)
  latest = max(node.progress.end, node.progress.after_started)
  end_reaches(needs, first, stage) and end <= latest and every step in 0..endless {
    (step < end) == (step < latest and any input in node.inputs { lasts(input, ends, step) })
  }
}

// Whether an input counts, and hasn't run out by this step.
spec fn lasts(input: Input, ends: [Number?], step: Int) -> Bool {
  input.pattern.stride != 0
    and input.source.index < ends.size
    and ends[input.source.index] is some(end)
    and not input.pattern.has_run_out(step, end)
}

// Returns the step by which all the inputs that count have run out, or none if none of them counts.
fn last_to_run_out(inputs: [Input], ends: [Number?]) -> Number? {
  proved require every input in inputs { input.source.index < ends.size }
  claim (result is none) == every input in inputs {
    input.pattern.stride == 0 or ends[input.source.index] is none
  }

  claim every step in 0..endless {
    (step < (result else 0)) == any input in inputs { lasts(input, ends, step) }
  }

  var latest: Number? = none
  for input in inputs {
    if input.pattern.stride > 0 and ends[input.source.index] is some(end) {
      latest = max(latest else 0, input.pattern.runs_out_at(end))
    }
  }

  latest
}

// Ends a stage, unless it ends sooner already. This doesn't call `end_at`, whose searches can take
// time for each path through the graph.
fn Collector.cut_short(edit self, stage: Size, end: Number) {
  require stage < @needs.nodes.size
  claim @needs.nodes[stage].progress.end == min(end, (old @needs).nodes[stage].progress.end)
  claim @needs.changes_only(old @needs, stage)
  claim @changes_only_ends(old self) and @needs.needs_no_more_than(old @needs)

  given_up = @needs.end_at(stage, end) else return
  @suspects.add_input_without_search(@needs, stage, given_up)
  proof watch_is_kept(@suspects, @needs, old @suspects, old @needs)
}
