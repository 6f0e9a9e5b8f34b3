// Why one pass down the graph finds each stop, and why cutting each stage there loses nothing.
part of collector

proof fn has_one_stop(ending: Ending, stage: Size, found: Number?) {
  require ending.stops_at(stage, found)
  claim every stop: Number { ending.stops_at(stage, stop) == (found == stop) }
}

// Once the stops of a stage's sources have been found, they say where that stage runs out.
proof fn runs_out_with_inputs(ending: Ending, stops: [Number?], stage: Size) {
  require stops.size == ending.before.nodes.size, stage < stops.size
  require every source in 0..stage { ending.stops_at(source, stops[source]) }

  spec inputs = ending.before.nodes[stage].inputs

  claim every input in inputs {
    ending.counts(input) == (input.pattern.stride != 0 and stops[input.source.index] is not none)
  }

  claim every step in 0..endless {
    ending.has_run_out(stage, step)
      == (ending.reaches(stage) and not any input in inputs { lasts(input, stops, step) })
  }

  prove every source in 0..stage {
    every stop: Number { ending.stops_at(source, stop) == (stops[source] == stop) }
  } by {
    has_one_stop(ending, source, stops[source])
  }
}

// An input doesn't run out at a step whose own frame comes before its source's stop.
proof fn is_read_to_stop(ending: Ending, source: Size, stop: Number, after: Needs) {
  require ending.gives_up_what_ran_out(after), ending.stops_at(source, stop)
  claim ending.keeps_steps_reading(source, stop, after)
}

// Where windows leave no gaps, the first step to cover a frame before the stop hasn't run out.
proof fn last_frames_are_kept(ending: Ending, after: Needs) {
  require ending.gives_up_what_ran_out(after)
  claim ending.keeps_last_frames(after)
}

// A stage's stop comes after each frame of the film that it has started.
proof fn work_is_kept<T: Owned>(
  ending: Ending,
  collector: Collector<T>,
  stops: [Number?],
  after: Needs,
) {
  require identical(ending.before, collector.needs), stops.size == after.nodes.size
  require ending.gives_up_what_ran_out(after)
  require every stage, entry in stops { ending.stops_at(stage, entry) }
  claim ending.keeps_work(collector, after)

  prove every source, entry in stops {
    if entry is some(stop) { ending.keeps_steps_reading(source, stop, after) }
  } by {
    if entry is some(stop) { is_read_to_stop(ending, source, stop, after) }
  }

  prove every source, entry in stops {
    every frame in 0..endless {
      if ending.reaches(source)
          and collector.has_or_is_making(source, frame)
          and not ending.has_run_out(source, frame) {
        entry is some(stop) and frame < stop
      }
    }
  }
}
