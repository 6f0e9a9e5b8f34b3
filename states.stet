// What a stage can do now. One with no wanted step left is *done*. Otherwise it's *waiting* until
// its next step has its input, and then it's *ready*. A ready stage *can start* if it has a place,
// and is *full* if it hasn't. In any of these states, it may also have steps running.
part of collector

pub type Start =
  | started(Number)
  | waiting(FrameId)  // The next step may ask for this frame, which hasn't been delivered yet.
  | full              // The next step has its input, but the stage's limit leaves no place for it.
  | done              // The stage will never start another step, though some may still be running.

spec fn Collector.has_place(self, stage: Size) -> Bool {
  stage < @streams.size and not (@streams[stage].limit is some(limit) and @places(stage) >= limit)
}

internal spec fn Collector.can_start(self, stage: Size) -> Bool {
  @needs.is_ready(stage) and @has_place(stage)
}

spec fn Collector.is_full(self, stage: Size) -> Bool {
  @needs.is_ready(stage) and not @has_place(stage)
}

spec fn Collector.has_running(self, stage: Size) -> Bool {
  stage < @streams.size and any step: Number { @needs.nodes[stage].progress.is_running(step) }
}

spec fn Collector.has_work(self, stage: Size) -> Bool { @has_running(stage) or @can_start(stage) }

// Returns the step that `start` would try, or none if the stage has none left that's wanted.
pub fn Collector.next_step(self, stage: StageId) -> Number? {
  claim @has_stage(stage)
  claim if result is some(first) { @needs.is_wanted(stage.index, first) }
  claim every earlier in 0..(result else endless) { not @needs.is_wanted(stage.index, earlier) }

  @check_id(stage)
  step = @needs.next_wanted_step(stage.index, 0)
  if step < endless { step } else { none }
}

// Returns what `start` would answer now.
fn Collector.would_start(self, stage: StageId) -> Start {
  claim (result is :started(_)) == @can_start(stage.index)
  claim (result is :full) == @is_full(stage.index)
  claim (result is :done) == @needs.is_done(stage.index)

  @check_id(stage)
  step = @next_step(stage) else return :done
  if @needs.missing_input(stage.index, step) is some((source, number)) {
    return :waiting(FrameId { stage: source, number })
  }

  if @limit(stage) is some(limit) and @places_used(stage) >= limit { return :full }
  :started(step)
}

fn Collector.is_busy(self, stage: Size) -> Bool {
  require stage < @needs.nodes.size
  claim result == @has_work(stage)

  node = @needs.nodes[stage]

  // A map that isn't empty has its first key, which saves the prover a long search.
  prove if node.progress.running.entries().first() is some(entry) {
    node.progress.is_running(entry.key)
  }

  not node.progress.running.is_empty() or @would_start(node.id) is :started(_)
}
