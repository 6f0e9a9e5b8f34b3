// Ends the film, by carrying one stage's end downstream.
part of collector

// Ends a stage as `end_at` does, and ends each stage downstream where its input runs out, unless it
// ends sooner already. An input counts if its stride isn't 0 and this call ends its source. Where
// several count, the last to run out decides. Steps that are running carry on.
pub fn Collector.end_film(edit self, stage: StageId, end: Number) fails Refusal {
  @check_id(stage)
  if end > @needs.nodes[stage.index].progress.end { fail :takes_back_progress }
  for index, carried in @carry_end(stage.index, end) {
    if carried is some(new_end) { @cut_short(index, new_end) }
  }
}

// Returns each stage's new end, or none if the end doesn't reach it. A stage comes after all of its
// sources, so one pass is enough however many paths there are.
fn Collector.carry_end(self, first: Size, end: Number) -> List<Number?> {
  require first < @needs.nodes.size
  claim result.size == @needs.nodes.size

  var ends = List<Number?>.filled(@needs.nodes.size, none)
  ends[first] = end
  for stage in first + 1..@needs.nodes.size {
    node = @needs.nodes[stage]

    // A later end would take back the stage's progress.
    if last_to_run_out(node.inputs, ends) is some(step) {
      ends[stage] = min(step, node.progress.end)
    }
  }

  ends
}

// Returns the step by which all the inputs that count have run out, or none if none of them counts.
fn last_to_run_out(inputs: [Input], ends: [Number?]) -> Number? {
  var latest: Number? = none
  for input in inputs {
    if input.pattern.stride > 0 and ends[input.source.index] is some(end) {
      latest = max(latest else 0, input.pattern.runs_out_at(end))
    }
  }

  latest
}

// This doesn't call `end_at`, whose searches can take time for each path through the graph.
fn Collector.cut_short(edit self, stage: Size, end: Number) {
  require stage < @needs.nodes.size

  given_up = @needs.end_at(stage, end) else panic("no new end is later than the old one")
  @suspects.add_all_input(@needs, stage, given_up)
}
