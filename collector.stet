// Holds a pipeline's frames, and tells its stages which steps to do. This file has the collector's
// data and the rules that every call keeps. The calls are in its parts.
part collecting, ending, holdings, holdup, limits, refusals, states, steps
part proofs/collecting, proofs/ending, proofs/holdings, proofs/jams

import sorted { Entry }

import ./graph { Graph, Input, Limit, StageId }
import ./needs { Needs, Reader, stays_live }
import ./pattern { Number, Span, endless }
import ./progress { Progress }
import ./stream { FrameId, Freed, Held, Stream, times_canceled, times_freed }
import ./suspects { Suspects, watch_is_kept, watched_and_needed }

// T is whatever stands for a frame, such as its pixels or a handle to a buffer. It's moved in
// and out, which takes time for its own size, and it stays in one place in between.
pub type Collector<T: Owned> {
  needs: Needs,
  streams: List<Stream<T>>,
  suspects: Suspects,
  spans: List<Span>,  // Scratch space for a collection, kept to save an allocation in each one.
  pub readonly held_bytes: Int,
} where streams.size == needs.nodes.size and suspects.spans.size == needs.nodes.size
  claim @held_bytes == @streams.sum(stream => stream.bytes())

  // The step that made a frame has ended for good, so nothing can be delivered in its place.
  claim every stage, stream in @streams {
    every number: Number {
      if stream.frames.has(number) {
        progress = @needs.nodes[stage].progress
        number < progress.after_started and not progress.is_open(number)
      }
    }
  }

  // The next collection will come to each frame in memory, and to each running step that it could
  // cancel, unless they're still needed.
  claim every stage, stream in @streams {
    every number: Number {
      if stream.has_stake(@needs.nodes[stage], number) { @suspects.watches(@needs, stage, number) }
    }
  }

  // Only needless steps are marked as canceled. A collection marks them, and the mark stays until
  // the step ends.
  claim every stage, stream in @streams {
    every step: Number {
      if stream.canceled.has(step) { @needs.is_needless(stage, step) }
    }
  }
  claim every pub method except [collect] {
    every stage: Size {
      every step: Number {
        @is_canceled(stage, step)
          == ((old self).is_canceled(stage, step) and @needs.nodes[stage].progress.is_running(step))
      }
    }
  }

  // A running step has all of its input that will ever exist.
  claim @needs.runs_only_with_input()

  // A stage never uses more places than its limit.
  claim every stage, stream in @streams {
    if stream.limit is some(limit) { stream.places(@needs.nodes[stage]) <= limit }
  }

  claim every method except [set_limit] {
    every stage, stream in old @streams {
      stage < @streams.size and @streams[stage].limit == stream.limit
    }
  }

  // A frame that some stage could ask for stays in memory, just as it was delivered.
  claim every pub method {
    @streams.size == (old @streams).size and every stage, stream in old @streams {
      every number: Number {
        if stream.frames.has(number) and (old @needs).is_needed(stage, number) {
          identical(@streams[stage].frames.get(number), stream.frames.get(number))
        }
      }
    }
  }
  claim every pub method except [deliver, collect] {
    every stage, stream in @streams { identical(stream.frames, (old @streams)[stage].frames) }
  }

  // No call changes a stage's id, its inputs, their patterns, its `work` or its name.
  claim every pub method { @needs.has_graph_of(old @needs) }
  claim every method {
    every stage, stream in old @streams { @streams.get(stage)?.name == stream.name }
  }

  // A frame that no stage could ask for stays that way.
  claim every pub method { @needs.needs_no_more_than(old @needs) }

  // No call takes back any stage's progress.
  claim every pub method {
    @needs.nodes.size == (old @needs).nodes.size and every stage, node in @needs.nodes {
      before = (old @needs).nodes[stage].progress
      node.progress.next >= before.next and node.progress.end <= before.end
    }
  }

spec fn Collector.progress(self, stage: StageId) -> Progress {
  require stage.index < @needs.nodes.size

  @needs.nodes[stage.index].progress
}

spec fn Collector.is_canceled(self, stage: Int, step: Number) -> Bool {
  0 <= stage < @streams.size and @streams[stage].canceled.has(step)
}

spec fn Collector.holds(self, stage: Int, number: Number) -> Bool {
  0 <= stage < @streams.size and @streams[stage].frames.has(number)
}

// Whether an id belongs to the graph. A call that claims this of its argument panics on any other.
internal spec fn Collector.has_stage(self, id: StageId) -> Bool { @needs.has_stage(id) }

internal spec fn Collector.is_needed(self, source: StageId, number: Number) -> Bool {
  @needs.is_needed(source.index, number)
}

internal spec fn Collector.holds_frame(self, stage: Int, number: Number, frame: T) -> Bool {
  0 <= stage < @streams.size and @streams[stage].holds_frame(number, frame)
}

pub fn Collector.new(graph: Graph) -> Collector<T> {
  // It begins with just the stages that were declared.
  claim result.needs.nodes.size == graph.stages.size
  claim every index, stage in graph.stages {
    result.needs.nodes[index].is_fresh(stage)
      and result.streams[index].name == stage.name
      and result.streams[index].limit == stage.limit
  }

  claim every id: StageId { result.has_stage(id) == graph.ids.has(id) }
  claim every stream in result.streams { stream.frames.is_empty() and stream.canceled.is_empty() }

  streams = graph.stages.map(stage => Stream<T>.new(stage.name, stage.limit))
  suspects = Suspects.new(graph.stages.size)
  Collector { needs: Needs.new(graph), streams, suspects, spans: [], held_bytes: 0 }
}

internal fn Collector.check_id(self, stage: StageId) {
  // A user's build needs the first claim for its guards, and can't work it out from the second.
  claim stage.index < @needs.nodes.size
  claim @has_stage(stage)

  if @needs.nodes.get(stage.index)?.id != stage { panic("that stage comes from another graph") }
}
