// The frames that may have stopped being needed since the last collection. A collection looks at
// no others, so it doesn't slow down as frames pile up behind a stalled stage.
part proofs/suspects

import ./graph { Input }
import ./needs { Needs, Reader }
import ./pattern { Number, Span, endless, includes }

pub type Suspects { pub readonly spans: List<List<Span>>, queue: Heap<Size> }
  // `queue` has each stage whose list of spans isn't empty, once.
  claim is_heap(@queue.items(), is_downstream)
  claim every stage: Size {
    @queue.items().count_of(stage) == Int(stage < @spans.size and not @spans[stage].is_empty())
  }

  claim every method { @spans.size == old @spans.size }

pub spec fn Suspects.has(self, source: Int, frame: Int) -> Bool {
  0 <= source < @spans.size and includes(@spans[source], frame)
}

pub spec fn Suspects.has_all(self, other: Suspects) -> Bool {
  every source: Size {
    every frame: Number {
      if other.has(source, frame) { @has(source, frame) }
    }
  }
}

pub spec fn Suspects.has_none_from(self, stage: Int) -> Bool {
  every source, spans in @spans { source < stage or spans.is_empty() }
}

// Whether each frame that a step may ask for is a suspect, or is needed in any case.
pub spec fn Suspects.has_input(self, needs: Needs, stage: Size, step: Int) -> Bool {
  stage < needs.nodes.size
    and every input in needs.nodes[stage].inputs { @has_window(needs, input, step) }
}

spec fn Suspects.has_window(self, needs: Needs, input: Input, step: Int) -> Bool {
  every frame in 0..endless {
    if input.pattern.covers(step, frame) {
      @has(input.source.index, frame) or needs.is_needed(input.source.index, frame)
    }
  }
}

pub fn Suspects.new(stage_count: Size) -> Suspects {
  claim result.spans.size == stage_count and result.has_none_from(0)

  Suspects { spans: List.filled(stage_count, []), queue: Heap() }
}

// Adds some of the frames that `source` makes, whether or not it has made them yet.
pub fn Suspects.add(edit self, source: Size, frames: Span) {
  require source < @spans.size
  claim @has_all(old self)
  claim every frame in frames.start..frames.end { @has(source, frame) }
  claim every other, spans in @spans { other == source or spans == (old @spans)[other] }

  if frames.is_empty() { return }
  edit spans = @spans[source]
  if spans.is_empty() { @queue.push(source, is_downstream) }
  push_or_merge(edit spans, frames)
}

// Adds the input of some steps, any of which may have stopped being live. It searches for the
// stage's other live steps and leaves out what they cover, which saves the collection that work.
pub fn Suspects.add_input_by_search(edit self, needs: Needs, stage: Size, steps: Span) {
  require stage < needs.nodes.size, @spans.size == needs.nodes.size
  claim @has_all(old self)
  claim every step in steps.start..steps.end { @has_input(needs, stage, step) }
  claim if (old self).has_none_from(stage) { @has_none_from(stage) }

  if steps.is_empty() { return }
  for at, input in needs.nodes[stage].inputs {
    invariant every i in 0..at {
      every step in steps.start..steps.end {
        @has_window(needs, needs.nodes[stage].inputs[i], step)
      }
    }

    reader = Reader { stage, pattern: input.pattern }
    @add(input.source.index, needs.unshared_frames(reader, steps))
  }
}

// Adds all the input of some steps, including the frames that they share with other steps.
pub fn Suspects.add_input_without_search(edit self, needs: Needs, stage: Size, steps: Span) {
  require stage < needs.nodes.size, @spans.size == needs.nodes.size
  claim @has_all(old self)
  claim every step in steps.start..steps.end { @has_input(needs, stage, step) }

  if steps.is_empty() { return }
  for input in needs.nodes[stage].inputs { @add(input.source.index, input.pattern.windows(steps)) }
}

// Adds the input of the unstarted steps that would make these frames of an on-demand stage.
pub fn Suspects.pass_upstream(edit self, needs: Needs, stage: Size, spans: [Span]) {
  require stage < needs.nodes.size, @spans.size == needs.nodes.size
  spec progress = needs.nodes[stage].progress

  claim @has_all(old self)
  claim every step in progress.next..progress.end {
    if includes(spans, step) { @has_input(needs, stage, step) }
  }

  claim if (old self).has_none_from(stage) { @has_none_from(stage) }

  for span in spans {
    @add_input_by_search(needs, stage, needs.nodes[stage].progress.unstarted_in(span))
  }
}

// Returns the stage with suspects that's furthest downstream, and moves them to `spans`, in order
// and without overlaps. So a collection visits a stage once, after all of its readers.
pub fn Suspects.pop(edit self, edit spans: List<Span>) -> Size? {
  claim if result is some(stage) { stage < @spans.size }
  claim if result is some(stage) {
    not (old self).has_none_from(stage)
      and @has_none_from(stage)
      and (every source, left in @spans { source == stage or left == (old @spans)[source] })
      and every frame: Number { includes(spans, frame) == (old self).has(stage, frame) }
  } else {
    @has_none_from(0) and identical(self, old self)
  }

  stage = try @queue.pop(is_downstream)
  edit found = @spans[stage]
  if found.size > 1 { found.sort_by(span => span.start) }
  spans.clear()
  for at, span in found {
    invariant every frame: Number { includes(spans, frame) == includes(found[..at], frame) }

    push_or_merge(edit spans, span)
  }

  found.clear()
  stage
}

fn push_or_merge(edit spans: List<Span>, span: Span) {
  claim not spans.is_empty()
  claim every frame: Number {
    includes(spans, frame) == (includes(old spans, frame) or span.start <= frame < span.end)
  }

  if edit spans.last() is some(last) and span.start <= last.end and last.start <= span.end {
    last = Span { start: min(last.start, span.start), end: max(last.end, span.end) }
  } else {
    spans.push(span)
  }
}

fn is_downstream(a: Size, b: Size) -> Bool { a > b }
