// The frames that may have stopped being needed since the last collection. A collection looks at
// no others, so it doesn't slow down as frames pile up behind a stalled stage.
import ./needs { Needs }
import ./pattern { Span, endless }

// `queue` has each stage whose list of spans isn't empty, once.
pub type Suspects { spans: List<List<Span>>, queue: Heap<Size> }

pub fn Suspects.new(stage_count: Size) -> Suspects {
  Suspects { spans: List.filled(stage_count, []), queue: Heap() }
}

// Adds some of the frames that `source` makes, whether or not it has made them yet.
pub fn Suspects.add(edit self, source: Size, frames: Span) {
  if frames.is_empty() { return }
  edit spans = @spans[source]
  if spans.is_empty() { @queue.push(source, is_downstream) }
  push_or_merge(edit spans, frames)
}

// Adds the input of some steps, any of which may have stopped being live.
pub fn Suspects.add_input(edit self, needs: Needs, stage: Size, steps: Span) {
  if steps.is_empty() { return }
  for input in needs.nodes[stage].inputs {
    pattern = input.pattern
    var end = pattern.window(steps.end - 1).end

    // What the next live step shares with these is left until that step ends. So moving a wide
    // window along by one adds just one frame.
    if pattern.overlaps() {
      next = needs.next_live_step(stage, steps.end)
      if next < endless { end = min(end, pattern.window(next).start) }
    }

    @add(input.source.index, Span { start: pattern.window(steps.start).start, end })
  }
}

// Returns the stage with suspects that's furthest downstream, and moves them to `spans`, in order
// and without overlaps. So a collection visits a stage once, after all of its readers.
pub fn Suspects.pop(edit self, edit spans: List<Span>) -> Size? {
  stage = try @queue.pop(is_downstream)
  edit found = @spans[stage]
  if found.size > 1 { found.sort_by(span => span.start) }
  spans.clear()
  for span in found { push_or_merge(edit spans, span) }
  found.clear()
  stage
}

fn push_or_merge(edit spans: List<Span>, span: Span) {
  if edit spans.last() is some(last) and span.start <= last.end and last.start <= span.end {
    last = Span { start: min(last.start, span.start), end: max(last.end, span.end) }
  } else {
    spans.push(span)
  }
}

fn is_downstream(a: Size, b: Size) -> Bool { a > b }
