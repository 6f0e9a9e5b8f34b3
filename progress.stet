// How far one stage has got. Its fields can be changed only here, and only in one direction.
import sorted { SortedMap }

import ./pattern { Number, Span, endless }

// A stage starts its steps in order, and may finish them in any order.
pub type Progress {
  pub readonly next: Number,  // The steps before this have been started or given up.
  pub readonly end: Number,  // The steps from this one on have been given up.
  pub readonly after_started: Number,  // The step after the last one started, or else 0.
  pub readonly running: SortedMap<Number, ()>,  // Unlike a SortedSet, this has claims.
}
  claim @running.is_valid()
  claim @after_started <= @next
  claim every step: Number {
    if @running.has(step) { step < @after_started }
  }

  // A stage can't take back its progress, or return to a step that it finished or gave up.
  claim every method { @next >= old @next and @end <= old @end }
  claim every method {
    every step: Int {
      if @is_open(step) { (old self).is_open(step) }
    }
  }

// Whether a step is running or may yet start, if it's wanted.
pub spec fn Progress.is_open(self, step: Int) -> Bool { @next <= step < @end or @is_running(step) }

pub spec fn Progress.is_running(self, step: Int) -> Bool {
  0 <= step <= endless and @running.has(step)
}

pub spec fn Progress.has_started(self, before: Progress, step: Int) -> Bool {
  @next == step + 1 and @end == before.end and @after_started == step + 1 and every other: Int {
    @is_running(other) == (other == step or before.is_running(other))
  }
}

pub spec fn Progress.has_finished(self, before: Progress, step: Int) -> Bool {
  @next == before.next
    and @end == before.end
    and @after_started == before.after_started
    and every other: Int {
      @is_running(other) == (other != step and before.is_running(other))
    }
}

// Whether the unstarted steps are now these, and the started ones are as they were.
pub spec fn Progress.changes_only_range(self, before: Progress, next: Int, end: Int) -> Bool {
  @next == next
    and @end == end
    and @after_started == before.after_started
    and identical(@running, before.running)
}

pub fn Progress.new(first: Number, end: Number) -> Progress {
  Progress { next: first, end, after_started: 0, running: SortedMap.new() }
}

// Gives up the unstarted steps before `step` and returns them, or returns none if that's a step
// back.
pub fn Progress.advance(edit self, step: Number) -> Span? {
  claim (result is none) == (step < old @next)
  claim identical(self, Progress { ..old self, next: max(step, old @next) })

  if step < @next { return none }
  Span { start: replace(edit @next, step), end: min(step, @end) }
}

// Gives up the unstarted steps from `end` on and returns them, or returns none if that adds steps.
pub fn Progress.end_at(edit self, end: Number) -> Span? {
  claim (result is none) == (end > old @end)
  claim identical(self, Progress { ..old self, end: min(end, old @end) })

  if end > @end { return none }
  Span { start: max(end, @next), end: replace(edit @end, end) }
}

// Starts a step, and returns the steps that were passed over to reach it.
pub fn Progress.start(edit self, step: Number) -> Span {
  require @next <= step < @end
  claim @has_started(old self, step)

  _ = @running.put(step, ())
  @after_started = step + 1
  Span { start: replace(edit @next, step + 1), end: step }
}

// Returns false if the step wasn't running.
pub fn Progress.finish(edit self, step: Number) -> Bool {
  claim result == (old self).is_running(step)
  claim result or identical(self, old self)
  claim @has_finished(old self, step)

  if not @running.has(step) { return false }
  _ = @running.remove(step)
  true
}

// Returns the first running step at or after `from`, or `endless` if there's none.
pub fn Progress.next_running(self, from: Number) -> Number {
  claim result >= from
  claim result == endless or @is_running(result)
  claim every step in from..result { not @is_running(step) }

  // Most calls find none running, and this saves them making an iterator.
  if @running.is_empty() { return endless }
  @running.iter().at_least(from).next()?.key else endless
}

// Returns the first step at or after `from` that's running or may yet start, or else `endless`.
pub fn Progress.next_open(self, from: Number) -> Number {
  claim result >= from and (result == endless or @is_open(result))
  claim every step in from..result { not @is_open(step) }

  unstarted = max(from, @next)
  min(@next_running(from), if unstarted < @end { unstarted } else { endless })
}

// Returns those of `steps` that may yet start.
pub fn Progress.unstarted_in(self, steps: Span) -> Span {
  Span { start: max(steps.start, @next), end: min(steps.end, @end) }
}
