// What the collector keeps for one stage's output.
import sorted { SortedMap }

import ./graph { Limit, StageId }
import ./needs { Needs, Node }
import ./pattern { Number, Span, endless, includes }

// Names a frame by the stage that makes it, and so also names the step that makes it.
pub data FrameId { stage: StageId, number: Number }

// A frame that no stage can ask for again. Drop it, or use its memory for another.
pub data Freed<T: Owned> { stage: StageId, number: Number, frame: T }

// A SortedMap moves its other entries as one comes or goes, so a frame stays behind a pointer.
pub data Held<T: Owned> { frame: Box<T>, bytes: Size }

pub type Stream<T: Owned> {
  pub readonly name: Text,
  pub readonly frames: SortedMap<Number, Held<T>>,
  pub readonly canceled: Set<Number>,  // The running steps that have been reported as canceled.
  pub readonly limit: Limit?,
}
  claim @frames.is_valid()
  claim not @frames.has(endless)

pub spec fn Stream.bytes(self) -> Int {
  claim result >= 0

  @frames.entries().sum(entry => entry.value.bytes)
}

pub spec fn Stream.places(self, node: Node) -> Int { node.progress.running.size + @frames.size }

pub spec fn Stream.is_all_needed(self, needs: Needs, stage: Int) -> Bool {
  every number in 0..endless {
    if @frames.has(number) { needs.is_needed(stage, number) }
  }
}

pub spec fn Stream.holds_frame(self, number: Number, frame: T) -> Bool {
  @frames.get(number) is some(held) and identical(held.frame.value, frame)
}

// Whether a collection would have to free a frame or cancel its step, if it weren't needed.
pub spec fn Stream.has_stake(self, node: Node, number: Number) -> Bool {
  @frames.has(number)
    or (node.work is :on_demand and node.progress.is_running(number) and not @canceled.has(number))
}

pub spec fn times_freed<T: Owned>(freed: [Freed<T>], stage: Int, number: Int) -> Int {
  freed.count(each => each.stage.index == stage and each.number == number)
}

pub spec fn times_canceled(canceled: [FrameId], stage: Int, step: Int) -> Int {
  canceled.count(job => job.stage.index == stage and job.number == step)
}

pub fn Stream.new(take name: Text, limit: Limit?) -> Stream<T> {
  Stream { name, frames: SortedMap.new(), canceled: Set(), limit }
}

internal fn Stream.store(edit self, number: Number, take held: Held<T>) {
  proved require number < endless and not @frames.has(number)
  claim @bytes() == (old self).bytes() + old held.bytes
  claim every other: Number {
    identical(@frames.get(other), if other == number { old held } else { (old @frames).get(other) })
  }

  claim identical(@canceled, old @canceled)

  _ = @frames.put(number, held)
}

pub fn Stream.set_limit(edit self, limit: Limit?) { @limit = limit }

// Forgets that a step was reported as canceled, once the step has ended.
pub fn Stream.clear_canceled_mark(edit self, step: Number) { @canceled.swap_remove(step) }

// Whether the next collection would free any of the frames.
pub fn Stream.has_unneeded(self, needs: Needs, stage: Size) -> Bool {
  require stage < needs.nodes.size
  claim result == not @is_all_needed(needs, stage)

  for entry in @frames.iter() {
    if needs.next_needed_frame(stage, entry.key) != entry.key { return true }
  }

  false
}

// Returns the stages that could ask for any of the frames.
pub fn Stream.holders(self, needs: Needs, stage: Size) -> List<Size> {
  require stage < needs.nodes.size
  claim every holder in result { holder < needs.nodes.size }
  claim every holder: Size { result.has(holder) == @is_held_by(needs, stage, holder) }

  var holders = Set<Size>(), found = List<Size>()
  for entry in @frames.iter() {
    invariant every left in _rest.entries() { left.key < endless and @frames.has(left.key) }
    invariant every holder: Size {
      if holders.has(holder) { @is_held_by(needs, stage, holder) }
    }

    invariant every holder: Size {
      if @is_held_by(needs, stage, holder) and not holders.has(holder) {
        any left in _rest.entries() { needs.may_ask(holder, stage, left.key) }
      }
    }

    needs.find_holders(stage, entry.key, edit found)
    holders.extend(found)
  }

  prove every holder: Size { holders.has(holder) == @is_held_by(needs, stage, holder) }
  holders.keys()
}

pub spec fn Stream.is_held_by(self, needs: Needs, stage: Int, holder: Size) -> Bool {
  any number in 0..endless { @frames.has(number) and needs.may_ask(holder, stage, number) }
}

// Moves the frames in `spans` that nobody could ask for to `freed`, and takes their sizes off
// `held_bytes`.
internal fn Stream.free_unneeded(
  edit self,
  needs: Needs,
  stage: Size,
  spans: [Span],
  edit freed: List<Freed<T>>,
  edit held_bytes: Int,
) {
  spec before = old self

  require stage < needs.nodes.size
  proved require held_bytes >= @bytes()
  claim never panics except ["deep recursion"]
  claim @has_freed(before, needs, stage, spans)
  claim @accounts_for_freed(before, stage, old freed, freed)
  claim held_bytes - @bytes() == old held_bytes - before.bytes()
  claim identical(@canceled, before.canceled)
  claim every each in freed[old freed.size..] { needs.has_stage(each.stage) }
  claim if before.is_all_needed(needs, stage) { identical(@frames, before.frames) }

  for at, span in spans {
    invariant @has_freed(before, needs, stage, spans[..at])
    invariant @accounts_for_freed(before, stage, old freed, freed)
    invariant held_bytes - @bytes() == old held_bytes - before.bytes()

    spec earlier = self
    var from = span.start
    while from < span.end and @next_held(from) is some(number) and number < span.end {
      decreases span.end - from
      invariant span.start <= from and (from == span.start or from <= span.end)
      invariant @has_freed(earlier, needs, stage, [Span { start: span.start, end: from }])
      invariant @accounts_for_freed(before, stage, old freed, freed)
      invariant held_bytes - @bytes() == old held_bytes - before.bytes()

      from = number + 1
      if needs.next_needed_frame(stage, number) == number { continue }
      Held { frame, bytes } = @frames.remove(number) else panic("the frame was just found")
      held_bytes = held_bytes.checked_sub(bytes) else panic("the total includes this frame")

      // This is built on the heap, since the stack may have no room for another 4K frame.
      boxed = Box.of(Freed<T> { stage: needs.nodes[stage].id, number, frame: take frame.value })
      freed.push(take boxed.value)
    }
  }
}

// Whether just the unneeded frames in `spans` have gone.
pub spec fn Stream.has_freed(
  self,
  before: Stream<T>,
  needs: Needs,
  stage: Int,
  spans: [Span],
) -> Bool {
  every number: Number {
    if includes(spans, number) and not needs.is_needed(stage, number) {
      not @frames.has(number)
    } else {
      identical(@frames.get(number), before.frames.get(number))
    }
  }
}

// Whether the list has gained each frame that has gone, once, and nothing else.
pub spec fn Stream.accounts_for_freed(
  self,
  before: Stream<T>,
  stage: Int,
  listed: [Freed<T>],
  freed: [Freed<T>],
) -> Bool {
  listed.size <= freed.size
    and (every i in 0..listed.size { identical(freed[i], listed[i]) })
    and (every i in listed.size..freed.size {
      freed[i].stage.index == stage
        and before.holds_frame(freed[i].number, freed[i].frame)
        and not @frames.has(freed[i].number)
    })
    and every source: Size {
      every number: Number {
        has_gone = source == stage and before.frames.has(number) and not @frames.has(number)
        times_freed(freed, source, number) == times_freed(listed, source, number) + Int(has_gone)
      }
    }
}

// Adds the running steps in `spans` whose frames nobody could ask for to `canceled`, unless they
// were reported before.
internal fn Stream.cancel_unneeded(
  edit self,
  needs: Needs,
  stage: Size,
  spans: [Span],
  edit canceled: List<FrameId>,
) {
  spec before = old self

  require stage < needs.nodes.size
  proved require needs.nodes[stage].work is :on_demand
  claim @has_canceled(before, needs, stage, spans)
  claim @accounts_for_canceled(before, stage, old canceled, canceled)
  claim identical(@frames, before.frames)
  claim if every job in old canceled { needs.has_stage(job.stage) } {
    every job in canceled { needs.has_stage(job.stage) }
  }

  progress = needs.nodes[stage].progress
  for at, span in spans {
    invariant @has_canceled(before, needs, stage, spans[..at])
    invariant @accounts_for_canceled(before, stage, old canceled, canceled)

    spec earlier = self
    var step = progress.next_running(span.start)
    while step < span.end {
      decreases endless - step
      invariant span.start <= step and (step == endless or progress.is_running(step))
      invariant @has_canceled(earlier, needs, stage, [
        Span { start: span.start, end: min(step, span.end) },
      ])
      invariant @accounts_for_canceled(before, stage, old canceled, canceled)

      if needs.next_needed_frame(stage, step) != step and @canceled.add(step) {
        canceled.push(FrameId { stage: needs.nodes[stage].id, number: step })
      }

      step = progress.next_running(step + 1)
    }
  }
}

// Whether just the needless steps in `spans` have been marked.
spec fn Stream.has_canceled(
  self,
  before: Stream<T>,
  needs: Needs,
  stage: Int,
  spans: [Span],
) -> Bool {
  every step: Number {
    @canceled.has(step)
      == (before.canceled.has(step) or (includes(spans, step) and needs.is_needless(stage, step)))
  }
}

// Whether the list has gained each step that has been marked, once, and nothing else.
spec fn Stream.accounts_for_canceled(
  self,
  before: Stream<T>,
  stage: Int,
  listed: [FrameId],
  canceled: [FrameId],
) -> Bool {
  every source: Size {
    every step: Number {
      is_new = source == stage and @canceled.has(step) and not before.canceled.has(step)
      times_canceled(canceled, source, step) == times_canceled(listed, source, step) + Int(is_new)
    }
  }
}

fn Stream.next_held(self, from: Number) -> Number? {
  claim if result is some(found) { found >= from }
  claim if result is some(found) { @frames.has(found) }
  claim every number: Number {
    if number >= from and @frames.has(number) { result is some(found) and found <= number }
  }

  @frames.iter().at_least(from).next()?.key
}
