// What a collection has done so far as it goes from stage to stage, and lemmas about holdings.
part of collector

// Whether `freed` lists each frame that has gone, once and as it was delivered, and none was
// needed.
spec fn hands_back<T: Owned>(
  needs: Needs,
  first: [Stream<T>],
  streams: [Stream<T>],
  freed: [Freed<T>],
) -> Bool {
  streams.size == first.size
    and (every each in freed {
      each.stage.index < first.size
        and first[each.stage.index].holds_frame(each.number, each.frame)
        and not needs.is_needed(each.stage.index, each.number)
    })
    and every stage, stream in streams {
      every number: Number {
        was = first[stage].frames
        if stream.frames.has(number) {
          identical(stream.frames.get(number), was.get(number))
            and times_freed(freed, stage, number) == 0
        } else {
          times_freed(freed, stage, number) == Int(was.has(number))
            and not (was.has(number) and needs.is_needed(stage, number))
        }
      }
    }
}

proof fn hands_back_more<T: Owned>(
  needs: Needs,
  first: [Stream<T>],
  before: [Stream<T>],
  after: [Stream<T>],
  stage: Size,
  spans: [Span],
  listed: [Freed<T>],
  freed: [Freed<T>],
) {
  require hands_back(needs, first, before, listed), stage < before.size, after.size == before.size
  require every other, stream in after { other == stage or identical(stream, before[other]) }
  require after[stage].has_freed(before[stage], needs, stage, spans)
  require after[stage].accounts_for_freed(before[stage], stage, listed, freed)
  claim hands_back(needs, first, after, freed)
}

// Whether each stream that had nothing to free has its frames just as they were.
spec fn spares_needed_streams<T: Owned>(
  needs: Needs,
  first: [Stream<T>],
  streams: [Stream<T>],
) -> Bool {
  streams.size == first.size and every stage, stream in first {
    if stream.is_all_needed(needs, stage) { identical(streams[stage].frames, stream.frames) }
  }
}

// Whether `canceled` lists each step that has been marked as canceled, once, and no mark is lost.
spec fn reports_each_mark<T: Owned>(
  first: [Stream<T>],
  streams: [Stream<T>],
  canceled: [FrameId],
) -> Bool {
  streams.size == first.size and every stage: Size {
    every step: Number {
      times_canceled(canceled, stage, step)
        == if stage < streams.size {
          Int(streams[stage].canceled.has(step)) - Int(first[stage].canceled.has(step))
        } else {
          0
        }
    }
  }
}

proof fn bytes_take_frames<T: Owned>(collector: Collector<T>, count: Int, stage: Size) {
  decreases max(count, 0)
  claim collector.held_of(count, stage, :frames) > 0 or collector.held_of(count, stage, :bytes) == 0

  if 0 < count <= collector.streams.size { bytes_take_frames(collector, count - 1, stage) }
}

proof fn holds_at_most_all<T: Owned>(
  collector: Collector<T>,
  count: Int,
  stage: Size,
  measure: Measure,
) {
  require 0 <= count <= collector.streams.size, measure is not :frames
  decreases count
  claim collector.held_of(count, stage, measure)
    <= collector.streams[..count].sum(stream => stream.bytes())
  claim collector.held_of(count, stage, measure) <= collector.held_bytes

  if count > 0 { holds_at_most_all(collector, count - 1, stage, measure) }
}
