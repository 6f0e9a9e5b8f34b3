// Frees the frames that no stage can ask for again, and cancels the steps that would make more.
part of collector

pub data Collection<T: Owned> {
  freed: List<Freed<T>>,

  // The running steps whose results nobody can ask for. Each is reported once, and keeps its input
  // until it's ended, since it may be reading that input now.
  canceled: List<FrameId>,
}

// Removes and returns every frame that no stage can ask for again, and reports the running steps
// that have become needless. It takes time for what has changed since the last collection, so it's
// cheap enough to call after every step.
pub fn Collector.collect(edit self) -> Collection<T> {
  claim identical(@needs, old @needs)

  // Just the unneeded frames are handed back, each once and as it was delivered, and all that stays
  // is needed.
  claim every each in result.freed { not @is_needed(each.stage, each.number) }
  claim every each in result.freed {
    (old self).holds_frame(each.stage.index, each.number, each.frame)
  }

  claim every stage: Size {
    every number: Number {
      was_held = (old self).holds(stage, number)
      is_needed = @needs.is_needed(stage, number)
      @holds(stage, number) == (was_held and is_needed)
        and times_freed(result.freed, stage, number) == Int(was_held and not is_needed)
    }
  }

  // Just the needless steps are reported, each once, apart from those that were reported before.
  claim every stage: Size {
    every step: Number {
      is_needless = @needs.is_needless(stage, step)
      is_new = is_needless and not (old self).is_canceled(stage, step)
      @is_canceled(stage, step) == is_needless
        and times_canceled(result.canceled, stage, step) == Int(is_new)
    }
  }

  claim @has_stages_of(result)
  claim spares_needed_streams(@needs, old @streams, @streams)

  var collection = Collection<T> { freed: [], canceled: [] }

  // Suspects only pass upstream, so no stage needs a second visit.
  for visits in 0..@streams.size {
    invariant @suspects.has_none_from(@streams.size - visits)
    invariant identical(@needs, old @needs)
    invariant hands_back(@needs, old @streams, @streams, collection.freed)
    invariant reports_each_mark(old @streams, @streams, collection.canceled)
    invariant @has_stages_of(collection)
    invariant spares_needed_streams(@needs, old @streams, @streams)

    if @collect_stage(edit collection, proof_only(old @streams)) is none { break }
  }

  proof watched_and_needed(@suspects, @needs)
  collection
}

// Deals with the suspects of the stage furthest downstream that has any, and returns that stage.
// `original` is the streams as the collection found them.
fn Collector.collect_stage(
  edit self,
  edit collection: Collection<T>,
  original: ProofOnly<List<Stream<T>>>,
) -> Size? {
  proved require hands_back(@needs, original, @streams, collection.freed)
  proved require reports_each_mark(original, @streams, collection.canceled)
  claim identical(@needs, old @needs)
  claim @suspects.has_none_from(result else 0)
  claim if result is some(stage) { not (old @suspects).has_none_from(stage) }
  claim hands_back(@needs, original, @streams, collection.freed)
  claim reports_each_mark(original, @streams, collection.canceled)
  claim if (old self).has_stages_of(old collection) { @has_stages_of(collection) }
  claim spares_needed_streams(@needs, old @streams, @streams)

  stage = try @suspects.pop(edit @spans)
  @streams[stage].free_unneeded(@needs, stage, @spans, edit collection.freed, edit @held_bytes)
  if @needs.nodes[stage].work is :on_demand {
    @streams[stage].cancel_unneeded(@needs, stage, @spans, edit collection.canceled)
    @suspects.pass_upstream(@needs, stage, @spans)
  }

  proof hands_back_more(
    @needs,
    original,
    old @streams,
    @streams,
    stage,
    @spans,
    old collection.freed,
    collection.freed,
  )
  proof watched_and_needed(@suspects, @needs)
  proof watch_is_kept(@suspects, @needs, old @suspects, old @needs)
  stage
}

// Whether `freed` lists each frame that has gone, once and as it was delivered, and none was
// needed.
spec fn hands_back<T: Owned>(
  needs: Needs,
  original: [Stream<T>],
  streams: [Stream<T>],
  freed: [Freed<T>],
) -> Bool {
  streams.size == original.size
    and (every each in freed {
      each.stage.index < original.size
        and original[each.stage.index].holds_frame(each.number, each.frame)
        and not needs.is_needed(each.stage.index, each.number)
    })
    and every stage, stream in streams {
      every number: Number {
        was = original[stage].frames
        if stream.frames.has(number) {
          identical(stream.frames.get(number), was.get(number))
            and times_freed(freed, stage, number) == 0
        } else {
          times_freed(freed, stage, number) == Int(was.has(number))
            and not (was.has(number) and needs.is_needed(stage, number))
        }
      }
    }
}

// Whether each stream that had nothing to free has its frames just as they were.
spec fn spares_needed_streams<T: Owned>(
  needs: Needs,
  original: [Stream<T>],
  streams: [Stream<T>],
) -> Bool {
  streams.size == original.size and every stage, stream in original {
    if stream.is_all_needed(needs, stage) { identical(streams[stage].frames, stream.frames) }
  }
}

// Whether `canceled` lists each step that has been marked as canceled, once, and no mark is lost.
spec fn reports_each_mark<T: Owned>(
  original: [Stream<T>],
  streams: [Stream<T>],
  canceled: [FrameId],
) -> Bool {
  streams.size == original.size and every stage: Size {
    every step: Number {
      times_canceled(canceled, stage, step)
        == if stage < streams.size {
          Int(streams[stage].canceled.has(step)) - Int(original[stage].canceled.has(step))
        } else {
          0
        }
    }
  }
}

spec fn Collector.has_stages_of(self, collection: Collection<T>) -> Bool {
  (every each in collection.freed { @has_stage(each.stage) })
    and every job in collection.canceled { @has_stage(job.stage) }
}
