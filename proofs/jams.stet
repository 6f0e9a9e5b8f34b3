// Why a jam lasts, and always has a full stage.
//
// The stages that are involved in a jam depend only on each other, and none can start or end a
// step. Whatever the other stages start or end, those still want the same steps. So they wait for
// the same sources and need the same frames, and no place is released.
part of collector

spec fn Collector.is_stuck(self, group: [Bool]) -> Bool {
  @is_closed(group) and every stage, is_member in group {
    if is_member { @is_idle(stage) }
  }
}

// Whether a stage has no work, and wouldn't after a collection.
spec fn Collector.is_idle(self, stage: Size) -> Bool {
  not @has_work(stage) and not (@is_full(stage) and @has_unneeded(stage))
}

internal spec fn Collector.is_jammed(self, stage: Size) -> Bool {
  stage < @streams.size and any group: List<Bool> { @is_stuck(group) and group[stage] }
}

// Whether all that has happened is that a step has started or ended, or frames have been collected.
internal spec fn Collector.has_only_worked(self, before: Collector<T>) -> Bool {
  @needs.gives_nothing_up(before.needs)
    and @needs.needs_no_more_than(before.needs)
    and every stage, stream in @streams {
      if not before.has_work(stage) {
        identical(@needs.nodes[stage], before.needs.nodes[stage])
          and stream.limit == before.streams[stage].limit
          and (before.has_unneeded(stage) or identical(stream.frames, before.streams[stage].frames))
      }
    }
}

internal proof fn stays_jammed<T: Owned>(before: Collector<T>, after: Collector<T>, asked: Size) {
  require before.is_jammed(asked), after.has_only_worked(before)
  claim after.is_jammed(asked)

  prove every group: List<Bool> {
    if before.is_stuck(group) { after.is_stuck(group) }
  } by {
    if before.is_stuck(group) { stays_stuck(before, after, group) }
  }
}

proof fn stays_stuck<T: Owned>(before: Collector<T>, after: Collector<T>, group: [Bool]) {
  require before.is_stuck(group), after.has_only_worked(before)
  claim after.is_stuck(group)

  prove every stage in 0..group.size {
    every step in 0..endless {
      if group[stage] {
        after.needs.is_wanted(stage, step) == before.needs.is_wanted(stage, step)
      }
    }
  } by {
    stays_live(before.needs, after.needs, stage, step)
  }

  prove every stage in 0..group.size {
    if group[stage] {
      after.is_idle(stage) and after.depends_on_no_more(before, stage)
    }
  } by {
    if group[stage] { stays_idle(before, after, group, stage) }
  }
}

spec fn Collector.depends_on_no_more(self, before: Collector<T>, stage: Size) -> Bool {
  every other: Size {
    if @depends_on(stage, other) { before.depends_on(stage, other) }
  }
}

proof fn stays_idle<T: Owned>(
  before: Collector<T>,
  after: Collector<T>,
  group: [Bool],
  stage: Size,
) {
  require before.is_stuck(group), after.has_only_worked(before), stage < group.size, group[stage]
  require every member in 0..group.size {
    every step in 0..endless {
      if group[member] {
        after.needs.is_wanted(member, step) == before.needs.is_wanted(member, step)
      }
    }
  }

  claim after.is_idle(stage) and after.depends_on_no_more(before, stage)

  prove every step in 0..endless {
    after.needs.wants_first(stage, step) == before.needs.wants_first(stage, step)
  }

  prove every step in 0..endless {
    every source: Size {
      every frame in 0..endless {
        if before.needs.wants_first(stage, step) {
          after.needs.waits_for(stage, step, source, frame)
            == before.needs.waits_for(stage, step, source, frame)
        }
      }
    }
  } by {
    if before.needs.wants_first(stage, step)
        and before.needs.waits_for(stage, step, source, frame) {
      prove before.depends_on(stage, source)
    }
  }

  prove after.needs.is_ready(stage) == before.needs.is_ready(stage)

  if before.is_full(stage) {
    prove every number in 0..endless {
      every holder: Size {
        if before.holds(stage, number) {
          after.needs.may_ask(holder, stage, number) == before.needs.may_ask(holder, stage, number)
        }
      }
    } by {
      if before.holds(stage, number) and before.needs.may_ask(holder, stage, number) {
        // Whoever holds a full member's frame is a member too, so it can't let go.
        prove before.depends_on(stage, holder)
        prove group[holder] and not before.has_work(holder)
      }
    }

    prove every number in 0..endless {
      if before.holds(stage, number) { after.needs.is_needed(stage, number) }
    } by {
      needs.needed_is_as_declared(before.needs, stage, number)
    }
  }
}

// A waiting stage waits for an earlier one that isn't done, and the earliest has to be full.
proof fn has_full_member<T: Owned>(collector: Collector<T>, group: [Bool], stage: Size) {
  require collector.is_stuck(group),
    stage < group.size,
    group[stage],
    not collector.needs.is_done(stage)
  decreases stage
  claim any member in 0..group.size { group[member] and collector.is_full(member) }

  has_first_wanted(collector.needs, stage, endless)
  prove every step in 0..endless {
    every source: Size {
      every frame in 0..endless {
        if collector.needs.wants_first(stage, step)
            and collector.needs.waits_for(stage, step, source, frame) {
          any member in 0..group.size { group[member] and collector.is_full(member) }
        }
      }
    }
  } by {
    if collector.needs.wants_first(stage, step)
        and collector.needs.waits_for(stage, step, source, frame) {
      prove collector.depends_on(stage, source)
      prove collector.needs.may_ask(stage, source, frame)
      prove collector.needs.is_wanted(source, frame)
      has_full_member(collector, group, source)
    }
  }
}

proof fn has_first_wanted(needs: Needs, stage: Size, end: Number) {
  decreases end
  claim if any step in 0..end { needs.is_wanted(stage, step) } {
    any step in 0..end { needs.wants_first(stage, step) }
  }

  if end > 0 { has_first_wanted(needs, stage, end - 1) }
}
