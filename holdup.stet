// Says what holds a stage up.
part of collector

pub data NamedStage { stage: StageId, name: Text }

// The stages *involved* are the one that was asked about, those that it depends on, those that they
// depend on, and so on. The answer is the first case that applies, and a list is in the order that
// the stages were added.
pub type Holdup =
  | finished                  // The stage is done, and has no running step.
  | collect                   // A collection would free a frame of a full stage that's involved.
  | busy(List<NamedStage>)    // These are involved, and have a running step or could start one.
  | jammed(List<NamedStage>)  // These are involved and full. Raise a limit, or give up some steps.

spec fn Collector.depends_on(self, stage: Size, other: Size) -> Bool {
  if @is_full(stage) {
    @streams[stage].is_held_by(@needs, stage, other)
  } else {
    any step in 0..endless {
      @needs.wants_first(stage, step) and @needs.awaits(stage, step, other)
    }
  }
}

// Whether no stage in a group depends on one outside it. A group has a flag for each stage.
spec fn Collector.is_closed(self, group: [Bool]) -> Bool {
  group.size == @streams.size and every stage in 0..group.size {
    every other in 0..group.size {
      if group[stage] and @depends_on(stage, other) { group[other] }
    }
  }
}

// Whether a stage is in the smallest closed group that has `asked`.
spec fn Collector.involves(self, asked: Size, stage: Size) -> Bool {
  asked < @streams.size and stage < @streams.size and every group: List<Bool> {
    if @is_closed(group) and group[asked] { group[stage] }
  }
}

spec fn Collector.has_unneeded(self, stage: Size) -> Bool {
  stage < @streams.size and not @streams[stage].is_all_needed(@needs, stage)
}

// Whether nothing anywhere can start, end or be freed.
internal spec fn Collector.is_at_standstill(self) -> Bool {
  every stage in 0..@streams.size { not @has_work(stage) and not @has_unneeded(stage) }
}

spec fn lists(stages: [NamedStage], stage: Int) -> Bool {
  any each in stages { each.stage.index == stage }
}

// Whether a list has the graph's own ids and names, in order and with no repeats.
spec fn Collector.is_as_declared(self, stages: [NamedStage]) -> Bool {
  (every each in stages {
    @has_stage(each.stage) and each.name == @streams[each.stage.index].name
  })
    and every j in 0..stages.size {
      every i in 0..j { stages[i].stage.index < stages[j].stage.index }
    }
}

// Says what holds a stage up. It takes time for each frame of the full stages that are involved.
pub fn Collector.holdup(self, stage: StageId) -> Holdup {
  spec asked = stage.index
  spec is_finished = @needs.is_done(asked) and not @has_running(asked)
  spec should_collect = any other: Size {
    @involves(asked, other) and @is_full(other) and @has_unneeded(other)
  }

  spec is_moving = any other: Size { @involves(asked, other) and @has_work(other) }

  claim @has_stage(stage)
  claim match result {
    :finished => is_finished
    :collect => not is_finished and should_collect
    :busy(_) => not is_finished and not should_collect and is_moving
    :jammed(_) => not is_finished and not should_collect and not is_moving
  }

  claim if result is :jammed(stages) { @is_jammed(asked) and not stages.is_empty() }
  claim if result is :busy(stages) {
    @is_as_declared(stages) and every other: Size {
      lists(stages, other) == (@involves(asked, other) and @has_work(other))
    }
  }

  claim if result is :jammed(stages) {
    @is_as_declared(stages) and every other: Size {
      lists(stages, other) == (@involves(asked, other) and @is_full(other))
    }
  }

  @check_id(stage)
  if @next_step(stage) is none and not @is_busy(stage.index) { return :finished }

  is_involved = @find_involved(stage.index)
  var busy = List<NamedStage>(), full = List<NamedStage>()
  for index, node in @needs.nodes {
    invariant @is_as_declared(busy) and @is_as_declared(full)
    invariant every other: Size {
      lists(busy, other) == (other < index and is_involved[other] and @has_work(other))
    }

    invariant every other: Size {
      lists(full, other) == (other < index and is_involved[other] and @is_full(other))
    }

    invariant every other in 0..index {
      not (is_involved[other] and @is_full(other) and @has_unneeded(other))
    }

    if not is_involved[index] { continue }
    named = NamedStage { stage: node.id, name: @streams[index].name }
    if @is_busy(index) { busy.push(named) }
    if @would_start(node.id) is :full {
      if @streams[index].has_unneeded(@needs, index) { return :collect }
      full.push(named)
    }
  }

  prove if busy.is_empty() { @is_stuck(is_involved) and is_involved[asked] }
  prove if busy.is_empty() { not full.is_empty() } by { has_full_member(self, is_involved, asked) }
  if busy.is_empty() { :jammed(full) } else { :busy(busy) }
}

// Says for each stage whether it's involved in holding `asked` up. Dependencies run both upstream
// and downstream, so they have loops though the graph has none. Each stage is visited once.
fn Collector.find_involved(self, asked: Size) -> List<Bool> {
  require asked < @needs.nodes.size
  claim result.size == @needs.nodes.size
  claim @is_closed(result) and result[asked]
  claim every stage, is_found in result { is_found == @involves(asked, stage) }

  var is_involved = List.filled(@needs.nodes.size, false)
  var unvisited: List<Size> = [asked]
  while unvisited.pop() is some(stage) {
    decreases (is_involved.count(is_found => not is_found), unvisited.size)
    invariant is_involved.size == @needs.nodes.size
    invariant every each in unvisited { each < @needs.nodes.size }
    invariant is_involved[asked] or unvisited.has(asked)
    invariant every each in unvisited { @involves(asked, each) }
    invariant every each, is_found in is_involved {
      if is_found { @involves(asked, each) }
    }

    invariant every each, is_found in is_involved {
      every other in 0..is_involved.size {
        if is_found and @depends_on(each, other) { is_involved[other] or unvisited.has(other) }
      }
    }

    // A user's build can't rely on the invariants, so it needs this test.
    if stage >= is_involved.size { panic("a stage depends only on its own graph's stages") }
    if is_involved[stage] { continue }
    is_involved[stage] = true
    unvisited += @dependencies(stage)
  }

  is_involved
}

// Returns the stages that one depends on directly.
fn Collector.dependencies(self, stage: Size) -> List<Size> {
  require stage < @needs.nodes.size
  claim every other in result { other < @needs.nodes.size }
  claim every other: Size { result.has(other) == @depends_on(stage, other) }

  match @would_start(@needs.nodes[stage].id) {
    :waiting(_) => @needs.awaited_sources(stage, @needs.next_wanted_step(stage, 0))
    :full => @streams[stage].holders(@needs, stage)
    :started(_) | :done => []
  }
}
