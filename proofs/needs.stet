// Why progress can only make fewer frames needed.
part of needs

// Whether every stage has only given steps up, finished them, or started ones that were wanted.
spec fn Needs.follows(self, before: Needs) -> Bool {
  @has_graph_of(before) and every stage, node in @nodes {
    node.progress.next >= before.nodes[stage].progress.next
      and node.progress.end <= before.nodes[stage].progress.end
      and every step in 0..endless {
        if node.progress.is_running(step) { before.is_live(stage, step) }
      }
  }
}

proof fn needs_shrink(before: Needs, after: Needs) {
  require after.follows(before)
  claim after.needs_no_more_than(before)

  prove every source: Size {
    every frame: Number {
      if after.is_needed(source, frame) { before.is_needed(source, frame) }
    }
  } by {
    was_needed(before, after, source, frame)
  }
}

proof fn was_needed(before: Needs, after: Needs, source: Size, frame: Number) {
  require after.follows(before), after.is_needed(source, frame)
  decreases after.nodes.size - source
  claim before.is_needed(source, frame)

  prove every reader in after.nodes[source].readers {
    every step in 0..endless {
      if after.is_live(reader.stage, step) { before.is_live(reader.stage, step) }
    }
  } by {
    if after.is_needed(reader.stage, step) { was_needed(before, after, reader.stage, step) }
  }
}

// Whether steps have only started or finished, and none that was wanted has been given up.
pub spec fn Needs.gives_nothing_up(self, before: Needs) -> Bool {
  @follows(before) and every stage, node in @nodes {
    every step in 0..endless {
      if before.is_wanted(stage, step) { node.progress.is_open(step) }
    }
  }
}

// A step stays wanted until it starts, since the steps that want its frame can't start before it.
pub proof fn stays_live(before: Needs, after: Needs, stage: Size, step: Number) {
  require after.gives_nothing_up(before), before.runs_only_with_input()
  decreases before.nodes.size - stage
  claim if before.is_wanted(stage, step) { after.is_live(stage, step) }

  if before.is_wanted(stage, step) {
    prove every reader in before.nodes[stage].readers {
      every later in 0..endless {
        if before.is_live(reader.stage, later) and reader.pattern.covers(later, step) {
          after.is_live(reader.stage, later)
        }
      }
    } by {
      prove if reader.pattern.covers(later, step) {
        before.waits_for(reader.stage, later, stage, step)
      }

      stays_live(before, after, reader.stage, later)
    }
  }
}
