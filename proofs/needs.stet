// Why progress can only make fewer frames needed.
part of needs

// Whether every stage has only given steps up, finished them, or started ones that were wanted.
spec fn Needs.follows(self, before: Needs) -> Bool {
  @has_graph_of(before) and every stage, node in @nodes {
    node.progress.next >= before.nodes[stage].progress.next
      and node.progress.end <= before.nodes[stage].progress.end
      and every step in 0..endless {
        if node.progress.is_running(step) { before.is_live(stage, step) }
      }
  }
}

proof fn needs_shrink(before: Needs, after: Needs) {
  require after.follows(before)
  claim after.needs_no_more_than(before)

  prove every source: Size {
    every frame: Number {
      if after.is_needed(source, frame) { before.is_needed(source, frame) }
    }
  } by {
    was_needed(before, after, source, frame)
  }
}

proof fn was_needed(before: Needs, after: Needs, source: Size, frame: Number) {
  require after.follows(before), after.is_needed(source, frame)
  decreases after.nodes.size - source
  claim before.is_needed(source, frame)

  prove every reader in after.nodes[source].readers {
    every step in 0..endless {
      if after.is_live(reader.stage, step) { before.is_live(reader.stage, step) }
    }
  } by {
    if after.is_needed(reader.stage, step) { was_needed(before, after, reader.stage, step) }
  }
}
