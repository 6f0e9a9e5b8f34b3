// Why one pass down the graph finds where each stage runs out.
part of collector

// Whether a stage's entry in `ends` is the one end that its readers go by, and comes just where the
// stage runs out or has no more frames.
spec fn is_exact(needs: Needs, ends: [Number?], first: Size, end: Number, stage: Size) -> Bool {
  require stage < ends.size, ends.size == needs.nodes.size

  progress = needs.nodes[stage].progress
  found = ends[stage] else return true
  readers_go_by(needs, first, end, stage, found)
    and (every stop: Number {
      stop == found or not readers_go_by(needs, first, end, stage, stop)
    })
    and every step in 0..max(progress.end, progress.after_started) {
      stage == first or (step >= found) == has_run_out(needs, first, end, stage, step)
    }
}

proof fn carries_exactly(needs: Needs, ends: [Number?], first: Size, end: Number, count: Size) {
  decreases count
  require ends.size == needs.nodes.size, count <= ends.size, first < ends.size, ends[first] == end
  require every stage in 0..ends.size { stage == first or is_carried(needs, ends, first, stage) }
  claim every stage in 0..count { is_exact(needs, ends, first, end, stage) }

  if count == 0 { return }
  last = count - 1
  carries_exactly(needs, ends, first, end, last)
  if end_reaches(needs, first, last) {
    prove every step in 0..endless {
      has_run_out(needs, first, end, last, step)
        == not any input in needs.nodes[last].inputs { lasts(input, ends, step) }
    }
  }
}
