// Bounds the frames that each stage has in memory or is making.
part of collector

spec fn Collector.places(self, stage: Size) -> Int {
  require stage < @streams.size

  @streams[stage].places(@needs.nodes[stage])
}

spec fn Collector.has_place(self, stage: Size) -> Bool {
  stage < @streams.size and not (@streams[stage].limit is some(limit) and @places(stage) >= limit)
}

// Returns how many places the stage may use, or none if it has no limit.
pub fn Collector.limit(self, stage: StageId) -> Limit? {
  claim @has_stage(stage) and result == @streams[stage.index].limit

  @check_id(stage)
  @streams[stage.index].limit
}

// Counts the stage's running steps, canceled or not, and its own frames in memory, needed or not.
pub fn Collector.places_used(self, stage: StageId) -> Size {
  claim @has_stage(stage) and result == @places(stage.index)

  @check_id(stage)
  @needs.nodes[stage.index].progress.running.size + @streams[stage.index].frames.size
}
