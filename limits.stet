// Bounds the frames that each stage has in memory or is making.
part of collector

spec fn Collector.places(self, stage: Size) -> Int {
  require stage < @streams.size

  @streams[stage].places(@needs.nodes[stage])
}

// Returns how many places the stage may use, or none if it has no limit.
pub fn Collector.limit(self, stage: StageId) -> Limit? {
  claim @has_stage(stage) and result == @streams[stage.index].limit

  @check_id(stage)
  @streams[stage.index].limit
}

// Counts the stage's running steps, canceled or not, and its own frames in memory, needed or not.
pub fn Collector.places_used(self, stage: StageId) -> Size {
  claim @has_stage(stage) and result == @places(stage.index)

  @check_id(stage)
  @needs.nodes[stage.index].progress.running.size + @streams[stage.index].frames.size
}

// Changes the stage's limit in this collector alone, or removes it if given none.
pub fn Collector.set_limit(edit self, stage: StageId, limit: Limit?) fails Refusal {
  claim @has_stage(stage)
  claim if limit is some(most) and most < (old self).places(stage.index) {
    fails :below_places_used and identical(self, old self)
  } else {
    succeeds and @streams[stage.index].limit == limit
  }

  claim identical(@needs, old @needs)
  claim every other, stream in @streams {
    other == stage.index or identical(stream, (old @streams)[other])
  }

  @check_id(stage)
  if limit is some(most) and most < @places_used(stage) { fail :below_places_used }
  @streams[stage.index].set_limit(limit)
}
