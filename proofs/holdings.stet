// Why a stage with no frames holds no bytes, and none holds more than there is in memory.
part of collector

proof fn bytes_take_frames<T: Owned>(collector: Collector<T>, count: Int, stage: Size) {
  decreases max(count, 0)
  claim collector.held_of(count, stage, :frames) > 0 or collector.held_of(count, stage, :bytes) == 0

  if 0 < count <= collector.streams.size { bytes_take_frames(collector, count - 1, stage) }
}

proof fn holds_at_most_all<T: Owned>(
  collector: Collector<T>,
  count: Int,
  stage: Size,
  measure: Measure,
) {
  require 0 <= count <= collector.streams.size, measure is not :frames
  decreases count
  claim collector.held_of(count, stage, measure)
    <= collector.streams[..count].sum(stream => stream.bytes())
  claim collector.held_of(count, stage, measure) <= collector.held_bytes

  if count > 0 { holds_at_most_all(collector, count - 1, stage, measure) }
}
