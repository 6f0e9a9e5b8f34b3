// Why a collection hands back the right frames as it goes from stage to stage.
part of collector

proof fn hands_back_more<T: Owned>(
  needs: Needs,
  original: [Stream<T>],
  before: [Stream<T>],
  after: [Stream<T>],
  stage: Size,
  spans: [Span],
  listed: [Freed<T>],
  freed: [Freed<T>],
) {
  require hands_back(needs, original, before, listed),
    stage < before.size,
    after.size == before.size
  require every other, stream in after { other == stage or identical(stream, before[other]) }
  require after[stage].has_freed(before[stage], needs, stage, spans)
  require after[stage].accounts_for_freed(before[stage], stage, listed, freed)
  claim hands_back(needs, original, after, freed)
}
