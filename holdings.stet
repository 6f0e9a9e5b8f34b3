// Says which stages are keeping frames in memory.
part of collector

// The frames in memory that one stage could still ask for.
pub data Holding {
  stage: StageId,
  name: Text,
  frames: Int = 0,
  bytes: Int = 0,
  sole_bytes: Int = 0,  // The part of `bytes` that no other stage could ask for.
}

type Measure = frames | bytes | sole_bytes

spec fn Holding.amount(self, measure: Measure) -> Int {
  match measure {
    :frames => @frames
    :bytes => @bytes
    :sole_bytes => @sole_bytes
  }
}

// What one frame in memory adds to a stage's holding.
spec fn share(
  needs: Needs,
  stage: Size,
  source: Int,
  number: Number,
  bytes: Size,
  measure: Measure,
) -> Int {
  if not needs.may_ask(stage, source, number) { return 0 }
  is_shared = any other in 0..needs.nodes.size {
    other != stage and needs.may_ask(other, source, number)
  }

  match measure {
    :frames => 1
    :bytes => bytes
    :sole_bytes => if is_shared { 0 } else { bytes }
  }
}

spec fn shares<T: Owned>(
  needs: Needs,
  stage: Size,
  source: Int,
  entries: [Entry<Number, Held<T>>],
  measure: Measure,
) -> Int {
  claim result >= 0

  entries.sum(entry => share(needs, stage, source, entry.key, entry.value.bytes, measure))
}

// What a stage holds of the first `count` streams.
spec fn Collector.held_of(self, count: Int, stage: Size, measure: Measure) -> Int {
  claim result >= 0

  if not 0 < count <= @streams.size { return 0 }
  last = @streams[count - 1].frames.entries()
  @held_of(count - 1, stage, measure) + shares(@needs, stage, count - 1, last, measure)
}

spec fn Collector.held_by(self, stage: Size, measure: Measure) -> Int {
  @held_of(@streams.size, stage, measure)
}

spec fn Collector.is_accurate(self, holding: Holding) -> Bool {
  @has_stage(holding.stage)
    and holding.name == @streams[holding.stage.index].name
    and every measure: Measure {
      holding.amount(measure) == @held_by(holding.stage.index, measure)
    }
}

// Lists the stages that hold any frames, with the most bytes first. A tie goes to the most sole
// bytes, and then to the stage that was added first. It takes time for each frame in memory.
pub fn Collector.holdings(self) -> List<Holding> {
  claim every holding in result { @is_accurate(holding) and holding.frames > 0 }
  claim every stage in 0..@streams.size {
    if @held_by(stage, :frames) > 0 {
      any holding in result { holding.stage.index == stage }
    }
  }

  claim every j in 0..result.size {
    every i in 0..j { result[i].ranks_above(result[j]) }
  }

  var holdings = @count_holdings()
  holdings.retain(holding => holding.frames > 0)
  holdings.sort_with((a, b) => (a.bytes, a.sole_bytes) > (b.bytes, b.sole_bytes))
  holdings
}

spec fn Holding.ranks_above(self, other: Holding) -> Bool {
  if @bytes != other.bytes { return @bytes > other.bytes }
  if @sole_bytes != other.sole_bytes { return @sole_bytes > other.sole_bytes }
  @stage.index < other.stage.index
}

// Names the stage that holds the most memory, or returns none if no stage holds a frame.
pub fn Collector.top_holder(self) -> Holding? {
  claim if result is some(top) {
    @is_accurate(top)
      and top.frames > 0
      and every stage in 0..@streams.size { @held_by(stage, :bytes) <= top.bytes }
  } else {
    every stage in 0..@streams.size { @held_by(stage, :frames) == 0 }
  }

  prove every stage in 0..@streams.size {
    @held_by(stage, :frames) > 0 or @held_by(stage, :bytes) == 0
  } by {
    bytes_take_frames(self, @streams.size, stage)
  }

  @holdings().first()
}

// Returns a holding for every stage, in the order that they were added.
fn Collector.count_holdings(self) -> List<Holding> {
  claim result.size == @streams.size
  claim every stage, holding in result { holding.stage.index == stage and @is_accurate(holding) }

  var holdings = List.filled_by(@streams.size, index => {
    Holding { stage: @needs.nodes[index].id, name: @streams[index].name }
  })

  var holders = List<Size>()
  for source, stream in @streams {
    invariant holdings.size == @streams.size
    invariant every stage, holding in holdings {
      holding.stage == @needs.nodes[stage].id
        and holding.name == @streams[stage].name
        and every measure: Measure { holding.amount(measure) == @held_of(source, stage, measure) }
    }

    prove every stage: Size {
      every measure in [Measure.bytes, :sole_bytes] {
        @held_of(source + 1, stage, measure) <= @held_bytes
      }
    } by {
      holds_at_most_all(self, source + 1, stage, measure)
    }

    for entry in stream.frames.iter() {
      invariant holdings.size == @streams.size
      invariant every held in _rest.entries() { held.key < endless }
      invariant every stage, holding in holdings {
        holding.stage == @needs.nodes[stage].id
          and holding.name == @streams[stage].name
          and every measure: Measure {
            holding.amount(measure) + shares(@needs, stage, source, _rest.entries(), measure)
              == @held_of(source + 1, stage, measure)
          }
      }

      add_frame(edit holdings, @needs, source, entry.key, entry.value.bytes, edit holders)
    }
  }

  holdings
}

// Counts a frame against each stage that could ask for it. `holders` is scratch space.
fn add_frame(
  edit holdings: List<Holding>,
  needs: Needs,
  source: Size,
  number: Number,
  bytes: Size,
  edit holders: List<Size>,
) {
  require source < needs.nodes.size
  proved require holdings.size == needs.nodes.size and number < endless
  proved require every stage, holding in holdings {
    every measure in [Measure.bytes, :sole_bytes] {
      holding.amount(measure) + share(needs, stage, source, number, bytes, measure)
        <= Int.max_value()
    }
  }

  claim holdings.size == old holdings.size
  claim every stage, holding in holdings {
    was = (old holdings)[stage]
    holding.stage == was.stage and holding.name == was.name and every measure: Measure {
      holding.amount(measure)
        == was.amount(measure) + share(needs, stage, source, number, bytes, measure)
    }
  }

  needs.find_holders(source, number, edit holders)
  for at, holder in holders {
    invariant holdings.size == old holdings.size
    invariant every stage, holding in holdings {
      was = (old holdings)[stage]
      is_counted = holders[..at].has(stage)
      holding.stage == was.stage and holding.name == was.name and every measure: Measure {
        holding.amount(measure)
          == was.amount(measure)
            + if is_counted { share(needs, stage, source, number, bytes, measure) } else { 0 }
      }
    }

    edit holding = holdings[holder]
    holding.frames += 1
    holding.bytes += bytes
    if holders.size == 1 { holding.sole_bytes += bytes }
  }
}
