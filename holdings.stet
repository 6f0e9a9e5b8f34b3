// Says which stages are keeping frames in memory.
part of collector

// The frames in memory that one stage could still ask for.
pub data Holding {
  stage: StageId,
  name: Text,
  frames: Int = 0,
  bytes: Int = 0,
  sole_bytes: Int = 0,  // The part of `bytes` that no other stage could ask for.
}

// Lists the stages that hold any frames, with the most bytes first. A tie goes to the most sole
// bytes, and then to the stage that was added first. It takes time for each frame in memory.
pub fn Collector.holdings(self) -> List<Holding> {
  var holdings = List.filled_by(@streams.size, index => {
    Holding { stage: StageId { index }, name: @streams[index].name }
  })

  var holders = List<Size>()
  for source, stream in @streams {
    for (number, held) in stream.frames.pairs() {
      @needs.find_holders(source, number, edit holders)
      for holder in holders {
        edit holding = holdings[holder]
        holding.frames += 1
        holding.bytes += held.bytes
        if holders.size == 1 { holding.sole_bytes += held.bytes }
      }
    }
  }

  holdings.retain(holding => holding.frames > 0)
  holdings.sort_by(holding => (-holding.bytes, -holding.sole_bytes))
  holdings
}

// Names the stage that holds the most memory, or returns none if no stage holds a frame.
pub fn Collector.top_holder(self) -> Holding? { @holdings().first() }
