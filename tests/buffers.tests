// Frames that can't be copied, and that their owner has to get back.
import framegc { Collector }

import ./lab { Pipe }

port Recycler {
  recycle(number: Int)
}

type Bin { numbers: List<Int> = [] }

Bin is Recycler {
  fn recycle(edit self, number: Int) { @numbers.push(number) }
}

unique type Recycled { number: Int } cleanup Recycler.recycle(number)

test "a refused delivery cleans nothing up" with Recycler = Bin {} {
  picture = Pipe.picture()
  var frames = Collector<Recycled>.new(picture.graph)
  expect frames.start(picture.source) == :started(0)
  frames.deliver(picture.source, 0, Recycled { number: 3 }, 50).or_fail()
  frames.deliver(picture.source, 0, Recycled { number: 4 }, 50).or_fail() catch _refusal {
    expect Recycler.numbers == []
  }
}
