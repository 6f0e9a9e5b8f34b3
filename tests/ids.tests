// Which stage ids a graph and its collectors accept.
import framegc { Collector }
import sim
import tasks

import ./lab { Pipe, run }

fn panics(action: concurrent fn()) -> Bool {
  tasks.isolated(action) catch report { return report.reason is :panic }
  false
}

test "the picture's collector panics on the sound's ids" {
  picture = Pipe.picture()
  sound = Pipe.new("sound", "mix")
  sim.allow_panics(1)
  expect panics(() => {
    var frames = Collector<Int>.new(picture.graph)
    _ = run(edit frames, picture.source, 10, bytes: 50)
    frames.advance(sound.sink, 5) catch _ {}
  })
}
