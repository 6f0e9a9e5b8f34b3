// Which stage ids a graph and its collectors accept.
import framegc { Collector, Graph, Input, Stage, StageId, Work }
import random { Rng }
import sim
import tasks

import ./lab { Pipe, run }

fn panics(action: concurrent fn()) -> Bool {
  tasks.isolated(action) catch report { return report.reason is :panic }
  false
}

test "the picture's collector panics on the sound's ids" {
  picture = Pipe.picture()
  sound = Pipe.new("sound", "mix")
  sim.allow_panics(1)
  expect panics(() => {
    var frames = Collector<Int>.new(picture.graph)
    _ = run(edit frames, picture.source, 10, bytes: 50)
    frames.advance(sound.sink, 5) catch _ {}
  })
}

// Each place where an id can be given.
type Use = input | next_step | start | get_stage | get_source | deliver | finish | advance | end_at

// Gives `id` to the graph or its collector. Where a call has another id, that's `other`.
fn give(graph: Graph, use: Use, id: StageId, other: StageId) {
  var frames = Collector<Int>.new(graph), longer = graph
  match use {
    :input => {
      inputs: List<Input> = [Input { source: other }, Input { source: id }]
      _ = longer.add(Stage { name: "new", work: :every_step, inputs })
    }
    :next_step => _ = frames.next_step(id)
    :start => _ = frames.start(id)
    :get_stage => _ = frames.get(id, other, -1) catch _ { return }
    :get_source => _ = frames.get(other, id, -1) catch _ { return }
    :deliver => _ = frames.deliver(id, 0, 0, 1)
    :finish => frames.finish(id, 0) catch _ {}
    :advance => frames.advance(id, 0) catch _ {}
    :end_at => frames.end_at(id, 0) catch _ {}
  }
}

data Drawn { graph: Graph, ids: List<StageId>, names: List<Text> }

// Pairs of names that are nearly the same.
const lookalikes: List<(Text, Text)> = [
  ("", " "),
  ("mix", "Mix"),
  ("mix", "mix\u{0}"),
  ("mix", "xim"),
  ("caf\u{e9}", "cafe\u{301}"),
  ("{"reel ".repeat(99)}1", "{"reel ".repeat(99)}2"),
  ("{"a".repeat(99)}b{"a".repeat(99)}", "a".repeat(199)),
]

// Only the names matter to an id, so the rest of each stage is drawn too.
fn draw(edit rng: Rng, names: (Text, Text)) -> Drawn {
  var drawn = Drawn { graph: Graph.new(), ids: [], names: [] }
  for _ in 0..=rng.below(4) {
    name = if rng.chance(0.5) { names.0 } else { names.1 }
    work: Work = if rng.chance(0.5) { :on_demand } else { :every_step }
    inputs = drawn.ids.filter(_ => rng.chance(0.5)).map(source => Input { source })
    drawn.ids.push(drawn.graph.add(Stage { name, work, inputs, end: rng.below(9) }))
    drawn.names.push(name)
  }

  drawn
}

test "an id is accepted just when the graph has its name at its position" (seed: Int) {
  var rng = random.new(seed)
  names = lookalikes[rng.below(lookalikes.size)]
  ours = draw(edit rng, names)
  theirs = draw(edit rng, names)
  sim.allow_panics(theirs.ids.size * Use.all.size)
  for position, id in theirs.ids {
    belongs = ours.names.get(position) == theirs.names[position]
    for at, own in ours.ids { expect (id == own) == (belongs and at == position) }
    for use in Use.all {
      expect panics(() => give(ours.graph, use, id, ours.ids[0])) == not belongs
    }
  }
}
