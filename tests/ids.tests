// Which stage ids a graph and its collectors accept.
import framegc { Collector, Graph, Input, Stage, StageId, Work }
import random { Rng }
import sim
import tasks

import ./lab { Lab, Reel, deliver_steps }

fn panics(action: concurrent fn()) -> Bool {
  tasks.isolated(action) catch report { return report.reason is :panic }
  false
}

// Its stages are at the same positions as the picture's, with other names.
fn sound_reel() -> Reel { Reel.new(names: ("sound", "mix")) }

fn scanned(picture: Reel, count: Int) -> Collector<Int> {
  var frames = Collector<Int>.new(picture.film.graph)
  _ = deliver_steps(edit frames, picture.scan, count, bytes: 50) catch refusal {
    panic("{refusal}")
  }

  frames
}

test "the picture's collector panics on the sound's ids" {
  picture = Reel.new()
  sound = sound_reel()
  frames = scanned(picture, 10)
  sim.allow_panics(4)
  expect panics(() => {
    var own = copy frames
    own.advance(sound.archive, 5) catch _ {}
  })

  expect panics(() => {
    var own = copy frames
    _ = own.start(sound.scan)
  })

  for number in [0, -1] {
    expect panics(() => {
      _ = frames.get(picture.archive, sound.scan, number) catch _ { return }
    })
  }

  expect picture.archive != sound.archive
}

test "a stage can't be added with an input from another graph" {
  inputs: List<Input> = [Input { source: sound_reel().scan }]
  sim.allow_panics(1)
  expect panics(() => {
    var graph = Reel.new().film.graph
    _ = graph.add(Stage { name: "thumbnails", work: :every_step, inputs })
  })
}

test "graphs that are declared alike share their ids" {
  first = Reel.new()
  second = Reel.new()
  var frames = scanned(Reel { ..first, film: second.film }, 10)
  frames.advance(first.archive, 5)
  freed = frames.collect().freed
  expect freed.map(each => each.number) == [0, 1, 2, 3, 4]
  for each in freed {
    expect each.stage == first.scan and each.stage == second.scan
    expect frames.next_step(each.stage) is none
  }
}

test "two stages with one name have their own ids" {
  var picture = Reel.new()
  inputs: List<Input> = [Input { source: picture.scan }]
  twin = picture.film.graph.add(Stage { name: "archive", work: :every_step, inputs, end: 10 })
  expect twin != picture.archive
  var frames = scanned(picture, 5)
  frames.advance(picture.archive, 5)
  expect frames.collect().freed.is_empty()
  frames.advance(twin, 3)
  expect frames.collect().freed.map(each => each.number) == [0, 1, 2]
}

test "a collector goes by its graph as it was when the collector was made" {
  var graph = Graph.new()
  scan = graph.add(Stage { name: "scan", work: :on_demand })
  var earlier = Collector<Int>.new(graph)
  archive =
    graph.add(Stage { name: "archive", work: :every_step, inputs: [Input { source: scan }] })
  var later = Collector<Int>.new(graph)
  expect earlier.start(scan) == :done and later.start(scan) == :started(0)
  sim.allow_panics(1)
  expect panics(() => {
    var own = copy earlier
    _ = own.start(archive)
  })
}

// Each place where an id can be given.
type Use =
  | input
  | next_step
  | start
  | get_stage
  | get_source
  | deliver
  | finish
  | advance
  | end_at
  | end_film
  | limit
  | places_used
  | set_limit
  | holdup

// Gives `id` to the graph or its collector. Where a call has another id, that's `other`.
fn give(graph: Graph, use: Use, id: StageId, other: StageId) {
  var frames = Collector<Int>.new(graph), longer = graph
  match use {
    :input => {
      inputs: List<Input> = [Input { source: other }, Input { source: id }]
      _ = longer.add(Stage { name: "new", work: :every_step, inputs })
    }
    :next_step => _ = frames.next_step(id)
    :start => _ = frames.start(id)
    :get_stage => _ = frames.get(id, other, -1) catch _ { return }
    :get_source => _ = frames.get(other, id, -1) catch _ { return }
    :deliver => _ = frames.deliver(id, 0, 0, 1)
    :finish => frames.finish(id, 0) catch _ {}
    :advance => frames.advance(id, 0) catch _ {}
    :end_at => frames.end_at(id, 0) catch _ {}
    :end_film => frames.end_film(id, 0) catch _ {}
    :limit => _ = frames.limit(id)
    :places_used => _ = frames.places_used(id)
    :set_limit => frames.set_limit(id, none) catch _ {}
    :holdup => _ = frames.holdup(id)
  }
}

test "every call panics on a stage that's past the last one" {
  stage = Lab.new().thumbnails
  use = each(Use.all)
  sim.allow_panics(1)
  expect panics(() => give(Graph.new(), use, stage, other: stage))
}

test "get panics on a source that's past the last stage" {
  source = Lab.new().thumbnails
  var graph = Graph.new()
  scan = graph.add(Stage { name: "scan", work: :every_step })
  frames = Collector<Int>.new(graph)
  sim.allow_panics(1)
  expect panics(() => {
    _ = frames.get(scan, source, 0) catch _ { return }
  })
}

data Drawn { graph: Graph, ids: List<StageId>, names: List<Text> }

// Pairs of names that are nearly the same.
const lookalikes: List<(Text, Text)> = [
  ("", " "),
  ("mix", "Mix"),
  ("mix", "mix\u{0}"),
  ("mix", "xim"),
  ("caf\u{e9}", "cafe\u{301}"),
  ("{"reel ".repeat(99)}1", "{"reel ".repeat(99)}2"),
  ("{"a".repeat(99)}b{"a".repeat(99)}", "a".repeat(199)),
]

// Only the names matter to an id, so the rest of each stage is drawn too.
fn draw(edit rng: Rng, names: (Text, Text)) -> Drawn {
  var drawn = Drawn { graph: Graph.new(), ids: [], names: [] }
  for _ in 0..=rng.below(4) {
    name = if rng.chance(0.5) { names.0 } else { names.1 }
    work: Work = if rng.chance(0.5) { :on_demand } else { :every_step }
    inputs = drawn.ids.filter(_ => rng.chance(0.5)).map(source => Input { source })
    drawn.ids.push(drawn.graph.add(Stage { name, work, inputs, end: rng.below(9) }))
    drawn.names.push(name)
  }

  drawn
}

test "an id is accepted just when the graph has its name at its position" (seed: Int) {
  var rng = random.new(seed)
  names = lookalikes[rng.below(lookalikes.size)]
  ours = draw(edit rng, names)
  theirs = draw(edit rng, names)
  sim.allow_panics(theirs.ids.size * Use.all.size)
  for position, id in theirs.ids {
    belongs = ours.names.get(position) == theirs.names[position]
    for at, own in ours.ids { expect (id == own) == (belongs and at == position) }
    for use in Use.all {
      expect panics(() => give(ours.graph, use, id, ours.ids[0])) == not belongs
    }
  }
}
