import framegc { Collector, Graph, Holding, Input, Pattern, Stage, StageId }

import ./lab { Lab, collect_from, deliver_steps }

test "the stage with the most bytes is named, and not the one with the most frames" {
  var lab = Lab.new()
  expect lab.frames.top_holder() is none
  _ = deliver_steps(edit lab.frames, lab.scan, 99)
  expect lab.frames.top_holder()?.name == "denoise"
  _ = deliver_steps(edit lab.frames, lab.denoise, 1, bytes: 601)
  expect lab.frames.holdings() == [
    Holding { stage: lab.thumbnails, name: "thumbnails", frames: 1, bytes: 601, sole_bytes: 601 },
    Holding { stage: lab.denoise, name: "denoise", frames: 6, bytes: 600, sole_bytes: 600 },
  ]
}

fn add_reader(edit graph: Graph, name: Str, source: StageId, patterns: [Pattern]) {
  inputs = patterns.map(pattern => Input { source, pattern })
  _ = graph.add(Stage { name, work: :every_step, inputs, end: 2 })
}

test "a shared frame counts once for each holder, and sole bytes break a tie" {
  var graph = Graph.new()
  scan = graph.add(Stage { name: "scan", work: :every_step })
  add_reader(edit graph, "once", scan, [Pattern {}])
  add_reader(edit graph, "twice", scan, [Pattern {}, Pattern {}])
  add_reader(edit graph, "sparse", scan, [Pattern { stride: 3 }])
  var frames = Collector<Int>.new(graph)
  _ = deliver_steps(edit frames, scan, 5)
  summary = frames.holdings().map(holding => "{holding.name} {holding.bytes} {holding.sole_bytes}")
  expect summary == ["sparse 200 100", "once 200 0", "twice 200 0"]
}

test "a frame that awaits collection counts against no stage, and one of no bytes is still held" {
  var graph = Graph.new()
  scan = graph.add(Stage { name: "scan", work: :on_demand })
  archive =
    graph.add(Stage { name: "archive", work: :every_step, inputs: [Input { source: scan }] })
  var frames = Collector<Int>.new(graph)
  expect deliver_steps(edit frames, scan, 2, bytes: 50) == [0, 1]
  expect deliver_steps(edit frames, scan, 1, bytes: 0) == [2]
  frames.advance(archive, 2)
  holding = Holding { stage: archive, name: "archive", frames: 1, bytes: 0, sole_bytes: 0 }
  expect frames.held_bytes == 100 and frames.holdings() == [holding]

  expect collect_from(edit frames, scan) == [0, 1]
  expect frames.held_bytes == 0 and frames.top_holder() == holding
}
