import framegc { Collector, Graph, Input, Pattern, Stage, endless }

import ./lab { Buffer, Lab, collect_from, deliver_steps }

test "a frame is freed once the last step that could ask for it has ended" {
  var lab = Lab.new()
  _ = deliver_steps(edit lab.frames, lab.scan, 99)
  expect lab.frames.start(lab.denoise) == :started(0)
  expect lab.frames.collect().freed.is_empty()
  lab.frames.deliver(lab.denoise, 0, 0, 100).or_fail()
  expect collect_from(edit lab.frames, lab.scan) == [0, 1]
  expect lab.frames.collect().freed.is_empty() and lab.frames.held_bytes == 700
}

test "skipping ahead frees the input of work that hadn't started" {
  var lab = Lab.new()
  _ = deliver_steps(edit lab.frames, lab.scan, 99)
  _ = lab.frames.collect()
  lab.frames.advance(lab.thumbnails, 1)
  expect collect_from(edit lab.frames, lab.scan) == [0, 1]
  lab.frames.end_at(lab.thumbnails, 2)
  expect collect_from(edit lab.frames, lab.scan) == [7, 8, 9]
}

test "a stalled stage holds only the frames that its pattern covers" {
  var graph = Graph.new()
  source = graph.add(Stage { name: "scan", work: :every_step, end: 100 })
  sparse = Input { source, pattern: Pattern { stride: 24, after: 1 } }
  _ = graph.add(Stage { name: "stalled", work: :every_step, inputs: [sparse] })
  var frames = Collector<Int>.new(graph)
  made = deliver_steps(edit frames, source, 100)
  freed = collect_from(edit frames, source)
  expect made.filter(number => not freed.has(number)) == [0, 1, 24, 25, 48, 49, 72, 73, 96, 97]
}

test "a reference frame is held until its reader ends" {
  var graph = Graph.new()
  source = graph.add(Stage { name: "dark frame", work: :on_demand })
  fixed = Input { source, pattern: Pattern { stride: 0, offset: 5 } }
  subtract = graph.add(Stage { name: "subtract", work: :every_step, inputs: [fixed] })
  var frames = Collector<Int>.new(graph)
  expect deliver_steps(edit frames, source, 99) == [5]
  frames.advance(subtract, endless - 1)
  expect collect_from(edit frames, source) == []
  expect deliver_steps(edit frames, subtract, 99) == [endless - 1]
  expect collect_from(edit frames, source) == [5]
}

test "a frame that can't be copied is lent, and then handed back" {
  var graph = Graph.new()
  source = graph.add(Stage { name: "scan", work: :on_demand })
  reader = graph.add(Stage { name: "copy", work: :every_step, inputs: [Input { source }] })
  var frames = Collector<Buffer>.new(graph)
  expect frames.start(source) == :started(0)
  frames.deliver(source, 0, Buffer { number: 9 }, 100).or_fail()
  expect frames.get(reader, source, 0)?.number == 9
  frames.advance(reader, 1)
  expect frames.collect().freed.map(freed => (freed.number, freed.frame.number)) == [(0, 9)]
}
