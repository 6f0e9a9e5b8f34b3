import ./graph { Stage, StageId }

const scan = 0
const denoise = 1
const thumbnails = 2

fn chain() -> Needs {
  var graph = Graph.new()
  source = graph.add(Stage { name: "scan", work: :on_demand })
  nearby = Input { source, pattern: Pattern { before: 1, after: 1 } }
  clean = graph.add(Stage { name: "denoise", work: :on_demand, inputs: [nearby] })
  sparse = Input { source: clean, pattern: Pattern { stride: 10 } }
  _ = graph.add(Stage { name: "thumbnails", work: :every_step, inputs: [sparse], end: 3 })
  Needs.new(graph)
}

fn needed_frames(needs: Needs, source: Size) -> List<Int> {
  List.filled_by(40, n => n).filter(n => needs.next_needed_frame(source, n) == n)
}

test "a stride and a window combine on the way upstream" {
  needs = chain()
  expect needed_frames(needs, denoise) == [0, 10, 20]
  expect needed_frames(needs, scan) == [0, 1, 9, 10, 11, 19, 20, 21]
  expect needs.next_wanted_step(scan, 2) == 9 and needs.next_wanted_step(scan, 22) == endless
}

test "progress at the end of a pipeline reaches its source" {
  var needs = chain()
  _ = needs.advance(thumbnails, 2)
  expect needed_frames(needs, scan) == [19, 20, 21]
}

test "a running step needs its input even when nobody wants its result" {
  var needs = chain()
  _ = needs.start(denoise, 10)
  _ = needs.end_at(thumbnails, 0)
  expect needed_frames(needs, denoise) == [] and needed_frames(needs, scan) == [9, 10, 11]
  expect needs.next_live_step(denoise, 0) == 10 and needs.next_wanted_step(denoise, 0) == endless
}

test "a stage that does every step needs its input whatever its readers do" {
  var needs = chain()
  needs.nodes[denoise].work = :every_step
  expect needed_frames(needs, scan).size == 40
}

test "a pipeline that splits and joins 60 times isn't searched along each of its 2^60 paths" {
  var graph = Graph.new()
  var source: StageId = graph.add(Stage { name: "scan", work: :on_demand })
  for _ in 0..60 {
    inputs: List<Input> = [Input { source }, Input { source, pattern: Pattern { offset: 1 } }]
    source = graph.add(Stage { name: "blend", work: :on_demand, inputs })
  }

  sparse = Input { source, pattern: Pattern { stride: 1000 } }
  _ = graph.add(Stage { name: "thumbnails", work: :every_step, inputs: [sparse] })
  needs = Needs.new(graph)
  expect needs.next_needed_frame(scan, 60) == 60 and needs.next_needed_frame(scan, 61) == 1000
}
