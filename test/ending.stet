// Times `end_film` on long films, and on graphs with many paths.
import framegc { Collector, Graph, Input, Pattern, Stage, endless }

import ./support/timing { compare, night, time }

const nearby = Pattern { before: 1, after: 1 }

// Each call cuts a frame off the film, so this is longer than the calls that there's time for.
const long_enough = 100_000_000

// Puts `depth` on-demand stages between scan and a sink. If `has_joins`, stage k reads the one
// before at offsets of 0 and 2^k, which is the searches' slow case. Otherwise there's one path.
fn time_ending(length: Int, held: Int = 0, depth: Int = 0, has_joins: Bool = false) -> Int {
  var graph = Graph.new()
  scan = graph.add(Stage { name: "scan", work: :every_step, limit: held })
  var source = scan
  for k in 0..depth {
    var inputs: List<Input> = [Input { source, pattern: nearby }]
    if has_joins {
      inputs.push(Input { source, pattern: Pattern { offset: 1 << (k % 60) } })
    }

    source = graph.add(Stage { name: "filter", work: :on_demand, inputs })
  }

  sparse = Input { source, pattern: Pattern { stride: 1 << min(depth, 60) } }
  _ = graph.add(Stage { name: "sink", work: :every_step, inputs: [sparse] })
  var frames = Collector<Int>.new(graph)
  while frames.start(scan) is :started(step) { frames.deliver(scan, step, step, 1).or_fail() }

  paths = if has_joins { "2^{depth} paths" } else { "one path" }
  var end = length
  time("ending a film of {length} with {held} frames held, {depth + 2} stages and {paths}", () => {
    end -= 1
    frames.end_film(scan, end) catch _ { return false }
    frames.held_bytes == held
  })
}

fn main() {
  small_ns = time_ending(long_enough)
  compare("a long film", () => small_ns, () => time_ending(endless))
  compare("many frames", () => small_ns, () => time_ending(endless, held: night))
  for depth in [60, 1000, 1_000_000] {
    compare(
      "many paths",
      () => time_ending(endless, depth: depth),
      () => time_ending(endless, depth: depth, has_joins: true),
    )
  }
}
