// Makes the same random calls on a collector and on the model, in random graphs.
import framegc { Collector, FrameId, Graph, Holdup, Input, Limit, Pattern, Stage, StageId, endless }
import random { Rng }

import ./lab { named }
import ./model { Frame, Model, ModelInput, ModelStage }

type Pair {
  real: Collector<Frame>,
  ids: List<StageId>,
  origins: List<Int>,  // Each stage's steps and frames are numbered from near its origin.
  model: Model,
  freed: List<Frame> = [],
}

// What a random graph is drawn from.
data Shape {
  stage_counts: List<Int> = [2, 3, 4, 5],
  strides: List<Int> = [0, 1, 1, 1, 2, 3],
  margins: List<Int> = [0, 0, 1, 2],
  origins: List<Int> = [0],
  limits: List<Int> = [],    // If there are any, two stages in three have one.
  ends_films: Bool = false,  // This leaves less to do, so most tests go without it.

  // The model lists every wanted step, and those multiply along endless stages.
  has_endless_stages: Bool = true,
}

test "a collector agrees with the model" (seed: Int) { compare(Shape {}, seed, calls: 120) }

test "it agrees on graphs of up to twelve stages" (seed: Int) {
  set_time_limit(120s)
  compare(Shape { stage_counts: [6, 8, 10, 12], has_endless_stages: false }, seed, calls: 300)
}

const wide = Shape {
  stage_counts: [2, 3, 4],
  strides: [0, 1, 1, 2, 4, 7],
  margins: [0, 1, 3, 6, 10],
  has_endless_stages: false,
}

test "it agrees on wide windows, which may overlap, touch or leave gaps" (seed: Int) {
  set_time_limit(120s)
  compare(wide, seed, calls: 240)
}

const far_apart = Shape { origins: [0, 1 << 32, endless / 2, endless - 12, endless - 4] }

test "it agrees on stages that start at large numbers, or run into the last one" (seed: Int) {
  set_time_limit(120s)
  compare(far_apart, seed, calls: 120)
}

const limited = Shape {
  stage_counts: [2, 3, 4, 6, 9],
  limits: [0, 1, 1, 2, 2, 3, 4, 6],
  has_endless_stages: false,
}

test "it agrees on stages with limits" (seed: Int) {
  set_time_limit(120s)
  compare(limited, seed, calls: 240)
}

test "it agrees when the film is ended along the way" (seed: Int) {
  set_time_limit(120s)
  shapes = [Shape {}, limited, far_apart]
  compare(Shape { ..shapes[seed.floor_mod(3)], ends_films: true }, seed, calls: 160)
}

test "it agrees on every stage's end, when the film is ended at any stage" (seed: Int) {
  set_time_limit(120s)
  var rng = random.new(seed)
  for shape in [Shape { stage_counts: [6, 12] }, far_apart, wide] {
    random_pair(edit rng, shape).check_endings(edit rng)
  }
}

test "it agrees on every stage's end, when stages have worked and then been retired" (seed: Int) {
  set_time_limit(120s)
  var rng = random.new(seed)
  for shape in [Shape { stage_counts: [3, 4, 6], has_endless_stages: false }, far_apart, wide] {
    var pair = random_pair(edit rng, shape)
    for _ in 0..rng.below(120) { pair.act(edit rng, shape) }
    for index in 0..pair.ids.size {
      if rng.below(3) == 0 { pair.end_at(index, pair.origins[index] + rng.below(3)) }
    }

    pair.check_endings(edit rng)
  }
}

// Ends the film at each stage of a copy, in a few places.
fn Pair.check_endings(self, edit rng: Rng) {
  for index, stage in @model.stages {
    for end in [0, min(@origins[index] + rng.below(16), endless), stage.end] {
      var pair = copy self
      pair.end_film(index, end)
    }
  }
}

fn compare(shape: Shape, seed: Int, calls: Int) {
  var rng = random.new(seed)
  var pair = random_pair(edit rng, shape)
  for _ in 0..calls { pair.act(edit rng, shape) }

  // Once every stage has ended, nothing is left.
  for index in 0..pair.ids.size {
    pair.end_at(index, 0)
    for step in pair.model.stages[index].running.keys() { pair.finish(index, step, none) }
  }

  pair.collect()
  expect pair.real.held_bytes == 0
}

// This doesn't rely on the model's idea of which frames are needed.
test "no stage is ever allowed to ask for a frame that was freed earlier" (seed: Int) {
  set_time_limit(120s)
  var rng = random.new(seed)
  var pair = random_pair(edit rng, Shape {})
  for _ in 0..120 {
    pair.act(edit rng, Shape {})
    for (source, number) in pair.freed {
      for id in pair.ids {
        expect pair.real.get(id, pair.ids[source], number) fails :outside_pattern
      }
    }
  }
}

// Nor do these three rely on the model's idea of what holds a stage up.

test "a jammed stage doesn't start, whatever the others start, end or collect" (seed: Int) {
  set_time_limit(120s)
  var rng = random.new(seed)
  var pair = random_pair(edit rng, limited), jammed = List<StageId>()
  for _ in 0..rng.below(60) { pair.act(edit rng, limited) }
  for _ in 0..200 {
    index = rng.below(pair.ids.size)
    step = rng.choice(pair.model.stages[index].running.keys()) else 0
    match rng.below(8) {
      0..=3 => pair.start(index)
      4 | 5 => pair.finish(index, step, 1)
      6 => pair.finish(index, step, none)
      else => pair.collect()
    }

    var trial = copy pair.real
    for id in jammed { expect trial.start(id) is :waiting(_) | :full }
    for id in pair.ids {
      if pair.real.holdup(id) is :jammed(_) { jammed.push_unique(id) }
    }
  }
}

test "at a standstill, each stage that isn't done is jammed by some that are full" (seed: Int) {
  set_time_limit(120s)
  var rng = random.new(seed)
  var pair = random_pair(edit rng, limited)
  for _ in 0..rng.below(60) { pair.act(edit rng, limited) }
  pair.run_to_standstill()
  for id in pair.ids {
    if pair.real.start(id) is :done {
      expect pair.real.holdup(id) == :finished
    } else {
      :jammed(full) = pair.real.holdup(id) else panic("a stage that isn't done has to be jammed")
      expect not full.is_empty()
      for each in full { expect pair.real.start(each.stage) == :full }
    }
  }
}

test "raising the limits that each jam lists gets just the work done that no limits would" (
  seed: Int,
) {
  set_time_limit(120s)
  var rng = random.new(seed)
  var pair = random_pair(edit rng, limited)
  var unlimited = copy pair
  for index in 0..pair.ids.size { unlimited.set_limit(index, none) }
  unlimited.run_to_standstill()

  pair.run_to_standstill()
  for id in unlimited.ids {
    while pair.real.holdup(id) is :jammed(full) {
      for index, each in unlimited.ids {
        if full.any(listed => listed.stage == each) {
          pair.set_limit(index, pair.real.places_used(each) + 1)
        }
      }

      pair.run_to_standstill()
    }

    expect pair.real.holdup(id) == :finished
  }

  expect pair.freed.sorted() == unlimited.freed.sorted()
}

// Has every step deliver a frame, until nothing can start, end or be freed.
fn Pair.run_to_standstill(edit self) {
  loop {
    before = copy @model
    for index in 0..@ids.size {
      @start(index)
      for step in @model.stages[index].running.keys() { @finish(index, step, 1) }
    }

    @collect()
    if @model == before { return }
  }
}

fn pick(edit rng: Rng, choices: [Int]) -> Int { choices[rng.below(choices.size)] }

fn random_limit(edit rng: Rng, shape: Shape) -> Limit? {
  if shape.limits.is_empty() or rng.below(3) == 0 { none } else { pick(edit rng, shape.limits) }
}

fn random_pair(edit rng: Rng, shape: Shape) -> Pair {
  var graph = Graph.new(), ids = List<StageId>(), stages = List<ModelStage>()
  count = pick(edit rng, shape.stage_counts)
  origins = List.filled_by(count, _ => pick(edit rng, shape.origins))
  for index, origin in origins {
    input_count = if index == 0 { 0 } else { pick(edit rng, [0, 1, 1, 1, 2, 2, 3]) }
    inputs = List.filled_by(input_count, _ => random_input(edit rng, shape, origins, index))
    is_on_demand = index < count - 1 and rng.below(4) > 0
    first = origin + rng.below(3)
    end = if is_on_demand and rng.below(2) == 0 {
      if shape.has_endless_stages { endless } else { origin + 32 }
    } else {
      min(origin + rng.below(16), endless)
    }

    limit = random_limit(edit rng, shape)
    stages.push(ModelStage { is_on_demand, inputs, next: first, end, limit })
    ids.push(graph.add(Stage {
      name: "{index}",
      work: if is_on_demand { :on_demand } else { :every_step },
      inputs: inputs.map(input => real_input(input, ids)),
      first,
      end,
      limit,
    }))
  }

  Pair { real: Collector.new(graph), ids, origins, model: Model { stages } }
}

fn random_input(edit rng: Rng, shape: Shape, origins: [Int], reader: Size) -> ModelInput {
  source = if rng.below(2) == 0 { reader - 1 } else { rng.below(reader) }
  stride = pick(edit rng, shape.strides)

  // This lines the two origins up, unless no offset is large enough. Then the windows miss.
  offset = origins[source] - origins[reader] * stride + rng.below(5) - 2
  ModelInput {
    source,
    stride,
    offset: offset.clamp(-endless, endless),
    before: pick(edit rng, shape.margins),
    after: pick(edit rng, shape.margins),
  }
}

fn real_input(input: ModelInput, ids: [StageId]) -> Input {
  ModelInput { source, stride, offset, before, after } = input
  Input { source: ids[source], pattern: Pattern { stride, offset, before, after } }
}

fn Pair.act(edit self, edit rng: Rng, shape: Shape) {
  index = rng.below(@ids.size)
  stage = copy @model.stages[index]
  origin = @origins[index]
  step = rng.choice(stage.running.keys()) else min(origin + rng.below(8), endless)
  if not shape.limits.is_empty() and rng.below(12) == 0 {
    @set_limit(index, random_limit(edit rng, shape))
  }

  if shape.ends_films and rng.below(24) == 0 {
    @end_film(index, (min(stage.end, stage.next + 8) + 1 - rng.below(10)).clamp(0, endless))
  }

  match rng.below(40) {
    0..=15 => @start(index)
    16..=26 => @finish(index, step, rng.below(4))
    27 => @finish(index, step, none)
    28 | 29 => @advance(index, (stage.next + rng.below(5) - 1).clamp(0, endless))
    30 => @end_at(index, (min(stage.end, origin + 20) + 1 - rng.below(6)).clamp(0, endless))
    31 => @check_reads(index)
    32 => @check_holdings()
    else => @collect()
  }

  if not shape.limits.is_empty() { @check_holdup(rng.below(@ids.size)) }
  expect @real.held_bytes == @model.stages.sum(each => each.held.values().sum())
  for at, id in @ids {
    expect @real.limit(id) == @model.stages[at].limit
    expect @real.places_used(id) == @model.stages[at].places()
    if @real.limit(id) is some(limit) { expect @real.places_used(id) <= limit }
  }
}

fn Pair.start(edit self, index: Size) {
  requests = @model.requests()
  expect @real.next_step(@ids[index]) == @model.wanted_steps(index, requests).min()
  answer = @real.start(@ids[index])
  match @model.would_start(index, requests) {
    :done => expect answer == :done
    :full => expect answer == :full
    :waiting(missing) => {
      (source, number) = missing[0]
      expect answer == :waiting(FrameId { stage: @ids[source], number })
    }
    :started(step) => {
      expect answer == :started(step)
      @model.stages[index].next = step + 1
      @model.stages[index].started.add(step)
      @model.stages[index].running.add(step)
    }
  }
}

// Ends a step, with a frame if it's given a size for one.
fn Pair.finish(edit self, index: Size, step: Int, bytes: Int?) {
  id = @ids[index]
  if not @model.stages[index].running.swap_remove(step) {
    expect @real.finish(id, step) fails :not_running
    expect @real.deliver(id, step, (index, step), 1) == :refused(:not_running, (index, step))
  } else if bytes is some(size) {
    @real.deliver(id, step, (index, step), size).or_fail()
    @model.stages[index].held[step] = size
  } else {
    @real.finish(id, step)
  }
}

fn Pair.advance(edit self, index: Size, step: Int) {
  if step < @model.stages[index].next {
    expect @real.advance(@ids[index], step) fails :takes_back_progress
  } else {
    @real.advance(@ids[index], step)
    @model.stages[index].next = step
  }
}

fn Pair.end_at(edit self, index: Size, end: Int) {
  if end > @model.stages[index].end {
    expect @real.end_at(@ids[index], end) fails :takes_back_progress
  } else {
    @real.end_at(@ids[index], end)
    @model.stages[index].end = end
  }
}

fn Pair.end_film(edit self, index: Size, end: Int) {
  if end > @model.stages[index].end {
    expect @real.end_film(@ids[index], end) fails :takes_back_progress
  } else {
    @real.end_film(@ids[index], end)
    @model.end_film(index, end)
  }

  // A stage's end is the latest that `end_at` accepts.
  var trial = copy @real
  for at, stage in @model.stages {
    if stage.end < endless {
      expect trial.end_at(@ids[at], stage.end + 1) fails :takes_back_progress
    }

    trial.end_at(@ids[at], stage.end)
  }
}

fn Pair.set_limit(edit self, index: Size, limit: Limit?) {
  if limit is some(most) and most < @model.stages[index].places() {
    expect @real.set_limit(@ids[index], limit) fails :below_places_used
  } else {
    @real.set_limit(@ids[index], limit)
    @model.stages[index].limit = limit
  }
}

fn Pair.collect(edit self) {
  collection = @real.collect()
  @freed += collection.freed.map(each => each.frame)
  (freed, canceled) = @model.collect()
  expect collection.freed.map(each => each.frame).sorted() == freed
  expect collection.freed.all(each => each.frame == @frame(each.stage, each.number))
  expect collection.canceled.map(job => @frame(job.stage, job.number)).sorted() == canceled
}

fn Pair.frame(self, stage: StageId, number: Int) -> Frame {
  (@ids.find(stage) else panic("a collector names only its own stages"), number)
}

fn Pair.check_reads(self, index: Size) {
  asked = @model.requests().by_stage[index]
  for source, stage in @model.stages {
    for number in @origins[source] - 2..@origins[source] + 20 {
      frame = (source, number)
      if not 0 <= number < endless {
        expect @real.get(@ids[index], @ids[source], number) is none
      } else if not asked.has(frame) {
        expect @real.get(@ids[index], @ids[source], number) fails :outside_pattern
      } else if @model.is_coming(frame) {
        expect @real.get(@ids[index], @ids[source], number) fails :not_ready
      } else if stage.held.has(number) {
        expect @real.get(@ids[index], @ids[source], number) == frame
      } else {
        expect @real.get(@ids[index], @ids[source], number) is none
      }
    }
  }
}

fn Pair.check_holdings(self) {
  requests = @model.requests()
  expected = List
    .filled_by(@ids.size, index => ("{index}", @model.holding(index, requests)))
    .filter(((_, (frames, _, _))) => frames > 0)
    .sorted_by(((_, (_, bytes, sole_bytes))) => (-bytes, -sole_bytes))

  holdings = @real.holdings()
  expect holdings.map(each => (each.name, (each.frames, each.bytes, each.sole_bytes))) == expected
  expect @real.top_holder() == holdings.first()
}

fn Pair.check_holdup(self, index: Size) {
  expected: Holdup = match @model.holdup(index, @model.requests()) {
    :finished => :finished
    :collect => :collect
    :busy(stages) => :busy(stages.map(each => named(@ids[each], "{each}")))
    :jammed(stages) => :jammed(stages.map(each => named(@ids[each], "{each}")))
  }

  expect @real.holdup(@ids[index]) == expected
}
