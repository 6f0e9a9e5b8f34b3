// A slow collector that's written from the rules alone. It lists every step that each stage could
// still do, and every frame in their windows, and it calls none of the package's code.

pub data ModelInput { source: Size, stride: Int, offset: Int, before: Int, after: Int }

pub data ModelStage {
  is_on_demand: Bool,
  inputs: List<ModelInput>,
  next: Int,
  end: Int,
  limit: Int?,
  started: Set<Int> = Set(),
  running: Set<Int> = Set(),
  canceled: Set<Int> = Set(),
  held: Map<Int, Int> = Map(),  // The size of each frame in memory.
}

pub fn ModelStage.places(self) -> Int { @running.size + @held.size }

// A stage and a frame number.
pub type Frame = (Size, Int)

pub data Model { stages: List<ModelStage> }

// The frames that each stage could still ask for.
pub data Requests { by_stage: List<Set<Frame>> }

pub fn Requests.has(self, frame: Frame) -> Bool { @by_stage.any(frames => frames.has(frame)) }

pub fn Model.requests(self) -> Requests {
  var requests = Requests { by_stage: List.filled(@stages.size, Set<Frame>()) }
  for index in reverse 0..@stages.size {
    for step in @wanted_steps(index, requests) + @stages[index].running.keys() {
      requests.by_stage[index].extend(@window(index, step))
    }
  }

  requests
}

pub fn Model.window(self, index: Size, step: Int) -> List<Frame> {
  var frames = List<Frame>()
  for input in @stages[index].inputs {
    for distance in -input.before..=input.after {
      frames.push((input.source, step * input.stride + input.offset + distance))
    }
  }

  frames
}

pub fn Model.wanted_steps(self, index: Size, requests: Requests) -> List<Int> {
  stage = @stages[index]
  var steps = List<Int>()
  if not stage.is_on_demand {
    for step in stage.next..stage.end { steps.push(step) }
    return steps
  }

  for frames in requests.by_stage {
    for (source, number) in frames {
      if source == index and stage.next <= number < stage.end { steps.push(number) }
    }
  }

  steps
}

pub fn Model.is_coming(self, frame: Frame) -> Bool {
  (source, number) = frame
  stage = @stages[source]
  stage.running.has(number) or stage.next <= number < stage.end
}

// A waiting stage has all the frames that it's waiting for.
pub type ModelStart = started(Int) | waiting(List<Frame>) | full | done

pub fn Model.would_start(self, index: Size, requests: Requests) -> ModelStart {
  step = @wanted_steps(index, requests).min() else return :done
  missing = @window(index, step).filter(frame => @is_coming(frame))
  if not missing.is_empty() { return :waiting(missing) }
  if @stages[index].limit == @stages[index].places() { :full } else { :started(step) }
}

// Returns the frames that are freed and the steps that are newly canceled, both sorted.
pub fn Model.collect(edit self) -> (List<Frame>, List<Frame>) {
  requests = @requests()
  var freed = List<Frame>(), canceled = List<Frame>()
  for index in 0..@stages.size {
    edit stage = @stages[index]
    for number in stage.held.keys().sorted() {
      if requests.has((index, number)) { continue }
      _ = stage.held.swap_remove(number)
      freed.push((index, number))
    }

    for step in stage.running.keys().sorted() {
      is_needless = stage.is_on_demand and not requests.has((index, step))
      if is_needless and stage.canceled.add(step) { canceled.push((index, step)) }
    }
  }

  (freed, canceled)
}

// Ends a stage, and each one that the end reaches.
pub fn Model.end_film(edit self, index: Size, end: Int) {
  @stages[index].end = end
  var readers_ends = Map<Size, Int>.of_pairs([(index, end)])
  for reader in 0..@stages.size {
    inputs = @counted_inputs(reader, index)
    latest = inputs.map(input => input.runs_out_at(readers_ends[input.source])).max() else continue
    edit stage = @stages[reader]
    stage.end = min(stage.end, latest)
    after_started = stage.started.map(step => step + 1).max() else 0
    readers_ends[reader] = min(max(stage.end, after_started), latest)
  }
}

// Returns a stage's inputs that count when the film is ended at `named`.
fn Model.counted_inputs(self, index: Size, named: Size) -> List<ModelInput> {
  @stages[index].inputs.filter(input => {
    input.stride != 0 and (input.source == named or @counted_inputs(input.source, named).size > 0)
  })
}

fn ModelInput.runs_out_at(self, end: Int) -> Int {
  count = @steps_before(end)
  if end == 0 or @before + 1 + @after < @stride { return count }
  if @steps_covering(end - 1).min() is some(step) { max(count, step + 1) } else { count }
}

// Tries the frame at each place in the window.
fn ModelInput.steps_covering(self, frame: Int) -> List<Int> {
  var steps = List<Int>()
  for distance in -@before..=@after {
    moved = frame - distance - @offset
    if moved >= 0 and moved % @stride == 0 { steps.push(moved / @stride) }
  }

  steps
}

// Counts the steps whose own frames come before `end`, a binary digit at a time since there may be
// 2^62.
fn ModelInput.steps_before(self, end: Int) -> Int {
  var count = 0
  for digit in reverse 0..63 {
    step = count + ((1 << digit) - 1)
    frame = i128(step) * i128(@stride) + i128(@offset)
    if frame < end { count = step + 1 }
  }

  count
}

// Returns the number of frames that a stage holds, their bytes, and the bytes that it holds alone.
pub fn Model.holding(self, index: Size, requests: Requests) -> (Int, Int, Int) {
  var frames = 0, bytes = 0, sole_bytes = 0
  for frame in requests.by_stage[index] {
    size = @stages[frame.0].held.get(frame.1) else continue
    frames += 1
    bytes += size
    if requests.by_stage.count(asked => asked.has(frame)) == 1 { sole_bytes += size }
  }

  (frames, bytes, sole_bytes)
}

pub type ModelHoldup = finished | collect | busy(List<Size>) | jammed(List<Size>)

pub fn Model.holdup(self, index: Size, requests: Requests) -> ModelHoldup {
  answers = List.filled_by(@stages.size, each => @would_start(each, requests))
  if answers[index] is :done and @stages[index].running.is_empty() { return :finished }

  // No chain of dependencies needs more links than there are stages.
  all = List<Size>.filled_by(@stages.size, each => each)
  var among: List<Size> = [index]
  for _ in all {
    among = all.filter(
      other => among.any(each => each == other or @depends_on(each, answers[each], other, requests))
    )
  }

  full = among.filter(each => answers[each] is :full)
  var collected = copy self
  (freed, _) = collected.collect()
  if freed.any(frame => full.has(frame.0)) { return :collect }
  busy = among.filter(each => @stages[each].running.size > 0 or answers[each] is :started(_))
  if busy.is_empty() { :jammed(full) } else { :busy(busy) }
}

fn Model.depends_on(
  self,
  index: Size,
  answer: ModelStart,
  other: Size,
  requests: Requests,
) -> Bool {
  match answer {
    :waiting(missing) => missing.any(frame => frame.0 == other)
    :full => @stages[index].held.any((number, _) => requests.by_stage[other].has((index, number)))
    :started(_) | :done => false
  }
}
