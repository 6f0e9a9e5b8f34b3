// Works out which frames could still be asked for, from the stages' patterns and progress.
//
// No set of frames is ever stored. Every question has the form "what's the first one at or after
// this number?". Since a later step never has an earlier window, a stage can answer that by putting
// one such question to each of its readers. So the answer is exact, and its cost doesn't depend on
// the length of the film, the width of a window or the size of a stride. It does double with each
// on-demand stage whose inputs lead to questions that no other path asks (README.md, Speed).
part proofs/needs

import ./graph { Graph, Input, Stage, StageId, Work }
import ./pattern { Number, Pattern, Span, endless }
import ./progress { Progress }

// An input, as its source sees it.
pub data Reader { stage: Size, pattern: Pattern }

pub data Node {
  id: StageId,
  work: Work,
  inputs: List<Input>,
  readers: List<Reader>,
  progress: Progress,
}

pub type Needs { pub readonly nodes: List<Node> }
  // The readers are the inputs turned around, with none overlooked and none made up.
  claim lists_every_input(@nodes) and lists_only_inputs(@nodes)
  claim every node in @nodes { node.has_sorted_readers() }
  claim every stage, node in @nodes { node.id.index == stage }
  claim every node in @nodes {
    every input in node.inputs { @has_stage(input.source) }
  }

  claim every method { @has_graph_of(old self) and @needs_no_more_than(old self) }

// The answers that one search has found so far, by stage and starting frame.
type Answers = Map<(Size, Number), Number>

// Whether an id belongs to the graph.
pub spec fn Needs.has_stage(self, id: StageId) -> Bool {
  id.index < @nodes.size and @nodes[id.index].id == id
}

// Whether a step hasn't started, and is still worth starting.
pub spec fn Needs.is_wanted(self, stage: Int, step: Int) -> Bool {
  decreases (@nodes.size - stage, 1)

  0 <= stage < @nodes.size
    and @nodes[stage].progress.next <= step < @nodes[stage].progress.end
    and (@nodes[stage].work is :every_step or @is_needed(stage, step))
}

// Whether a step is running or wanted, and so could ask for its window.
pub spec fn Needs.is_live(self, stage: Int, step: Int) -> Bool {
  decreases (@nodes.size - stage, 2)

  0 <= stage < @nodes.size and (@nodes[stage].progress.is_running(step) or @is_wanted(stage, step))
}

// Whether one reader could still ask for a frame.
pub spec fn Needs.could_ask(self, reader: Reader, frame: Int) -> Bool {
  decreases (@nodes.size - reader.stage, 3)

  reader.stage < @nodes.size and any step in 0..endless {
    @is_live(reader.stage, step) and reader.pattern.covers(step, frame)
  }
}

// Whether any stage could still ask for a frame.
pub spec fn Needs.is_needed(self, source: Int, frame: Int) -> Bool {
  decreases (@nodes.size - source, 0)

  0 <= source < @nodes.size and any reader in @nodes[source].readers {
    source < reader.stage < @nodes.size and @could_ask(reader, frame)
  }
}

// Whether a step is running only to make a frame that no stage could ask for.
pub spec fn Needs.is_needless(self, stage: Int, step: Int) -> Bool {
  0 <= stage < @nodes.size
    and @nodes[stage].work is :on_demand
    and @nodes[stage].progress.is_running(step)
    and not @is_needed(stage, step)
}

// Whether one stage could still ask for a frame, through any of the inputs that it declared.
pub spec fn Needs.may_ask(self, stage: Size, source: Int, frame: Int) -> Bool {
  stage < @nodes.size and any input in @nodes[stage].inputs {
    input.source.index == source and @could_ask(Reader { stage, pattern: input.pattern }, frame)
  }
}

// A frame is needed exactly when some stage may ask for it under its declared inputs.
pub proof fn needed_is_as_declared(needs: Needs, source: Int, frame: Int) {
  claim needs.is_needed(source, frame)
    == any stage in 0..needs.nodes.size { needs.may_ask(stage, source, frame) }
}

pub spec fn Needs.wants_first(self, stage: Int, step: Int) -> Bool {
  @is_wanted(stage, step) and every earlier in 0..step { not @is_wanted(stage, earlier) }
}

// Whether a step may ask for a frame that hasn't been delivered yet, and still could be.
pub spec fn Needs.waits_for(self, stage: Size, step: Int, source: Size, frame: Int) -> Bool {
  stage < @nodes.size
    and source < @nodes.size
    and @nodes[source].progress.is_open(frame)
    and any input in @nodes[stage].inputs {
      input.source.index == source and input.pattern.covers(step, frame)
    }
}

pub spec fn Needs.has_input_for(self, stage: Size, step: Int) -> Bool {
  every source: Size {
    every frame in 0..endless { not @waits_for(stage, step, source, frame) }
  }
}

pub spec fn Needs.runs_only_with_input(self) -> Bool {
  every stage, node in @nodes {
    every step in 0..endless {
      if node.progress.is_running(step) { @has_input_for(stage, step) }
    }
  }
}

// Whether a stage has a next step, and all the input for it.
pub spec fn Needs.is_ready(self, stage: Size) -> Bool {
  any step in 0..endless { @wants_first(stage, step) and @has_input_for(stage, step) }
}

pub spec fn Needs.is_done(self, stage: Int) -> Bool {
  every step in 0..endless { not @is_wanted(stage, step) }
}

// Whether a source has yet to deliver some of a step's input.
pub spec fn Needs.awaits(self, stage: Size, step: Int, source: Size) -> Bool {
  any frame in 0..endless { @waits_for(stage, step, source, frame) }
}

// Whether every other stage is as it was.
pub spec fn Needs.changes_only(self, before: Needs, stage: Int) -> Bool {
  @nodes.size == before.nodes.size
    and every other, node in @nodes { other == stage or identical(node, before.nodes[other]) }
}

pub spec fn Needs.needs_no_more_than(self, before: Needs) -> Bool {
  every source: Size {
    every frame: Number {
      if @is_needed(source, frame) { before.is_needed(source, frame) }
    }
  }
}

spec fn Needs.is_next_needed(self, source: Int, from: Int, found: Int) -> Bool {
  from <= found
    and (found == endless or @is_needed(source, found))
    and every frame in from..found { not @is_needed(source, frame) }
}

spec fn Needs.agrees_with(self, answers: Answers) -> Bool {
  every key, found in answers { @is_next_needed(key.0, key.1, found) }
}

spec fn lists_reader(nodes: [Node], stage: Int, input: Input) -> Bool {
  input.source.index < min(stage, nodes.size) and any reader in nodes[input.source.index].readers {
    reader.stage == stage and reader.pattern == input.pattern
  }
}

spec fn lists_every_input(nodes: [Node]) -> Bool {
  every stage, node in nodes {
    every input in node.inputs { lists_reader(nodes, stage, input) }
  }
}

spec fn has_input(inputs: [Input], source: Int, pattern: Pattern) -> Bool {
  any input in inputs { input.source.index == source and input.pattern == pattern }
}

spec fn lists_only_inputs(nodes: [Node]) -> Bool {
  every source, node in nodes {
    every reader in node.readers {
      source < reader.stage < nodes.size
        and has_input(nodes[reader.stage].inputs, source, reader.pattern)
    }
  }
}

spec fn Node.has_sorted_readers(self) -> Bool {
  every j in 0..@readers.size {
    every i in 0..j { @readers[i].stage <= @readers[j].stage }
  }
}

// Whether a stage is just as it was declared, and hasn't started anything.
pub spec fn Node.is_fresh(self, declared: Stage) -> Bool {
  @work == declared.work
    and @inputs == declared.inputs
    and @progress.next == declared.first
    and @progress.end == declared.end
    and @progress.after_started == 0
    and @progress.running.is_empty()
}

// Whether the two have the same stages, and differ only in their progress.
pub spec fn Needs.has_graph_of(self, other: Needs) -> Bool {
  @nodes.size == other.nodes.size and every stage, node in @nodes {
    node.id == other.nodes[stage].id
      and node.work == other.nodes[stage].work
      and node.inputs == other.nodes[stage].inputs
      and node.readers == other.nodes[stage].readers
  }
}

pub fn Needs.new(graph: Graph) -> Needs {
  claim result.nodes.size == graph.stages.size
  claim every index, stage in graph.stages { result.nodes[index].is_fresh(stage) }
  claim every index, id in graph.ids { result.nodes[index].id == id }

  var nodes = List<Node>()
  for index, stage in graph.stages {
    invariant nodes.size == index and lists_every_input(nodes) and lists_only_inputs(nodes)
    invariant every node in nodes { node.has_sorted_readers() }

    progress = Progress.new(stage.first, stage.end)
    id = graph.ids[index]
    nodes.push(Node { id, work: stage.work, inputs: stage.inputs, readers: [], progress })
    for at, input in stage.inputs {
      invariant every i in 0..index {
        every each in nodes[i].inputs { lists_reader(nodes, i, each) }
      }

      invariant every i in 0..at { lists_reader(nodes, index, stage.inputs[i]) }

      nodes[input.source.index].readers.push(Reader { stage: index, pattern: input.pattern })
    }
  }

  Needs { nodes }
}

// These four make Progress's calls for one stage, and are the only ways to change a Needs.

internal fn Needs.start(edit self, stage: Size, step: Number) -> Span {
  require stage < @nodes.size
  proved require @is_wanted(stage, step)

  passed_over = @nodes[stage].progress.start(step)
  proof needs_shrink(old self, self)
  passed_over
}

pub fn Needs.finish(edit self, stage: Size, step: Number) -> Bool {
  require stage < @nodes.size

  was_running = @nodes[stage].progress.finish(step)
  proof needs_shrink(old self, self)
  was_running
}

pub fn Needs.advance(edit self, stage: Size, step: Number) -> Span? {
  require stage < @nodes.size

  given_up = @nodes[stage].progress.advance(step)
  proof needs_shrink(old self, self)
  given_up
}

pub fn Needs.end_at(edit self, stage: Size, end: Number) -> Span? {
  require stage < @nodes.size

  given_up = @nodes[stage].progress.end_at(end)
  proof needs_shrink(old self, self)
  given_up
}

// Each `next_` method returns the first such number at or after `from`, or `endless` if there's
// none.

pub fn Needs.next_wanted_step(self, stage: Size, from: Number) -> Number {
  require stage < @nodes.size
  claim from <= result and (result == endless or @is_wanted(stage, result))
  claim every step in from..result { not @is_wanted(stage, step) }

  var answers = Answers()
  @find_wanted_step(stage, from, edit answers)
}

pub fn Needs.next_live_step(self, stage: Size, from: Number) -> Number {
  require stage < @nodes.size
  claim from <= result and (result == endless or @is_live(stage, result))
  claim every step in from..result { not @is_live(stage, step) }

  var answers = Answers()
  @find_live_step(stage, from, edit answers)
}

pub fn Needs.next_needed_frame(self, source: Size, from: Number) -> Number {
  require source < @nodes.size
  claim @is_next_needed(source, from, result)

  var answers = Answers()
  @find_needed_frame(source, from, edit answers)
}

pub fn Needs.next_frame_for(self, reader: Reader, from: Number) -> Number {
  require reader.stage < @nodes.size
  claim from == endless or (result == from) == @could_ask(reader, from)

  var answers = Answers()
  @find_frame_for(reader, from, edit answers)
}

// Returns the span of some steps' windows, without the frames that the reader's other live steps
// could ask for. So moving a wide window along by one leaves just one frame.
pub fn Needs.unshared_frames(self, reader: Reader, steps: Span) -> Span {
  require reader.stage < @nodes.size, not steps.is_empty()

  // It's enough for a collection to look at these.
  claim every step in steps.start..steps.end {
    every frame in 0..endless {
      if reader.pattern.covers(step, frame) {
        result.start <= frame < result.end or @could_ask(reader, frame)
      }
    }
  }

  // And it doesn't have to look at a frame again for each step whose window has it.
  claim every step in 0..endless {
    if @is_live(reader.stage, step) and not steps.start <= step < steps.end {
      every frame in result.start..result.end { not reader.pattern.covers(step, frame) }
    }
  }

  pattern = reader.pattern
  frames = pattern.windows(steps)
  var start = frames.start, end = frames.end
  if pattern.overlaps() {
    earlier = Span { start: pattern.first_step_reaching(start), end: steps.start }
    if @last_live_step(reader.stage, earlier) is some(last) { start = pattern.window(last).end }
    next = @next_live_step(reader.stage, steps.end)
    if next < endless { end = min(end, pattern.window(next).start) }
  }

  Span { start, end }
}

// Returns a frame that a step has to wait for, if there is one.
pub fn Needs.missing_input(self, stage: Size, step: Number) -> (StageId, Number)? {
  require stage < @nodes.size
  claim if result is some((source, frame)) {
    @has_stage(source) and @waits_for(stage, step, source.index, frame)
  } else {
    @has_input_for(stage, step)
  }

  for input in @nodes[stage].inputs {
    if @missing_frame(input, step) is some(frame) { return (input.source, frame) }
  }

  none
}

// Returns the stages that have yet to deliver some of a step's input, perhaps with repeats.
pub fn Needs.awaited_sources(self, stage: Size, step: Number) -> List<Size> {
  require stage < @nodes.size
  claim every source in result { source < @nodes.size }
  claim every source: Size { result.has(source) == @awaits(stage, step, source) }

  var sources = List<Size>()
  for at, input in @nodes[stage].inputs {
    invariant every each in @nodes[stage].inputs[..at] {
      every frame in 0..endless {
        if @is_missing(each, step, frame) { sources.has(each.source.index) }
      }
    }

    if @missing_frame(input, step) is not none { sources.push(input.source.index) }
  }

  sources
}

spec fn Needs.is_missing(self, input: Input, step: Int, frame: Int) -> Bool {
  input.source.index < @nodes.size
    and @nodes[input.source.index].progress.is_open(frame)
    and input.pattern.covers(step, frame)
}

// Returns the first frame of one input that a step has to wait for.
fn Needs.missing_frame(self, input: Input, step: Number) -> Number? {
  require input.source.index < @nodes.size
  claim if result is some(frame) {
    frame < endless and @is_missing(input, step, frame)
  } else {
    every frame in 0..endless { not @is_missing(input, step, frame) }
  }

  window = input.pattern.window(step)
  frame = @nodes[input.source.index].progress.next_open(window.start)
  if frame < window.end { frame } else { none }
}

// Sets `holders` to the stages that could still ask for a frame, with each one listed once.
internal fn Needs.find_holders(self, source: Size, frame: Number, edit holders: List<Size>) {
  require source < @nodes.size
  proved require frame < endless
  claim every stage: Size { holders.has(stage) == @may_ask(stage, source, frame) }
  claim every j in 0..holders.size {
    every i in 0..j { holders[i] < holders[j] }
  }

  var answers = Answers()
  holders.clear()
  readers = @nodes[source].readers
  for at, reader in readers {
    invariant every holder in holders {
      @may_ask(holder, source, frame) and at > 0 and holder <= readers[at - 1].stage
    }

    invariant every i in 0..at {
      if @could_ask(readers[i], frame) { holders.has(readers[i].stage) }
    }

    // A stage that reads a source in several patterns has its entries side by side.
    if holders.last() != reader.stage and @find_frame_for(reader, frame, edit answers) == frame {
      holders.push(reader.stage)
    }
  }
}

fn Needs.last_live_step(self, stage: Size, steps: Span) -> Number? {
  require stage < @nodes.size
  claim if result is some(last) { steps.start <= last < steps.end and @is_live(stage, last) }
  claim every step in steps.start..steps.end {
    if @is_live(stage, step) { result is some(last) and step <= last }
  }

  // Where steps end in order, one search settles it.
  var latest = @next_live_step(stage, steps.start), end = steps.end
  if latest >= end { return none }

  // A search only looks forward, so this halves the range that could have a later one.
  while end - latest > 1 {
    decreases end - latest
    invariant steps.start <= latest < end <= steps.end and @is_live(stage, latest)

    // What's been cut off has no live step.
    invariant every step in end..steps.end { not @is_live(stage, step) }

    middle = latest + (end - latest) / 2
    found = @next_live_step(stage, middle)
    if found < end { latest = found } else { end = middle }
  }

  latest
}

fn Needs.find_wanted_step(self, stage: Size, from: Number, edit answers: Answers) -> Number {
  decreases (@nodes.size - stage, 2)
  require stage < @nodes.size
  proved require @agrees_with(answers)
  claim @agrees_with(answers)
  claim from <= result and (result == endless or @is_wanted(stage, result))
  claim every step in from..result { not @is_wanted(stage, step) }

  node = @nodes[stage]
  start = max(from, node.progress.next)
  if start >= node.progress.end { return endless }
  if node.work is :every_step { return start }

  step = if node.inputs.size > 1 {
    @find_needed_frame_once(stage, start, edit answers)
  } else {
    @find_needed_frame(stage, start, edit answers)
  }

  if step < node.progress.end { step } else { endless }
}

fn Needs.find_live_step(self, stage: Size, from: Number, edit answers: Answers) -> Number {
  decreases (@nodes.size - stage, 3)
  require stage < @nodes.size
  proved require @agrees_with(answers)
  claim @agrees_with(answers)
  claim from <= result and (result == endless or @is_live(stage, result))
  claim every step in from..result { not @is_live(stage, step) }

  progress = @nodes[stage].progress

  // Every running step comes before every step that hasn't started.
  if from < progress.next {
    running = progress.next_running(from)
    if running < endless { return running }
  }

  @find_wanted_step(stage, from, edit answers)
}

// allow(deep-input): a search goes only as deep as the longest run of on-demand stages.
fn Needs.find_needed_frame(self, source: Size, from: Number, edit answers: Answers) -> Number {
  decreases (@nodes.size - source, 0)
  require source < @nodes.size
  proved require @agrees_with(answers)
  claim @agrees_with(answers) and @is_next_needed(source, from, result)
  claim terminates

  var first: Number = endless
  for reader in @nodes[source].readers {
    first = min(first, @find_frame_for(reader, from, edit answers))
    if first == from { break }
  }

  first
}

// Paths through the graph meet at a stage with several inputs. Without this, a search would take
// twice as long for each time that the pipeline splits and joins.
fn Needs.find_needed_frame_once(self, source: Size, from: Number, edit answers: Answers) -> Number {
  decreases (@nodes.size - source, 1)
  require source < @nodes.size
  proved require @agrees_with(answers)
  claim @agrees_with(answers) and @is_next_needed(source, from, result)

  if answers.get((source, from)) is some(known) { return known }
  frame = @find_needed_frame(source, from, edit answers)
  answers[(source, from)] = frame
  frame
}

fn Needs.find_frame_for(self, reader: Reader, from: Number, edit answers: Answers) -> Number {
  decreases (@nodes.size - reader.stage, 4)
  require reader.stage < @nodes.size
  proved require @agrees_with(answers)
  claim @agrees_with(answers)
  claim from <= result and (result == endless or @could_ask(reader, result))
  claim every frame in from..result { not @could_ask(reader, frame) }

  step = @find_live_step(reader.stage, reader.pattern.first_step_reaching(from), edit answers)
  if step == endless { endless } else { max(from, reader.pattern.window(step).start) }
}
