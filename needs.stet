// Works out which frames could still be asked for, from the stages' patterns and progress.
//
// No set of frames is ever stored. Every question has the form "what's the first one at or after
// this number?". Since a later step never has an earlier window, a stage can answer that by putting
// one such question to each of its readers. So the answer is exact, and its cost doesn't depend on
// the length of the film, the width of a window or the size of a stride.
//
// A step is *wanted* if it hasn't started and is still worth starting, and *live* if it's wanted or
// running. A frame is *needed* if it's in the window of a live step.
import ./graph { Graph, Input, Work }
import ./pattern { Number, Pattern, endless }
import ./progress { Progress }

// An input, as its source sees it.
pub data Reader { stage: Size, pattern: Pattern }

pub data Node { work: Work, inputs: List<Input>, readers: List<Reader>, progress: Progress }

// A stage's readers all come after it in the list.
pub data Needs { nodes: List<Node> }

// The answers that one search has found so far, by stage and starting frame.
type Answers = Map<(Size, Number), Number>

pub fn Needs.new(graph: Graph) -> Needs {
  var nodes = List<Node>()
  for index, stage in graph.stages {
    for input in stage.inputs {
      nodes[input.source.index].readers.push(Reader { stage: index, pattern: input.pattern })
    }

    progress = Progress.new(stage.first, stage.end)
    nodes.push(Node { work: stage.work, inputs: stage.inputs, readers: [], progress })
  }

  Needs { nodes }
}

// Each of these four returns the first such number at or after `from`, or `endless` if there's
// none.

pub fn Needs.next_wanted_step(self, stage: Size, from: Number) -> Number {
  var answers = Answers()
  @find_wanted_step(stage, from, edit answers)
}

pub fn Needs.next_live_step(self, stage: Size, from: Number) -> Number {
  var answers = Answers()
  @find_live_step(stage, from, edit answers)
}

pub fn Needs.next_needed_frame(self, source: Size, from: Number) -> Number {
  var answers = Answers()
  @find_needed_frame(source, from, edit answers)
}

pub fn Needs.next_frame_for(self, reader: Reader, from: Number) -> Number {
  var answers = Answers()
  @find_frame_for(reader, from, edit answers)
}

// Sets `holders` to the stages that could still ask for a frame, with each one listed once.
pub fn Needs.find_holders(self, source: Size, frame: Number, edit holders: List<Size>) {
  var answers = Answers()
  holders.clear()
  for reader in @nodes[source].readers {
    // A stage that reads a source in several patterns has its entries side by side.
    if holders.last() != reader.stage and @find_frame_for(reader, frame, edit answers) == frame {
      holders.push(reader.stage)
    }
  }
}

fn Needs.find_wanted_step(self, stage: Size, from: Number, edit answers: Answers) -> Number {
  node = @nodes[stage]
  start = max(from, node.progress.next)
  if start >= node.progress.end { return endless }
  if node.work is :every_step { return start }

  step = if node.inputs.size > 1 {
    @find_needed_frame_once(stage, start, edit answers)
  } else {
    @find_needed_frame(stage, start, edit answers)
  }

  if step < node.progress.end { step } else { endless }
}

fn Needs.find_live_step(self, stage: Size, from: Number, edit answers: Answers) -> Number {
  progress = @nodes[stage].progress

  // Every running step comes before every step that hasn't started.
  if from < progress.next {
    running = progress.next_running(from)
    if running < endless { return running }
  }

  @find_wanted_step(stage, from, edit answers)
}

fn Needs.find_needed_frame(self, source: Size, from: Number, edit answers: Answers) -> Number {
  var first: Number = endless
  for reader in @nodes[source].readers {
    first = min(first, @find_frame_for(reader, from, edit answers))
    if first == from { break }
  }

  first
}

// Paths through the graph meet at a stage with several inputs. Without this, a search would take
// twice as long for each time that the pipeline splits and joins.
fn Needs.find_needed_frame_once(self, source: Size, from: Number, edit answers: Answers) -> Number {
  if answers.get((source, from)) is some(known) { return known }
  frame = @find_needed_frame(source, from, edit answers)
  answers[(source, from)] = frame
  frame
}

fn Needs.find_frame_for(self, reader: Reader, from: Number, edit answers: Answers) -> Number {
  step = @find_live_step(reader.stage, reader.pattern.first_step_reaching(from), edit answers)
  if step == endless { endless } else { max(from, reader.pattern.window(step).start) }
}
