// What a pipeline declares before it runs: its stages, and how each one reads from the others.
import siphash

import ./pattern { Number, Pattern, endless }

// Names a stage, and also the stream of frames that it makes. It belongs to any graph that has a
// stage with the same name at the same position. It holds just a hash of that name, since copying
// and comparing the name itself would slow every call.
pub type StageId { internal index: Size, name_hash: u64 }

StageId is Equal

// Which steps a stage does. Step n makes frame n of the stage's own stream, if it makes anything.
pub type Work =
  | every_step  // Each step matters for its own sake, as when it writes a file.
  | on_demand   // A step matters only while another stage could ask for the frame that it makes.

// A stage may list a source more than once, to read it in several patterns.
pub data Input { source: StageId, pattern: Pattern = Pattern {} }

// How many places a stage may use. It uses one for each of its running steps, and one for each
// frame of its own in memory.
pub type Limit = Int where it >= 0

// A stage's steps run from `first` up to but not including `end`.
pub data Stage {
  name: Text,
  work: Work,
  inputs: List<Input> = [],
  first: Number = 0,
  end: Number = endless,
  limit: Limit? = none,
}

pub type Graph { internal readonly stages: List<Stage>, internal readonly ids: List<StageId> }
  where ids.size == stages.size
  claim every index, id in @ids { id.index == index }
  claim every index, stage in @stages {
    every input in stage.inputs {
      input.source.index < index and @ids[input.source.index] == input.source
    }
  }

pub fn Graph.new() -> Graph {
  claim result.stages.is_empty()

  Graph { stages: [], ids: [] }
}

// Adds a stage. It can only read from stages that were added before it, so a graph has no loops.
pub fn Graph.add(edit self, take stage: Stage) -> StageId {
  claim @stages == old @stages + [old stage] and result.index == old @stages.size
  claim @ids == old @ids + [result]

  if stage.inputs.any(input => @ids.get(input.source.index) != input.source) {
    panic("a stage's input comes from another graph")
  }

  // The key is fixed, so that graphs that are declared alike share their ids.
  id = StageId { index: @stages.size, name_hash: siphash.siphash([0; 16], stage.name) }
  @stages.push(stage)
  @ids.push(id)
  id
}
