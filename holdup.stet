// Says what holds a stage up.
part of collector

pub data NamedStage { stage: StageId, name: Text }

// The stages *involved* are the one that was asked about, those that it depends on, those that they
// depend on, and so on. The answer is the first case that applies, and a list is in the order that
// the stages were added.
pub type Holdup =
  | finished                  // The stage is done, and has no running step.
  | collect                   // A collection would free a frame of a full stage that's involved.
  | busy(List<NamedStage>)    // These are involved, and have a running step or could start one.
  | jammed(List<NamedStage>)  // These are involved and full. Raise a limit, or give up some steps.

// Says what holds a stage up. It takes time for each frame of the full stages that are involved.
pub fn Collector.holdup(self, stage: StageId) -> Holdup {
  @check_id(stage)
  if @next_step(stage) is none and not @is_busy(stage.index) { return :finished }

  is_involved = @find_involved(stage.index)
  var busy = List<NamedStage>(), full = List<NamedStage>()
  for index, node in @needs.nodes {
    if not is_involved[index] { continue }
    named = NamedStage { stage: node.id, name: @streams[index].name }
    if @is_busy(index) { busy.push(named) }
    if @would_start(node.id) is :full {
      if @streams[index].has_unneeded(@needs, index) { return :collect }
      full.push(named)
    }
  }

  if busy.is_empty() { :jammed(full) } else { :busy(busy) }
}

fn Collector.is_busy(self, stage: Size) -> Bool {
  require stage < @needs.nodes.size

  node = @needs.nodes[stage]
  not node.progress.running.is_empty() or @would_start(node.id) is :started(_)
}

// Says for each stage whether it's involved in holding `first` up. Dependencies run both upstream
// and downstream, so they have loops though the graph has none. Each stage is visited once.
fn Collector.find_involved(self, first: Size) -> List<Bool> {
  require first < @needs.nodes.size
  claim result.size == @needs.nodes.size

  var is_involved = List.filled(@needs.nodes.size, false)
  var unvisited: List<Size> = [first]
  while unvisited.pop() is some(stage) {
    decreases (is_involved.count(is_found => not is_found), unvisited.size)

    if is_involved[stage] { continue }
    is_involved[stage] = true
    unvisited += @dependencies(stage)
  }

  is_involved
}

// Returns the stages that one depends on directly.
fn Collector.dependencies(self, stage: Size) -> List<Size> {
  require stage < @needs.nodes.size

  match @would_start(@needs.nodes[stage].id) {
    :waiting(_) => @needs.awaited_sources(stage, @needs.next_wanted_step(stage, 0))
    :full => @streams[stage].holders(@needs, stage)
    :started(_) | :done => []
  }
}
