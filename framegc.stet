// A collector for media pipelines, which frees the numbered frames that no stage can ask for again.

pub module

must be proved
must only panic explicitly
must terminate

import ./collector
import ./graph
import ./pattern
import ./stream

pub const endless = pattern.endless

pub type Number = pattern.Number
pub type Offset = pattern.Offset
pub type Span = pattern.Span
pub type Pattern = pattern.Pattern
pub type StageId = graph.StageId
pub type Work = graph.Work
pub type Input = graph.Input
pub type Limit = graph.Limit
pub type Stage = graph.Stage
pub type Graph = graph.Graph
pub type Collector<T: Owned> = collector.Collector<T>
pub type FrameId = stream.FrameId
pub type Start = collector.Start
pub type Refusal = collector.Refusal
pub type Delivery<T: Owned> = collector.Delivery<T>
pub type Freed<T: Owned> = stream.Freed<T>
pub type Collection<T: Owned> = collector.Collection<T>
pub type Holding = collector.Holding
pub type NamedStage = collector.NamedStage
pub type Holdup = collector.Holdup
