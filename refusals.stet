// Why a call can be refused, and how a refused frame comes back.
part of collector

// A call that's refused changes nothing.
pub type Refusal =
  | takes_back_progress
  | not_running
  | outside_pattern
  | not_ready
  | too_many_bytes
  | below_places_used

Refusal is Shown {
  fn text(self) -> Text {
    match self {
      :takes_back_progress => "a stage can't take back its progress"
      :not_running => "that step isn't running"
      :outside_pattern => "none of the stage's remaining steps may ask for that frame"
      :not_ready => "that frame hasn't been delivered yet"
      :too_many_bytes => "the sizes of the frames would add up to more than an Int can hold"
      :below_places_used => "the stage is using more places than that limit allows"
    }
  }
}

// What became of the frame that was given to `deliver`. It's a result and not a failure, so that a
// frame can't be carried off to some distant `catch` and dropped there.
pub type Delivery<T: Owned> = stored | refused(Refusal, T)

// Turns a refusal into a failure and drops its frame, for a caller that doesn't want it back.
pub fn Delivery.or_fail(take self) fails Refusal {
  claim match old self {
    :stored => succeeds
    :refused(reason, _) => fails failure and failure == reason
  }

  if self is :refused(reason, _) { fail reason }
}
