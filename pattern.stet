// Which frames of its input each step of a stage may ask for.

// One more than the last frame number. It leaves room to add offsets to a number within an Int.
pub const endless = 1 << 61

// The number of a frame or a step, or `endless` for the end of something that has none.
pub type Number = Int where 0 <= it <= endless
pub type Offset = Int where -endless <= it <= endless

// The numbers from `start` up to but not including `end`.
pub data Span { start: Number, end: Number }

pub fn Span.is_empty(self) -> Bool { @start >= @end }

// The span of one number. It's empty for `endless`, which isn't a frame or a step.
internal fn Span.only(number: Number) -> Span {
  Span { start: number, end: min(number + 1, endless) }
}

pub spec fn includes(spans: [Span], number: Int) -> Bool {
  any span in spans { span.start <= number < span.end }
}

// Step n may ask for frame `n * stride + offset`, and for the `before` and `after` frames on each
// side of it. With a stride of 0, every step asks for the same frames.
pub data Pattern { stride: Number = 1, offset: Offset = 0, before: Number = 0, after: Number = 0 }

pub spec fn Pattern.covers(self, step: Int, frame: Int) -> Bool {
  center = step * @stride + @offset
  center - @before <= frame <= center + @after
}

pub spec fn Pattern.is_first_to_cover(self, step: Int, frame: Int) -> Bool {
  @covers(step, frame) and every earlier in 0..step { not @covers(earlier, frame) }
}

// Whether a step's own frame is at or past its source's end. But windows that leave no gaps are
// meant to see every frame, so the first one that has the last frame hasn't run out.
pub spec fn Pattern.has_run_out(self, step: Int, end: Int) -> Bool {
  step * @stride + @offset >= end
    and not (@before + 1 + @after >= @stride and end > 0 and @is_first_to_cover(step, end - 1))
}

// Returns the frames that a step may ask for, apart from any whose numbers can't exist.
pub fn Pattern.window(self, step: Number) -> Span {
  claim never panics
  claim every frame in 0..endless { (result.start <= frame < result.end) == @covers(step, frame) }

  center = i128(step) * i128(@stride) + i128(@offset)
  Span { start: clip(center - i128(@before)), end: clip(center + i128(@after) + 1) }
}

// Returns the frames from the first step's window to the last one's.
internal fn Pattern.windows(self, steps: Span) -> Span {
  require not steps.is_empty()
  claim every step in steps.start..steps.end {
    every frame in 0..endless {
      if @covers(step, frame) { result.start <= frame < result.end }
    }
  }

  Span { start: @window(steps.start).start, end: @window(steps.end - 1).end }
}

// Returns the first step whose window includes `frame` or lies after it, or `endless` if none does.
internal fn Pattern.first_step_reaching(self, frame: Number) -> Number {
  claim never panics
  claim every step in 0..endless {
    (step >= result) == (step * @stride + @offset + @after >= frame)
  }

  distance = frame - @offset - @after
  if distance <= 0 { return 0 }
  if @stride == 0 { return endless }

  // Most strides are 1, and a division is the slowest part of a search.
  min(if @stride == 1 { distance } else { distance.ceil_div(@stride) }, endless)
}

// Returns the first step that has run out, or `endless` if there's none.
internal fn Pattern.runs_out_at(self, end: Number) -> Number {
  claim every step in 0..endless { (step >= result) == @has_run_out(step, end) }

  // This is the first step whose own frame is at or past the end. `first_step_reaching` goes by a
  // window's last frame, which is the step's own once there are none after it.
  past = Pattern { ..self, after: 0 }.first_step_reaching(end)
  if @leaves_gaps() or end == 0 or past == endless { return past }

  // This step's window reaches the last frame, so no later one can be the first to have it.
  is_first_to_have_it = @window(past).start < end and @first_step_reaching(end - 1) == past
  if is_first_to_have_it { past + 1 } else { past }
}

// Whether there are frames between neighboring steps' windows.
fn Pattern.leaves_gaps(self) -> Bool { @before + 1 + @after < @stride }

// Whether neighboring steps ask for some of the same frames.
internal fn Pattern.overlaps(self) -> Bool { @before + @after >= @stride }

fn clip(number: i128) -> Number {
  if number < 0 { 0 } else if number > endless { endless } else { Int(number) }
}
