test "a window surrounds the step's frame" {
  expect Pattern {}.window(7) == Span { start: 7, end: 8 }
  expect Pattern { before: 2, after: 1 }.window(7) == Span { start: 5, end: 9 }
  expect Pattern { stride: 24, offset: 12 }.window(2) == Span { start: 60, end: 61 }
  expect Pattern { stride: 0, offset: 3 }.window(900) == Span { start: 3, end: 4 }
}

test "a window stops at the first and last frame numbers" {
  expect Pattern { before: 2, after: 2 }.window(0) == Span { start: 0, end: 3 }
  expect Pattern { offset: -5 }.window(1).is_empty()
  expect Pattern { after: endless }.window(4) == Span { start: 4, end: endless }
  expect Pattern { stride: endless }.window(endless - 1).is_empty()
}

test "a frame between two windows is reached by the later one" {
  thumbnails = Pattern { stride: 24, after: 1 }
  expect thumbnails.first_step_reaching(25) == 1
  expect thumbnails.first_step_reaching(26) == 2
  expect Pattern { stride: 0 }.first_step_reaching(1) == endless
}

test "an input runs out by its stride and offset" {
  expect Pattern { before: 2, after: 2 }.runs_out_at(100) == 100
  expect Pattern { stride: 10, offset: 3 }.runs_out_at(each(84..=93)) == 9
  expect Pattern { offset: 12 }.runs_out_at(10) == 0
  expect Pattern { offset: -5 }.runs_out_at(0) == 5
  expect Pattern { offset: -endless }.runs_out_at(endless) == endless
}

test "an input with no gaps lasts until a window has had the last frame, if any does" {
  ahead = Pattern { offset: 12, before: 8 }
  expect ahead.runs_out_at(4) == 0 and ahead.runs_out_at(each(5..=13)) == 1
  expect Pattern { before: 2 }.runs_out_at(0) == 0
  expect Pattern { stride: 4, offset: 3, before: 3 }.runs_out_at(each(5..=8)) == 2
  expect Pattern { stride: 4, offset: 3, before: 2 }.runs_out_at(7) == 1
  widest = Pattern { stride: endless, offset: endless, before: endless, after: endless }
  expect widest.runs_out_at(each(1, endless)) == 1
}

test "windows overlap when they're wider than the stride" {
  expect Pattern { stride: 3, before: 1, after: 2 }.overlaps() and Pattern { stride: 0 }.overlaps()
  expect not Pattern { stride: 3, before: 1, after: 1 }.overlaps() and not Pattern {}.overlaps()
}
