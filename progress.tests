test "progress only moves forward" {
  var progress = Progress.new(10, 50)
  expect progress.advance(20) == Span { start: 10, end: 20 }
  expect progress.advance(19) is none and progress.next == 20
  expect progress.advance(20) is some(repeated) and repeated.is_empty()
  expect progress.advance(99) == Span { start: 20, end: 50 }
}

test "the end only moves closer" {
  var progress = Progress.new(10, endless)
  expect progress.end_at(30) == Span { start: 30, end: endless }
  expect progress.end_at(31) is none and progress.end == 30
  expect progress.end_at(0) == Span { start: 10, end: 30 }
}

test "steps finish in any order, and only once" {
  var progress = Progress.new(0, 10)
  expect progress.start(2) == Span { start: 0, end: 2 }
  for step in [3, 7] { _ = progress.start(step) }
  expect progress.finish(3) and not progress.finish(3) and not progress.finish(8)
  expect progress.next_running(0) == 2 and progress.next_running(3) == 7
  expect progress.next_running(8) == endless
}

test "a running step outlasts an advance and an early end" {
  var progress = Progress.new(0, 10)
  _ = progress.start(4)
  _ = progress.advance(9)
  _ = progress.end_at(0)
  expect progress.next_running(0) == 4
}

test "a step that's only given up or passed over wasn't started" {
  var progress = Progress.new(3, 50)
  _ = progress.advance(5)
  expect progress.after_started == 0
  _ = progress.start(7)
  _ = progress.finish(7)
  _ = progress.advance(20)
  _ = progress.end_at(0)
  expect progress.after_started == 8
}
