# framegc
A collector for media pipelines. Stages ask for frames by number, so nothing points at a frame. From
each stage's window, stride and progress, this package works out which frames no stage can ever ask
for again. It frees those, cancels the upstream work that would have made more of them, and names
the stage that holds the most memory. It can limit each stage's frames, and say what holds a stage
up. It has no threads and does no input or output: your program runs the stages.

Add it with `stet add PATH/TO/framegc lab/framegc`, and then:

```stet
import lab/framegc { Collector, Graph, Input, Pattern, Stage }

fn main() {
  var graph = Graph.new()
  scan = graph.add(Stage { name: "scan", work: :on_demand })
  sparse = Input { source: scan, pattern: Pattern { stride: 24 } }
  thumbnails = graph.add(Stage { name: "thumbnails", work: :every_step, inputs: [sparse], end: 3 })
  var frames = Collector<Text>.new(graph)

  // Only frames 0, 24 and 48 are scanned.
  while frames.start(scan) is :started(number) {
    frames.deliver(scan, number, "the pixels of frame {number}", bytes: 50_000_000).or_fail()
  }

  if frames.top_holder() is some(top) { Console.print("{top.name} holds {top.frames} frames") }

  while frames.start(thumbnails) is :started(step) {
    if frames.get(thumbnails, scan, step * 24) is some(frame) { Console.print("shrank {frame}") }
    frames.finish(thumbnails, step)
    for freed in frames.collect().freed { Console.print("freed frame {freed.number}") }
  }
}
```

demo/main.stet is a whole lab, with a stall and a cancellation. Build it with
`stet build demo/main.stet -o tmp/demo`.

## Declaring a pipeline
A stage does numbered steps, from `first` (0) up to but not including `end` (`endless`, which is
2^61). Step n may make frame n of the stage's own stream. For each input, it may ask for frame
`n * stride + offset`, and for `before` and `after` more on each side.

| To read | Pattern |
|-|-|
| Each frame in turn | `Pattern {}` |
| Two frames on each side too | `Pattern { before: 2, after: 2 }` |
| One frame in 24, from frame 12 | `Pattern { stride: 24, offset: 12 }` |
| Frame 5 at every step | `Pattern { stride: 0, offset: 5 }` |

An `:every_step` stage does all of its steps, as one that writes files must. An `:on_demand` stage
does only those whose frames some other stage could still ask for. A stage doesn't end by itself
when its input does, so give each `:every_step` stage an `end`, or call `end_film` when you learn
the film's length (see A reel of unknown length).

## Running it
| Call | What it does |
|-|-|
| `start(stage)` | Starts the next wanted step, or says which frame it's `:waiting` for, or that the stage is `:full` or `:done`. Several steps may run at once, and end in any order. |
| `next_step(stage)` | Says which step that would be. |
| `get(stage, source, number)` | Lends a frame, or returns none if it will never exist. It fails if the frame is outside what the stage could still ask for, or is yet to come. |
| `deliver(stage, step, frame, bytes)` | Ends a step, and returns `:stored`. If the step isn't running or the bytes don't fit, it returns `:refused(reason, frame)`, with your frame as it was. |
| `finish(stage, step)` | Ends a step with no frame. |
| `advance(stage, step)` | Gives up the unstarted steps before this one. It fails if that's a step back. |
| `end_at(stage, end)` | Gives up the unstarted steps from this one on. It fails if that would add steps. |
| `end_film(stage, end)` | Does the same, and also ends the stages downstream where their input runs out. It fails just when `end_at` would. |
| `collect()` | Hands back the `freed` frames, to drop or reuse, and lists the running steps that are `canceled`. Stop those, and `finish` them to release their input. |
| `top_holder()`, `holdings()` | Names the stage that holds the most bytes, or ranks them all. |
| `held_bytes` | The size of all the frames in memory. |
| `limit(stage)`, `places_used(stage)` | Says how many places the stage may use, if it has a limit, and how many it's using. |
| `set_limit(stage, limit)` | Changes the limit in this collector alone, or removes it if given `none`. It fails with `:below_places_used` if the stage is using more. |
| `holdup(stage)` | Says what holds the stage up, and changes nothing. |

The compiler won't let you ignore what `deliver` returns. `.or_fail()` drops a refused frame and
fails with the reason, as the example does. If your frames come from a pool, take the frame back:

    if frames.deliver(scan, step, buffer, bytes) is :refused(_, unused) { pool.push(unused) }

To share a collector between workers, put it behind a port, as tests/workers.tests does.

## A reel of unknown length
Declare the stages with no `end`. When the scanner runs out, call `end_film` with the number of
frames on the reel, and keep running until every stage is finished. Here the reel turns out to have
100, so archive does 100 steps and thumbnails does 5.

```stet
import lab/framegc { Collector, Graph, Input, Pattern, Stage }

// This stands for a scanner, which returns none when the reel runs out.
fn scan_frame(number: Int) -> Text? {
  if number < 100 { "the pixels of frame {number}" } else { none }
}

fn main() {
  var graph = Graph.new()
  scan = graph.add(Stage { name: "scan", work: :on_demand, limit: 8 })
  each_frame = Input { source: scan }
  archive = graph.add(Stage { name: "archive", work: :every_step, inputs: [each_frame] })
  sparse = Input { source: scan, pattern: Pattern { stride: 24 } }
  thumbnails = graph.add(Stage { name: "thumbnails", work: :every_step, inputs: [sparse] })
  var frames = Collector<Text>.new(graph)
  var archived = 0, shrunk = 0

  while [scan, archive, thumbnails].any(stage => frames.holdup(stage) is not :finished) {
    while frames.start(scan) is :started(number) {
      if scan_frame(number) is some(pixels) {
        frames.deliver(scan, number, pixels, bytes: 50_000_000).or_fail()
      } else {
        frames.end_film(scan, number)
        frames.finish(scan, number)
      }
    }

    while frames.start(archive) is :started(step) {
      archived += 1
      frames.finish(archive, step)
    }

    while frames.start(thumbnails) is :started(step) {
      shrunk += 1
      frames.finish(thumbnails, step)
    }

    _ = frames.collect()
  }

  Console.print("archived {archived} frames, and made {shrunk} thumbnails")
}
```

- Call `end_film` before you `finish` the step that found no film. Otherwise another worker could
  start a reader's step for that frame in between.
- If several workers run out, each can call it. The earliest end stands, and a later one fails with
  `:takes_back_progress`, which that worker can ignore.
- An on-demand scan skips the frames that nobody wants, so the step that finds no film may be some
  way past the reel's end. Give the scanner's own count if it has one.

### How the end is carried
An input *counts* if its stride isn't 0, and its source is the stage that you named or another that
the end reaches. The end reaches each stage that has such an input, on demand or not. The input
*runs out* at the first step from 0 for which `step * stride + offset` is at or past its source's
end. The stage then ends where the last of those inputs runs out, unless it ends sooner already.

Windows play one part. If `before + 1 + after` is at least the stride, the input *leaves no gaps*.
It then doesn't run out until after the first step whose window has its source's last frame, which
is the one just before the end. If that end is 0, or no window has that frame, this changes nothing.

The readers of the stage that you named go by the end that you gave. Any other stage may have made
frames before it was ended sooner. So its readers take its end to be the later of its own end and
the step after the last one that it ever started, though never later than where its input runs out.
A step that was only given up or passed over wasn't started. If denoise makes 50 frames and you
retire it by `end_at(denoise, 0)`, ending the film at scan's 100 leaves its readers all 50.

| If scan ends at 100, a stage that reads it with | Ends at |
|-|-|
| `Pattern {}`, with or without a window | 100 |
| `Pattern { stride: 24 }` | 5 |
| `Pattern { stride: 24, offset: 12, before: 12, after: 11 }` | 5, since step 4 is the first to cover frame 99 |
| The same with `after: 10`, which leaves gaps | 4 |
| `Pattern { offset: 12 }` | 88 |
| Two inputs, at offsets of 12 and -5 | 105 |
| `Pattern { stride: 0, offset: 5 }` | The end that it had, so give it one of its own |

Running steps carry on, and it's the next collection that frees frames and cancels work.

### Sources of different lengths
**Ending the film on the shorter of two sources cuts the longer.** Each call of `end_film` counts
only the inputs that it reaches, and the earliest end stands. Say that mix reads 100 frames of
picture and 90 of sound. If you end the film on both, in either order, mix does 90 steps, and
picture's last ten frames go unread. To keep them, end the shorter source alone, and end the film on
the longer:

    frames.end_at(sound, 90)
    frames.end_film(picture, 100)

Mix then does 100 steps, and `get` returns none for the sound that's missing. A stage that reads
only sound is reached by neither call, so end that one yourself.

## Limiting memory
Without a limit, a fast stage runs as far ahead as it can. Declare it with `limit: 8`, and it has
eight *places*. It uses one for each of its running steps, canceled or not, and one for each frame
of its own in memory. A place is released when a step ends with no frame, or a collection frees the
frame. So a delivery is never refused for want of a place, and a pool of eight buffers is enough.

When a step could start but has no place, `start` answers `:full` and changes nothing. Treat that
like `:waiting`: run the other stages, collect, and try again.

### Choosing a limit
Give one to every stage that makes frames. The frames in memory then never outnumber those limits'
sum. A stage needs a place for each of its frames that have to be in memory together:

| How the stage is read | Smallest limit |
|-|-|
| Each frame in turn, or one in 24 | 1 |
| With a window | `before + 1 + after`, so 5 for two frames on each side |
| By two paths that join, at offsets of 0 and 12 | 13, since the frames between them are still to be read |

Work from the readers' patterns, and not the stage's own. Then add a place for each extra worker on
the stage or its readers, and a few more so that it can work ahead while they read.

### What holds a stage up
A waiting stage depends on each stage that has yet to deliver some of its next step's input. A full
stage depends on each that could ask for one of its frames in memory. `holdup` follows those links
from the stage that you ask about, and gives the first answer that applies to the stages it reaches:

| Answer | Meaning | What to do |
|-|-|-|
| `:finished` | Your stage is done, and has no running step. | Nothing. |
| `:collect` | A full one has a frame that the next collection would free. | Call `collect`. |
| `:busy(stages)` | These have a running step, or could start one. | Let them work. In a stall, look at their workers, since the top holder may only be waiting for them. |
| `:jammed(stages)` | None of them can move, and these are full. | Raise their limits, or give up steps by `advance`, `end_at` or `end_film`. Waiting won't help. |

**A reader that never ends can hide a jam.** An `:every_step` stage with no end that reads one fixed
frame, by a stride of 0, can always start another step. So `holdup` goes on answering `:busy` with
that reader, though its work releases no place and your stage may be stuck for good. Ending the film
doesn't reach such a reader, so it needs an end of its own. The jam shows once it has finished.

A list has each stage once, in the order of declaration, with its id as `stage` and its `name`.

### Getting out of a jam
Four places are too few for a window of five. This program gives each stage in a jam one more place,
until the jam clears. Yours should stop at the memory that it can spare, since some pipelines need
more and more, as when paths with different strides join.

```stet
import lab/framegc { Collector, Graph, Input, Pattern, Stage }

fn main() {
  var graph = Graph.new()
  scan = graph.add(Stage { name: "scan", work: :on_demand, end: 100, limit: 4 })
  nearby = Input { source: scan, pattern: Pattern { before: 2, after: 2 } }
  denoise = graph.add(Stage { name: "denoise", work: :every_step, inputs: [nearby], end: 100 })
  var frames = Collector<Text>.new(graph)

  loop {
    while frames.start(scan) is :started(number) {
      frames.deliver(scan, number, "the pixels of frame {number}", bytes: 50_000_000).or_fail()
    }

    if frames.start(denoise) is :started(step) { frames.finish(denoise, step) }

    match frames.holdup(denoise) {
      :finished => break
      :collect => _ = frames.collect()
      :busy(_) => {}
      :jammed(stages) => for full in stages {
        limit = frames.places_used(full.stage) + 1
        Console.print("{full.name} is jammed, so its limit goes up to {limit}")
        frames.set_limit(full.stage, limit)
      }
    }
  }
}
```

## Speed
Starting a step, delivering its frame and collecting take 0.1 to 0.2 µs together, over twelve hours
of film. That's under 0.3 µs with a million frames held behind a stalled stage, and doesn't grow
with a window or a stride. It does grow with the graph: 4 µs with 1,000 readers of one stream, and
30 to 70 µs with 1,000 on-demand stages in a row. (100,000 in a row work, and a million overflow the
stack.) `holdings` and `top_holder` look at every frame in memory. test/overnight.stet prints these
times.

You can start all of a film's steps and share them out among workers. With a million running, a step
takes 0.5 µs if eight workers each have a reel, and about 2 µs if they end in random order. Going
backward with a window of 100,001 takes 1 µs. test/any_order.stet prints these times.

A `:full` answer takes about 10 ns, with eight frames held or a million. `holdup` visits each stage
once, with a few searches for its next step and for each frame of a full one. It takes 0.3 µs with
eight such frames however long the film is, and 20 ms with a million. Through on-demand stages that
split and join, it takes 0.2 ms for 60 (which is 2^60 paths) and 70 ms for 1,000. test/limited.stet
prints these times.

`end_film` looks at each stage and input, and makes no search. It takes about 20 ns with two stages,
however long the film is and however many frames are held. Through stages that split and join, it
takes 1 µs for 60, 20 µs for 1,000 and 50 ms for a million. test/ending.stet prints these times. The
next collection looks at each frame in memory from the window of the first step that was given up.

One other call costs more with a wider window. If you `advance` an on-demand stage past steps that
nobody wants, the next collection looks at each frame in memory that those steps cover and its
wanted ones don't. With a window of 10,001 that took 0.4 ms each time. `start` passes over such
steps by itself, and `end_at(stage, 0)` retires a stage for good.

At worst, one search doubles in time and memory with each on-demand stage. That takes a row of them
which each read the one before at offsets that are far apart, such as 0 and 2^k for stage k. With 20
of those, a `next_step` took up to 0.8 s and 100 MB, and with 22 it took up to 3.3 s and 330 MB. Any
call but `end_film` may search, including `holdup`. No exact answer is known to avoid this in
general, since whether such a row needs a frame is the subset-sum problem. A plain window, or paths
that split and join at the same frames, don't have this cost.

### Large frames
A frame stays in one place while it's held, so a step's time doesn't grow with the size of the other
frames. But one that keeps its pixels in a fixed array is moved, byte by byte, as it's delivered and
freed. A minute of HD (1,440 frames of 6,220,800 bytes) takes 1 to 2 s, with a limit of 1 or of 100.
test/large_frames.stet prints these times. A minute of 4K (24,883,200 bytes) takes about 9 s.

Such a frame also passes through your own functions' stack, which is 64 MiB unless you build with
`--stack`. That has room for two 4K frames at once, and for no 8K one. A development build, such as
`stet run` makes, puts more copies there, and `collect` takes one of the two. It can run a program
that handles one 4K frame at a time, but not one that takes them back for a pool.

To avoid both that limit and the moves, use a `Collector<Box<Frame>>`, or keep the pixels in a
`List`. Build a large frame right inside the call, as in `Box.of(Frame { pixels: [0; size] })`, to
keep it off the stack.

## What's proved
These hold for every graph, every frame number and every order of calls, as long as no call panics
(see Where the proofs stop).

- **No frame is lost.** Once a frame is delivered, a stage that may ask for it gets that very frame
  from `get`, whatever calls came between. Once no stage could ask for a frame, none ever can again.
- **A refused frame comes back.** `deliver` either stores the frame, or returns that very frame and
  stores nothing.
- **No frame is kept too long.** A collection frees exactly the frames that no stage could ask for,
  and hands each back once, as it was delivered. So after one, all that's in memory is covered by
  the pattern of some step that's running or still wanted, however long a stage stalls.
- **Just the needless work is canceled.** A collection reports each running step of an `:on_demand`
  stage whose frame no stage could ask for, once, and no other step.
- **"Could ask" follows the graph that you declared,** with every input and no others, and with the
  needs that pass through on-demand stages. No call changes a stage's inputs, `work` or name.
- **Progress only moves forward.** `advance` and `end_at` fail exactly when asked to take it back.
  `finish` and `deliver` succeed exactly when the step is running and the bytes fit. Apart from
  `end_film`, a call changes only its own stage's progress, as the table above says. One that's
  refused gives a true reason, and changes nothing.
- **The film ends as "How the end is carried" says.** `end_film` fails just when `end_at` would.
  Otherwise your stage ends where you said. Each stage that the end reaches gives up just the steps
  at which all of its inputs that count have run out, and never starts one of those. No other
  stage's end changes, and no running step, frame or limit. No end moves later.
- **A retired stage keeps its readers.** Say that a stage which the end reaches has a frame in
  memory, or is making it, from before its input runs out. Ending the film takes away no step whose
  `step * stride + offset` is at or before that frame, from any reader whose stride isn't 0.
- **A reel keeps its last frames.** Where an input counts and leaves no gaps, ending the film never
  takes away the first step, counting from 0, to cover any frame before its source's end.
- **The answers are exact.** `next_step` and `start` choose the first wanted step, and `start` waits
  just when some of that step's input is still to come. `get` gives a frame, none or a refusal as
  the table says.
- **A stage never uses more places than its limit.** `start` answers `:full` just when the step has
  its input and no place is left, and then changes nothing. Only `set_limit` changes a limit, and it
  fails just when that's below the places in use. It touches no frame, step or other stage's limit.
- **`holdup` is exact.** It gives the first answer in its table that applies, and lists just the
  stages that the table says, once each and in order.
- **A jam is real, and a standstill is explained.** A jammed stage can't start, whatever is started,
  ended or collected, until `set_limit`, `advance`, `end_at` or `end_film` is called. When nothing
  can start, end or be freed, each stage that isn't done is jammed. A jam always lists at least one
  stage.
- **A collector takes just its graph's ids.** No call returns if it's given an id that isn't equal
  to one that `add` returned for that graph, and no stage is added with such an input. The check
  that the calls make passes each of the graph's own, and the collector hands out no others. Which
  ids are equal is only tested.
- **Memory is counted correctly.** `held_bytes` is the sum of the sizes of the frames in memory.
  `holdings` counts what each stage could ask for and ranks the stages, and no stage holds more than
  `top_holder`.
- **No call runs forever, and no index or sum goes out of range.** The one exception is the count of
  a stage's frames in `holdings`, which would overflow at 2^63.

The main claims are in collector.stet, holdings.stet, limits.stet, holdup.stet, ending.stet and
proved.stet, and needs.stet defines "could ask". proofs/suspects.stet explains why a collection can
look at so few frames and miss none, and proofs/jams.stet why a jam lasts.

## Where the proofs stop
- They're checked for the frame types that this project uses, and those in proved.stet for `Int`.
  They assume that Stet's own libraries work as they say, and that memory doesn't run out.
- They don't limit time or memory, and a search can be slow (see Speed).
- They don't rule out every panic. A long enough row of on-demand stages overflows the stack, and a
  bad argument panics (see below). `holdup` also has an internal check that would panic if this
  package had a bug. That it always passes is only tested.
- They take the `bytes` that you give `deliver` on trust.

`stet add` warns of calls of `panic`, five unproved guards and four loops. The five guards are that
stack overflow. The loops are proved to end, and the two panics in stream.stet never to happen.

## What's checked at run time
A number outside its type's range panics, and so does a `StageId` from another graph, before
anything changes. That goes for every call that takes an id, and for a stage's inputs when it's
added. A panic isn't a refusal, so `deliver` can't hand its frame back then.

An id belongs to a graph just when that graph has a stage at the same position with exactly the same
name, and two ids are equal just when their positions and names both match. Names needn't be unique.
This has two limits:

- **Graphs that are declared alike share their ids,** such as one for each reel. If you give one
  reel's collector an id that was meant for another's, it moves its own stage, and can free frames
  unread. To have that caught, put the reel in the stages' names.
- **Names are compared by a 64-bit hash,** since comparing the names themselves made calls 15 to 20%
  slower. Two different names are taken for the same about once in 2^64 pairs, and someone who set
  out to could find such a pair. An id that does belong is never rejected.

## What's only tested
- That the claims' idea of "could ask" is the intended one. Random calls are compared with a
  brute-force model that shares no code with them, on graphs of up to twelve stages, windows of up
  to 21 frames, and numbers near 0, 2^32, 2^60 and `endless`.
- That their idea of places and of what a stage depends on is too, on graphs of up to nine stages.
- That their idea of where the film ends is too, on graphs of up to twelve.
- That raising the limits that each jam lists ends with the same frames made as with no limits.
- That a step's time doesn't grow with the size of the other frames, and that 4K frames in fixed
  arrays build and run.
- Which frame `start` names when it's waiting for several.
- That two ids are equal just when their positions and names match, and that every call, including
  `add`, accepts just those. Pairs of graphs with lookalike names are drawn for this.
- That workers can share a collector through a port, and get their refused buffers back through it.
- That a task can clear the jams of workers that are running beside it.
- That scanners which run out in any order can each end the film, while other workers run.
- That a program which ignores what `deliver` returns doesn't compile.
- That a program with a frame type of its own can be released, without redoing these proofs.
