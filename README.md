# framegc
framegc manages the memory of a media pipeline whose stages ask for frames by number, such as a film
lab's scanner, noise filter and thumbnail maker. You declare which frames each stage may read, and
tell the collector as each stage makes progress. It then frees the frames that no stage can ask for
again, cancels the work that would have made more of them, and names the stage that holds the most
memory. It has no threads and does no input or output, so your program runs the stages.

## A first pipeline
Make a program in an empty folder, and add this package to it:

    stet new . tool empty
    stet add PATH/TO/framegc lab/framegc

Put this in src/main.stet, and run it with `stet run src/main.stet`. It makes three thumbnails, from
one frame in 24.

```stet
import lab/framegc { Collector, Graph, Input, Pattern, Stage }

fn main() {
  var graph = Graph.new()
  scan = graph.add(Stage { name: "scan", work: :on_demand })
  sparse = Input { source: scan, pattern: Pattern { stride: 24 } }
  thumbnails = graph.add(Stage { name: "thumbnails", work: :every_step, inputs: [sparse], end: 3 })
  var frames = Collector<Text>.new(graph)

  // Only frames 0, 24 and 48 are scanned.
  while frames.start(scan) is :started(number) {
    frames.deliver(scan, number, "the pixels of frame {number}", bytes: 50_000_000).or_fail()
  }

  if frames.top_holder() is some(top) { Console.print("{top.name} holds {top.frames} frames") }

  while frames.start(thumbnails) is :started(step) {
    if frames.get(thumbnails, scan, step * 24) is some(frame) { Console.print("shrank {frame}") }
    frames.finish(thumbnails, step)
    for freed in frames.collect().freed { Console.print("freed frame {freed.number}") }
  }
}
```

```text
thumbnails holds 3 frames
shrank the pixels of frame 0
freed frame 0
shrank the pixels of frame 24
freed frame 24
shrank the pixels of frame 48
freed frame 48
```

A stage does numbered *steps*, and step n may make the stage's own frame n. Each of its inputs has a
*pattern*, which says which of the source's frames a step may ask for. An `:every_step` stage does
all of its steps, as one that writes files must. An `:on_demand` stage does only those whose frames
some other stage could still ask for.

To run a step, `start` it and `get` its input. Then `deliver` its frame, or `finish` it if it makes
none. Call `collect` as often as you like, to get back the frames that nobody needs.

The package does three more jobs, which later sections describe:

- **It lets a stage give up steps.** `advance` gives up the earlier ones, and `end_at` the later
  ones. To *retire* a stage is to give up all that it has left, by `end_at(stage, 0)`.
- **It ends a film whose length you learn late.** `end_film` ends one stage, and carries that end to
  the stages downstream.
- **It limits memory.** A stage's limit is the number of *places* that it has for its frames and
  running steps. Limits that are too small can *jam* a pipeline, and `holdup` says which to raise.

demo/main.stet is a whole lab, with a stall and a cancellation. Run it with
`stet run demo/main.stet`.

## What's proved
These hold for every graph, every frame number and every order of calls, as long as no call panics.

- **No frame is lost.** Once a frame is delivered, a stage that may ask for it gets that very frame
  from `get`, whatever calls came between. Once no stage could ask for a frame, none ever can again.
  `deliver` either stores its frame, or returns that very frame and stores nothing.
- **No frame is kept too long.** A collection frees exactly the frames that no stage could ask for,
  and hands each back once, as it was delivered. So after one, all that's in memory is covered by
  the pattern of some step that's running or still wanted, however long a stage stalls.
- **Just the needless work is canceled.** A collection reports each running step of an `:on_demand`
  stage whose frame no stage could ask for, once, and no other step.
- **The collector follows the graph that you declared.** What a stage could ask for comes from all
  of its inputs and no others, and needs pass upstream through on-demand stages. No call changes a
  stage's inputs, `work` or name.
- **Progress only moves forward.** `advance` and `end_at` fail exactly when asked to take it back.
  `finish` and `deliver` succeed exactly when the step is running and the bytes fit. Apart from
  `end_film`, a call changes only its own stage's progress. One that's refused gives a true reason,
  and changes nothing.
- **The answers are exact.** `next_step` and `start` choose the first wanted step, and `start` waits
  just when some of that step's input is still to come. `get` and `holdup` answer just as the tables
  below say.
- **Memory is counted correctly.** `held_bytes` is the sum of the sizes of the frames in memory.
  `holdings` counts what each stage could ask for and ranks the stages, and no stage holds more than
  `top_holder`.
- **The film ends just as "How the end is carried" says.** `end_film` fails just when `end_at`
  would. It changes nothing but ends, and moves none later. No stage that it reaches starts a step
  at which all of its inputs have run out. Readers keep their steps for the film's last frames, and
  for the frames that a retired stage made, in the cases given there.
- **A stage never uses more places than its limit.** `start` answers `:full` just when the step has
  its input and no place is left, and then changes nothing. Only `set_limit` changes a limit, and it
  fails just when that's below the places in use. It touches no frame, step or other stage's limit.
- **A jam is real, and a standstill is explained.** A jammed stage can't start until `set_limit`,
  `advance`, `end_at` or `end_film` is called. When nothing can start, end or be freed, each stage
  that isn't done is jammed. A jam always lists at least one stage.
- **A collector takes just its graph's ids.** No call returns if it's given an id that isn't equal
  to one that `add` returned for that graph, and no stage is added with such an input. The calls'
  check passes each of the graph's own ids, and the collector hands out no others.
- **No call runs forever, and no index or sum goes out of range.** The one exception is the count of
  a stage's frames in `holdings`, which would overflow at 2^63.

The proofs have these limits:

- They're checked for the frame types that this project uses, and those in proved.stet for `Int`.
  They assume that Stet's own libraries work as they say, and that memory doesn't run out.
- They don't limit time or memory, and some graphs are very slow (see Slow cases).
- They don't rule out every panic. A long enough row of on-demand stages overflows the stack, and a
  bad argument panics (see Bad arguments).
- They take the `bytes` that you give `deliver` on trust.

`stet add` warns of calls of `panic`, five unproved guards and four loops. The five guards are that
stack overflow. The loops are proved to end, and the two panics in stream.stet never to happen.

## What's only tested
- The claims mean what was intended. Random calls are compared with a brute-force model that shares
  no code with the package, on graphs of up to twelve stages, windows of up to 21 frames, and
  numbers near 0, 2^32, 2^60 and 2^61. Limits and `holdup` are compared on up to nine stages.
- Raising the limits that each jam lists ends with the same frames made as with no limits.
- An internal check in `holdup`, which would panic if this package had a bug, always passes.
- When a step waits for several frames, `start` names the one that the model does.
- Two ids are equal just when their positions and names match, and every call, including `add`,
  accepts just those. Pairs of graphs with lookalike names are drawn for this.
- Workers can share a collector through a port, and get their refused buffers back through it. While
  they run, another task can clear their jams, and scanners can end the film in any order.
- A step's time doesn't grow with the size of the other frames, and 4K frames in fixed arrays build
  and run. All the times under Speed are measurements.
- This page's three programs print what's shown. They can be released with their own frame type
  without redoing the proofs, and one that ignores what `deliver` returns doesn't compile.

## Declaring a pipeline
A stage's steps run from `first` (0) up to but not including `end` (`endless`, which is 2^61). For
each input, step n may ask for frame `n * stride + offset`, and for `before` and `after` more on
each side. Those frames are the step's *window*.

| To read | Pattern |
|-|-|
| Each frame in turn | `Pattern {}` |
| Two frames on each side too | `Pattern { before: 2, after: 2 }` |
| One frame in 24, from frame 12 | `Pattern { stride: 24, offset: 12 }` |
| Frame 5 at every step | `Pattern { stride: 0, offset: 5 }` |

A stage doesn't end by itself when its input does. So give each `:every_step` stage an `end`, or
call `end_film` when you learn the film's length.

## The calls
| Call | What it does |
|-|-|
| `start(stage)` | Starts the next wanted step, or says which frame it's `:waiting` for, or that the stage is `:full` or `:done`. Several steps may run at once, and end in any order. |
| `next_step(stage)` | Says which step that would be. |
| `get(stage, source, number)` | Lends a frame, or returns none if it will never exist. It fails if the frame is outside what the stage could still ask for, or is yet to come. |
| `deliver(stage, step, frame, bytes)` | Ends a step, and returns `:stored`. If the step isn't running or the bytes don't fit, it returns `:refused(reason, frame)`, with your frame as it was. |
| `finish(stage, step)` | Ends a step with no frame. |
| `advance(stage, step)` | Gives up the unstarted steps before this one. It fails if that's a step back. |
| `end_at(stage, end)` | Gives up the unstarted steps from this one on. It fails if that would add steps. |
| `end_film(stage, end)` | Does the same, and also ends the stages downstream where their input runs out. It fails just when `end_at` would. |
| `collect()` | Hands back the `freed` frames, to drop or reuse, and lists the running steps that are `canceled`. Those keep their input until they end, so stop them and `finish` them. |
| `top_holder()`, `holdings()` | Names the stage that holds the most bytes, or ranks them all. |
| `held_bytes` | The size of all the frames in memory. |
| `limit(stage)`, `places_used(stage)` | Says how many places the stage may use, if it has a limit, and how many it's using. |
| `set_limit(stage, limit)` | Changes the limit in this collector alone, or removes it if given `none`. It fails with `:below_places_used` if the stage is using more. |
| `holdup(stage)` | Says what holds the stage up, and changes nothing. |

The compiler won't let you ignore what `deliver` returns. `.or_fail()` drops a refused frame and
fails with the reason, as the example does. If your frames come from a pool, take the frame back:

    if frames.deliver(scan, step, buffer, bytes) is :refused(_, unused) { pool.push(unused) }

To share a collector between workers, put it behind a port, as tests/workers.tests does.

### Bad arguments
A number outside its type's range panics, and so does a `StageId` from another graph, before
anything changes. That goes for every call that takes an id, and for a stage's inputs when it's
added. A panic isn't a refusal, so `deliver` can't hand its frame back then.

An id belongs to a graph just when that graph has a stage at the same position with exactly the same
name, and two ids are equal just when their positions and names both match. Names needn't be unique.
This has two limits:

- **Graphs that are declared alike share their ids,** such as one for each reel. If you give one
  reel's collector an id that was meant for another's, it moves its own stage, and can free frames
  unread. To have that caught, put the reel in the stages' names.
- **Names are compared by a 64-bit hash,** since comparing the names themselves made calls 15 to 20%
  slower. Two different names are taken for the same about once in 2^64 pairs, and someone who set
  out to could find such a pair. An id that does belong is never rejected.

## A reel of unknown length
Declare the stages with no `end`. When the scanner runs out, call `end_film` with the number of
frames on the reel, and keep running until every stage is finished. Here the reel turns out to have
100, so archive does 100 steps and thumbnails does 5.

```stet
import lab/framegc { Collector, Graph, Input, Pattern, Stage }

// This stands for a scanner, which returns none when the reel runs out.
fn scan_frame(number: Int) -> Text? {
  if number < 100 { "the pixels of frame {number}" } else { none }
}

fn main() {
  var graph = Graph.new()
  scan = graph.add(Stage { name: "scan", work: :on_demand, limit: 8 })
  each_frame = Input { source: scan }
  archive = graph.add(Stage { name: "archive", work: :every_step, inputs: [each_frame] })
  sparse = Input { source: scan, pattern: Pattern { stride: 24 } }
  thumbnails = graph.add(Stage { name: "thumbnails", work: :every_step, inputs: [sparse] })
  var frames = Collector<Text>.new(graph)
  var archived = 0, shrunk = 0

  while [scan, archive, thumbnails].any(stage => frames.holdup(stage) is not :finished) {
    while frames.start(scan) is :started(number) {
      if scan_frame(number) is some(pixels) {
        frames.deliver(scan, number, pixels, bytes: 50_000_000).or_fail()
      } else {
        frames.end_film(scan, number)
        frames.finish(scan, number)
      }
    }

    while frames.start(archive) is :started(step) {
      archived += 1
      frames.finish(archive, step)
    }

    while frames.start(thumbnails) is :started(step) {
      shrunk += 1
      frames.finish(thumbnails, step)
    }

    _ = frames.collect()
  }

  Console.print("archived {archived} frames, and made {shrunk} thumbnails")
}
```

```text
archived 100 frames, and made 5 thumbnails
```

- Call `end_film` before you `finish` the step that found no film. Otherwise another worker could
  start a reader's step for that frame in between.
- If several workers run out, each can call it. The earliest end stands, and a later one fails with
  `:takes_back_progress`, which that worker can ignore.
- An on-demand scan skips the frames that nobody wants, so the step that finds no film may be some
  way past the reel's end. Give the scanner's own count if it has one.

### How the end is carried
An input *counts* if its stride isn't 0, and its source is the stage that you named or another that
the end reaches. The end reaches each stage that has such an input, on demand or not. The input
*runs out* at the first step from 0 for which `step * stride + offset` is at or past its source's
end. The stage then ends where the last of those inputs runs out, unless it ends sooner already.
Running steps carry on, and it's the next collection that frees frames and cancels work.

**A reel keeps its last frames.** An input *leaves no gaps* if `before + 1 + after` is at least its
stride. It then doesn't run out until after the first step whose window has its source's last frame,
which is the one just before the end. That step is counted from 0, wherever the stage begins or has
advanced to. If the end is 0, or no window has that frame, this changes nothing.

| If scan ends at 100, a stage that reads it with | Ends at |
|-|-|
| `Pattern {}`, with or without a window | 100 |
| `Pattern { stride: 24 }` | 5 |
| `Pattern { stride: 24, offset: 12, before: 12, after: 11 }` | 5, since step 4 is the first to cover frame 99 |
| The same with `after: 10`, which leaves gaps | 4 |
| `Pattern { offset: 12 }` | 88 |
| Two inputs, at offsets of 12 and -5 | 105 |
| `Pattern { stride: 0, offset: 5 }` | The end that it had, so give it one of its own |

**A retired stage keeps its readers.** The readers of the stage that you named go by the end that
you gave. Any other stage may have made frames before it was ended sooner. So its readers take its
end to be the later of its own end and the step after the last one that it ever started, though
never later than where its input runs out. A step that was only given up or passed over wasn't
started. If denoise makes 50 frames and you retire it, ending the film at scan's 100 leaves its
readers all 50.

### Sources of different lengths
**Ending the film on the shorter of two sources cuts the longer.** Each call of `end_film` counts
only the inputs that it reaches, and the earliest end stands. Say that mix reads 100 frames of
picture and 90 of sound. If you end the film on both, in either order, mix does 90 steps, and
picture's last ten frames go unread. To keep them, end the shorter source alone, and end the film on
the longer:

    frames.end_at(sound, 90)
    frames.end_film(picture, 100)

Mix then does 100 steps, and `get` returns none for the sound that's missing. A stage that reads
only sound is reached by neither call, so end that one yourself.

## Limiting memory
Without a limit, a fast stage runs as far ahead as it can. Declare it with `limit: 8`, and it has
eight places. It uses one for each of its running steps, canceled or not, and one for each frame
of its own in memory. A place is released when a step ends with no frame, or a collection frees the
frame. So a delivery is never refused for want of a place, and a pool of eight buffers is enough.

When a step could start but has no place, `start` answers `:full` and changes nothing. Treat that
like `:waiting`: run the other stages, collect, and try again.

### Choosing a limit
Give one to every stage that makes frames. The frames in memory then never outnumber those limits'
sum. A stage needs a place for each of its frames that have to be in memory together:

| How the stage is read | Smallest limit |
|-|-|
| Each frame in turn, or one in 24 | 1 |
| With a window | `before + 1 + after`, so 5 for two frames on each side |
| By two paths that join, at offsets of 0 and 12 | 13, since the frames between them are still to be read |

Work from the readers' patterns, and not the stage's own. Then add a place for each extra worker on
the stage or its readers, and a few more so that it can work ahead while they read.

### What holds a stage up
A waiting stage depends on each stage that has yet to deliver some of its next step's input. A full
stage depends on each that could ask for one of its frames in memory. `holdup` follows those links
from the stage that you ask about, and gives the first answer that applies to the stages it reaches:

| Answer | Meaning | What to do |
|-|-|-|
| `:finished` | Your stage is done, and has no running step. | Nothing. |
| `:collect` | A full one has a frame that the next collection would free. | Call `collect`. |
| `:busy(stages)` | These have a running step, or could start one. | Let them work. In a stall, look at their workers, since the top holder may only be waiting for them. |
| `:jammed(stages)` | None of them can move, and these are full. | Raise their limits, or give up steps by `advance`, `end_at` or `end_film`. Waiting won't help. |

**A reader that never ends can hide a jam.** An `:every_step` stage with no end that reads one fixed
frame, by a stride of 0, can always start another step. So `holdup` goes on answering `:busy` with
that reader, though its work releases no place and your stage may be stuck for good. Ending the film
doesn't reach such a reader, so it needs an end of its own. The jam shows once it has finished.

A list has each stage once, in the order of declaration, with its id as `stage` and its `name`.

### Getting out of a jam
Four places are too few for a window of five. This program gives each stage in a jam one more place,
until the jam clears. Yours should stop at the memory that it can spare, since some pipelines need
more and more, as when paths with different strides join.

```stet
import lab/framegc { Collector, Graph, Input, Pattern, Stage }

fn main() {
  var graph = Graph.new()
  scan = graph.add(Stage { name: "scan", work: :on_demand, end: 100, limit: 4 })
  nearby = Input { source: scan, pattern: Pattern { before: 2, after: 2 } }
  denoise = graph.add(Stage { name: "denoise", work: :every_step, inputs: [nearby], end: 100 })
  var frames = Collector<Text>.new(graph)

  loop {
    while frames.start(scan) is :started(number) {
      frames.deliver(scan, number, "the pixels of frame {number}", bytes: 50_000_000).or_fail()
    }

    if frames.start(denoise) is :started(step) { frames.finish(denoise, step) }

    match frames.holdup(denoise) {
      :finished => break
      :collect => _ = frames.collect()
      :busy(_) => {}
      :jammed(stages) => for full in stages {
        limit = frames.places_used(full.stage) + 1
        Console.print("{full.name} is jammed, so its limit goes up to {limit}")
        frames.set_limit(full.stage, limit)
      }
    }
  }
}
```

```text
scan is jammed, so its limit goes up to 5
```

## Speed
The collector stores no list of the frames that are needed. To find a stage's next wanted step, or
whether a frame is still needed, it makes a *search*: it asks the stage's readers, and each reader
that's on demand asks its own. Any call but `end_film` may search, including `holdup`.

| Work | Time | Script in test/ |
|-|-|-|
| A step's start, delivery and collection, over twelve hours of film | 0.1 to 0.2 µs | overnight.stet |
| The same with a million frames held behind a stalled stage | Under 0.3 µs | overnight.stet |
| The same with 1,000 readers of one stage | 4 µs | overnight.stet |
| The same with 1,000 on-demand stages in a row | 30 to 70 µs | overnight.stet |
| A step with a million running, shared among eight workers with a reel each | 0.5 µs | any_order.stet |
| The same if they end in random order | About 2 µs | any_order.stet |
| The same going backward, with a window of 100,001 | 1 µs | any_order.stet |
| A `:full` answer, with eight frames held or a million | About 10 ns | limited.stet |
| `holdup` of a full stage with eight frames, or a million | 0.3 µs, or 20 ms | limited.stet |
| `holdup` through 60 on-demand stages that split and join (2^60 paths), or 1,000 | 0.2 ms, or 70 ms | limited.stet |
| `end_film` with two stages | About 20 ns | ending.stet |
| `end_film` through 60 stages that split and join, 1,000 or a million | 1 µs, 20 µs or 50 ms | ending.stet |

- A step's time grows with the graph, and not with a window or a stride. Starting one doesn't get
  slower as a stage holds more frames.
- `holdings` and `top_holder` look at every frame in memory.
- `holdup` visits each stage once, however many paths lead to it and however long the film is. It
  makes a few searches for each stage's next step, and for each frame of a full one.
- `end_film` looks at each stage and input once. Its time doesn't grow with the film's length, the
  frames that are held or the number of paths, even where a search would be slow. The next
  collection looks at each frame in memory from the window of the first step that was given up.

### Slow cases
**Giving up steps that nobody wants can cost a whole window.** That happens when you `advance` an
on-demand stage past such steps, or lower the end of one that nobody reads. The next collection
looks at each frame in memory that those steps cover and the stage's wanted ones don't. With a
window of 10,001, either call took 0.4 ms each time. `start` passes over such steps by itself, and
you can retire a stage once and for all.

**At worst, one search doubles in time and memory with each on-demand stage.** That takes a row of
them which each read the one before by several paths that ask for different frames. If stage k reads
at offsets of 0 and 2^k, a `next_step` took up to 0.8 s and 100 MB with 20 stages, and up to 3.3 s
and 330 MB with 22. It needs no offsets, though: paths that split and join 22 times, with a window
that doubles each time, took 1.5 s. No exact answer is known to avoid this in general, since whether
such a row needs a frame is the subset-sum problem. A window on a single path doesn't have this
cost, and nor do paths that split and join at the same frames.

**A very long row of on-demand stages overflows the stack.** A row of 100,000 works, and a million
don't.

### Large frames
A frame stays in one place while it's held, so a step's time doesn't grow with the size of the other
frames. That costs a small frame a few tens of nanoseconds at most. But a frame that keeps its
pixels in a fixed array is moved, byte by byte, as it's delivered and freed. A minute of HD (1,440
frames of 6,220,800 bytes) takes 1 to 2 s whatever the limit, as test/large_frames.stet shows for
limits from 1 to 100. A minute of 4K (24,883,200 bytes) takes about 9 s.

Such a frame also passes through your own functions' stack, which is 64 MiB unless you build with
`--stack`. That has room for two 4K frames at once, and for no 8K one. A development build, such as
`stet run` makes, puts more copies there, and `collect` takes one of the two. It can run a program
that handles one 4K frame at a time, but not one that takes them back for a pool.

To avoid both that limit and the moves, use a `Collector<Box<Frame>>`, or keep the pixels in a
`List`. Build a large frame right inside the call, as in `Box.of(Frame { pixels: [0; size] })`, to
keep it off the stack.

## Reading the source
Each call's claims are at the top of its body. needs.stet defines "could ask", collector.stet has
the rules that every call keeps, and proved.stet has the claims about many calls. The calls are in
steps.stet, states.stet, collecting.stet, holdings.stet, ending.stet, limits.stet and holdup.stet.
proofs/suspects.stet explains why a collection can look at so few frames and miss none, and
proofs/jams.stet why a jam lasts.
