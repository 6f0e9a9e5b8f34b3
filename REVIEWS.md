# Reviews

## 2027-01-07, at 8644657
No bug found.

Tried, from a program that imports the package:
- Two million random calls on 8,000 graphs, against a new brute-force model. They had limits, ties,
  strides of 0 and 2^61, numbers up to `endless`, repeated endings and frames that can't be copied.
  Every answer agreed.
- Frames that are optional, empty or have a cleanup, sizes of 0 and 2^56, and a graph with no stages.
- Times, changing one of window, stride and depth. A million running scans, each ending the film
  and collecting from the last one back, took 0.3 s in all.

### For the owner to decide
These follow README.md and NOTES.md, but could hurt a user.

1. **Ending the film after retiring a stage drops its readers' remaining work.** This is NOTES.md's
   open question. Take scan and denoise, both on demand, and encode, which reads denoise and ends at
   50. Deliver 50 frames each of scan and denoise, and let encode do 10 steps. Retire denoise by
   `end_at(denoise, 0)`, as README.md suggests. Encode can still do its other 40 steps. But call
   `end_film(scan, 100)` first, and encode is `:finished`, and the next collection frees denoise's
   frames 10 to 49 unread. Should a reader keep its steps for frames that were already made?
2. **Where two sources join, the shorter one cuts the longer.** Mix does every step, reading picture
   and sound. Deliver 100 frames of picture and 90 of sound, and call `end_film(picture, 100)` and
   `end_film(sound, 90)`. Mix does 90 steps, and picture's frames 90 to 99 are freed unread. The
   ticket's "take the latest" applies only within one call. Is that what you want?

The other named gaps are as README.md says. A twin graph's id freed five frames unread, which you've
accepted. A row of 100,000 on-demand stages works, even in a task, and a million overflow the stack.

### Smaller points in README.md's Speed
Neither is likely in a real pipeline.
- It names only `advance` as costing a whole window on an on-demand stage that nobody reads.
  Lowering its end by one with `end_at` does too: 0.3 ms at a window of 10,001, with the collection.
- The slow search doesn't need offsets. Split and join 24 times, with a window of 2^k on each side
  on one path of split k, and one `next_step` took 6 s.

### What's called proved
README.md said that the `panic` calls in holdup.stet and ending.stet are proved unreachable. Nothing
claims that. In a scratch copy I made `holdup` reach its panic at stage 77, and `end_film` reach its
own at an end of 12,345. Both then panicked, and `stet prove` still passed. I found no way to reach
either in the code as committed. README.md is corrected in the next commit. Four other planted slips,
in ending the film, `holdings` and `holdup`, each failed the proofs.

## 2027-01-07, at fbe129d
One bug found, in speed. I found no wrong answer and no lost frame.

Tried where the last review didn't look, from programs that import the package:
- Real memory. 500 lists of 50 MB with a limit of 8 peaked at 400 MB. A reel of 50 million small
  frames, with a million cancellations, stayed under 15 MB. Returning a refused or freed buffer to
  a pool doesn't copy it.
- Whole runs of 6,000 drawn graphs, at 1,000 and 10,000 frames, with stalls, skips, steps ending in
  any order, and windows up to `endless`. Each finished and freed as many frames as it made, and the
  longer runs took under 2 µs a step.
- Four workers on real cores, sharing a collector through a `locked port`, on ten reels of unknown
  length. Every frame that they read and every count of steps was right.
- README.md's smallest limits, for 588 patterns and the join. Each is enough, and one less jams.
- The tests as JavaScript and as Wasm. All that can run there pass.

### Bug: a frame that keeps its pixels in a fixed array takes minutes where seconds would do
**Input.** Make a `Collector<Frame>` with `data Frame { pixels: [u8; 6_220_800] }`, which is 1920 by
1080 in RGB. Scan is on demand, with a limit of 100. Archive does every step, reads scan, and ends
at 1,440, which is a minute of film. Until archive is finished, start and deliver each step that
scan can, do one step of archive, and collect.

**The right answer** is a few seconds, whatever the limit. collector.stet says that a frame may be
"its pixels" and is "never copied". README.md gives under 0.3 µs a step with a million frames held,
and neither says that a frame's type matters.

**What it did.** A release took 153 s, or 106 ms a frame, though its answers were right.

| Seconds for the same 1,440 frames, with a limit of | 1 | 8 | 100 |
|-|-|-|-|
| `Collector<Frame>` | 11 | 21 | 153 |
| A plain `Deque<Frame>` | 3.0 | 3.0 | 4.0 |
| `Collector<Box<Frame>>` | 0.5 | 0.6 | 0.7 |

With a 4K frame, `[u8; 24_883_200]`, the build fails with `frame-too-large` in the package's own
code. A `Deque` can't take that size either. Pixels in a `List` or a `Box` have neither problem.

### For the owner to decide
These follow the ticket and README.md, but could hurt a user.

1. **A reader of centered blocks can lose the reel's last frames.** Encode does every step, reading
   scan in blocks of 24. Deliver 100 frames, and call `end_film(scan, 100)`. With
   `Pattern { stride: 24, after: 23 }`, encode does 5 steps and covers them all.
   `Pattern { stride: 24, offset: 12, before: 12, after: 11 }` asks for the very same frames, but
   does 4 steps, and frames 96 to 99 are freed unread. That's the rule that windows play no part.
   Should README.md say to declare a block from its first frame?
2. **A reader with a stride of 0 and no end hides a jam.** Scan has a limit of 4, archive reads it
   with two frames on each side, and "still" does every step, reading its frame 0. Archive stops
   after 2 steps. After 100,000 of still's, `holdup(archive)` still gives busy: still, for which
   README.md says "Let them work". Its loop for clearing jams would never raise the limit. Should
   a stage count as busy when its work can never release a place?
3. **A dilated filter meets the known slow search.** Put ten on-demand stages in a row after scan,
   where stage k reads the one before at offsets of -2^k, 0 and 2^k, and read one frame in 24 from
   the last. Over 14,400 frames a step averaged 167 µs, against 3 µs with four stages. Three such
   rows, end to end, took 93 s for those ten minutes of film. Does the lab run filters like that?
