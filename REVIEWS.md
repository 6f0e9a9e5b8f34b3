# Reviews

## 2027-01-07, at 8644657
No bug found.

Tried, from a program that imports the package:
- Two million random calls on 8,000 graphs, against a new brute-force model. They had limits, ties,
  strides of 0 and 2^61, numbers up to `endless`, repeated endings and frames that can't be copied.
  Every answer agreed.
- Frames that are optional, empty or have a cleanup, sizes of 0 and 2^56, and a graph with no stages.
- Times, changing one of window, stride and depth. A million running scans, each ending the film
  and collecting from the last one back, took 0.3 s in all.

### For the owner to decide
These follow README.md and NOTES.md, but could hurt a user.

1. **Ending the film after retiring a stage drops its readers' remaining work.** This is NOTES.md's
   open question. Take scan and denoise, both on demand, and encode, which reads denoise and ends at
   50. Deliver 50 frames each of scan and denoise, and let encode do 10 steps. Retire denoise by
   `end_at(denoise, 0)`, as README.md suggests. Encode can still do its other 40 steps. But call
   `end_film(scan, 100)` first, and encode is `:finished`, and the next collection frees denoise's
   frames 10 to 49 unread. Should a reader keep its steps for frames that were already made?
2. **Where two sources join, the shorter one cuts the longer.** Mix does every step, reading picture
   and sound. Deliver 100 frames of picture and 90 of sound, and call `end_film(picture, 100)` and
   `end_film(sound, 90)`. Mix does 90 steps, and picture's frames 90 to 99 are freed unread. The
   ticket's "take the latest" applies only within one call. Is that what you want?

The other named gaps are as README.md says. A twin graph's id freed five frames unread, which you've
accepted. A row of 100,000 on-demand stages works, even in a task, and a million overflow the stack.

### Smaller points in README.md's Speed
Neither is likely in a real pipeline.
- It names only `advance` as costing a whole window on an on-demand stage that nobody reads.
  Lowering its end by one with `end_at` does too: 0.3 ms at a window of 10,001, with the collection.
- The slow search doesn't need offsets. Split and join 24 times, with a window of 2^k on each side
  on one path of split k, and one `next_step` took 6 s.

### What's called proved
README.md said that the `panic` calls in holdup.stet and ending.stet are proved unreachable. Nothing
claims that. In a scratch copy I made `holdup` reach its panic at stage 77, and `end_film` reach its
own at an end of 12,345. Both then panicked, and `stet prove` still passed. I found no way to reach
either in the code as committed. README.md is corrected in the next commit. Four other planted slips,
in ending the film, `holdings` and `holdup`, each failed the proofs.
