# Notes

## Rules that must always hold
1. A frame is never freed while any stage could still ask for it under its declared pattern.
2. Once no stage could ask for a frame, the next collection frees it, and hands it back just once.
   So a stalled stage holds only the frames that its pattern covers.
3. A stage can't take back its declared progress, and ending the film never moves its end later.
4. Work is canceled exactly when no stage could ask for its result, however far downstream that is.
5. The stage that's named as holding the most memory does hold the most.
6. A call that's refused changes nothing. A frame given to a delivery is either stored, or handed
   straight back as it was. It's never both, and never neither.
7. An id belongs to a graph just when that graph has a stage at the same position with exactly the
   same name. One that belongs is always accepted, including each one that the collector hands out.
   Any other panics before anything changes, unless the two names' hashes match by a freak.
8. A stage never uses more places than its limit. It uses one for each of its running steps,
   canceled or not, and one for each frame of its own in memory, needed or not.
9. A limit only delays work. It never frees a frame, skips or cancels a step, or refuses a
   delivery. A full answer changes nothing, and nor does asking what holds a stage up.
10. A jammed stage can't start until a limit is changed or some steps are given up. When nothing
    anywhere can start, end or be freed, every stage that isn't done is jammed.
11. Ending the film changes nothing but the ends of the named stage and those that the end reaches.
    After it, no stage that the end reaches starts a step at which all of its inputs that count have
    run out.
12. Where an input counts and leaves no gaps, ending the film doesn't take away the first step that
    covers its source's last frame. That step is counted from step 0, wherever the stage begins or
    has advanced to.
13. A step's time doesn't grow with the size of the other frames in memory.

## Other rules
### The graph
- A graph has no loops. A filter that feeds on its own last output has to keep that frame itself.
- A collector's graph is fixed as it was when the collector was made. A stage that's added later
  asks for nothing there, and its id panics.

### Steps
- Starting a step is progress: after step 7 starts, `advance` to 7 is refused.
- Advancing to where a stage already is, or past its end, is allowed.
- A step that failed stays running, with its input, so that it can be tried again. Once it's been
  finished, it can't be.
- A step runs even if some or all of its input was skipped or lies off the end of the film.
- `get` of a number below 0, or from `endless` on, returns none whatever the pattern is.
- A stage may `get` what its unstarted steps cover, so a simple reader needs only `get` and `advance`.
- A canceled step may still deliver. The next collection frees its frame.
- A delivery is refused if it would take `held_bytes` past the largest Int. That's the reason that
  it gives even if its step isn't running either.

### Memory and limits
- A shared frame counts in full for each stage that could ask for it, and for no other. So a stage
  that waits on a stalled reader is charged for its own input.
- What a stage holds alone is reported beside its total, and breaks a tie.
- A frame that's waiting for the next collection counts in `held_bytes`, but against no stage.
- A limit may be any Int from 0 up, and a negative one panics.
- A stage with no place left counts as full only if `start` would say so. One that's also waiting
  depends just on its sources, and isn't listed in a jam.

### Ending the film
- Ending the film goes by the ends as that call leaves them. A later `end_at` moves no other stage's
  end, until the film is ended again.
- For the end that a stage's readers go by, a step counts as started even if it was then canceled,
  or ended with no frame.
- An end of `endless` is carried downstream as 2^61, since no frame exists from there on.
  An input that wouldn't run out before step 2^61 never does.
