// Why looking only at the suspects finds every unneeded frame.
//
// Pretend that each suspect is needed, and pass that upstream as a real need would be. The frames
// that it reaches, with the really needed ones, are *watched*. A change that adds the input of the
// steps that it ends leaves every watched frame watched. Once there are no suspects, a watched
// frame is a needed one.
part of suspects

pub spec fn Suspects.watches(self, needs: Needs, source: Int, frame: Int) -> Bool {
  decreases (needs.nodes.size - source, 0)

  0 <= source < needs.nodes.size
    and (@has(source, frame) or any reader in needs.nodes[source].readers {
      source < reader.stage < needs.nodes.size and any step in 0..endless {
        @seems_live(needs, reader.stage, step) and reader.pattern.covers(step, frame)
      }
    })
}

spec fn Suspects.seems_live(self, needs: Needs, stage: Int, step: Int) -> Bool {
  decreases (needs.nodes.size - stage, 1)

  0 <= stage < needs.nodes.size
    and (needs.nodes[stage].progress.is_running(step)
      or (needs.nodes[stage].progress.next <= step < needs.nodes[stage].progress.end
        and (needs.nodes[stage].work is :every_step or @watches(needs, stage, step))))
}

// A needed frame is watched, and if there are no suspects then no other is.
pub proof fn watched_and_needed(suspects: Suspects, needs: Needs) {
  claim every source: Size {
    every frame: Number { suspects.agrees_on(needs, source, frame) }
  } by {
    agree(suspects, needs, source, frame)
  }
}

pub spec fn Suspects.agrees_on(self, needs: Needs, source: Int, frame: Int) -> Bool {
  if needs.is_needed(source, frame) {
    @watches(needs, source, frame)
  } else {
    not @has_none_from(0) or not @watches(needs, source, frame)
  }
}

proof fn agree(suspects: Suspects, needs: Needs, source: Size, frame: Number) {
  decreases needs.nodes.size - source
  claim suspects.agrees_on(needs, source, frame)

  if source < needs.nodes.size {
    prove every reader in needs.nodes[source].readers {
      every step in 0..endless { suspects.agrees_on(needs, reader.stage, step) }
    } by {
      agree(suspects, needs, reader.stage, step)
    }
  }
}

// Whether each step that was open is running, is unstarted with all the reasons that it had to
// start, or has its input among the suspects.
pub spec fn Suspects.keeps_up(self, needs: Needs, earlier: Suspects, before: Needs) -> Bool {
  needs.has_graph_of(before) and every stage, node in needs.nodes {
    every step in 0..endless {
      was = before.nodes[stage].progress
      is_dropped = node.work is :on_demand and earlier.has(stage, step) and not @has(stage, step)
      not was.is_open(step)
        or node.progress.is_running(step)
        or (was.next <= step and node.progress.next <= step < node.progress.end and not is_dropped)
        or @has_input(needs, stage, step)
    }
  }
}

// Whether a frame that was watched still is, unless it was taken off the suspects itself.
pub spec fn Suspects.keeps_watch(
  self,
  needs: Needs,
  earlier: Suspects,
  before: Needs,
  source: Int,
  frame: Int,
) -> Bool {
  not earlier.watches(before, source, frame)
    or @watches(needs, source, frame)
    or (earlier.has(source, frame) and not @has(source, frame))
}

pub proof fn watch_is_kept(suspects: Suspects, needs: Needs, earlier: Suspects, before: Needs) {
  require suspects.keeps_up(needs, earlier, before)
  claim every source: Size {
    every frame: Number {
      frame == endless or suspects.keeps_watch(needs, earlier, before, source, frame)
    }
  } by {
    if frame < endless {
      stays_watched(suspects, needs, earlier, before, source, frame)
    }
  }
}

proof fn stays_watched(
  suspects: Suspects,
  needs: Needs,
  earlier: Suspects,
  before: Needs,
  source: Size,
  frame: Number,
) {
  require suspects.keeps_up(needs, earlier, before), frame < endless
  decreases needs.nodes.size - source
  claim suspects.keeps_watch(needs, earlier, before, source, frame)

  agree(suspects, needs, source, frame)
  if source < needs.nodes.size {
    prove every reader in needs.nodes[source].readers {
      every step in 0..endless {
        if earlier.seems_live(before, reader.stage, step) and reader.pattern.covers(step, frame) {
          suspects.watches(needs, source, frame)
        }
      }
    } by {
      stays_watched(suspects, needs, earlier, before, reader.stage, step)
    }
  }
}
