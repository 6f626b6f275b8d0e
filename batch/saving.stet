// Keeps a batch's record up to date. After the first, which `Batch.start_saving` makes, a save is
// one of two kinds:
// - One comes before each action, and holds the step back if it fails.
// - One is owed after an action, a confirmation or a correction, and is tried until it works.
// Both end in `Saver.save`, which has a module to itself so that nothing here can go around it.

part of cheesemake

// Keeps a batch's record up to date. With no saver, it does nothing.
type Saving {
  saver: Saver? = none,
  is_behind: Bool = false,   // An outcome hasn't been saved yet.
  is_failing: Bool = false,  // The last save failed, and the maker has been told.
}

// If the cue would begin a step, first saves a record that says it has, and returns whether that
// worked. So a restart never finds a step waiting whose action has been called.
fn Saving.allows_begin(edit self, schedule: Schedule, cue: Cue) -> Bool {
  if @saver is none or not schedule.is_ready(cue) { return true }
  var begun = copy schedule
  _ = begun.begin(cue)
  @save(begun)
}

fn Saving.note_outcome(edit self) { @is_behind = @saver is not none }

// Whether an outcome is still to be saved. If so, keep ticking, even once the batch has finished.
pub fn Batch.needs_saving(self) -> Bool {
  claim result == @saving.is_behind

  @saving.is_behind
}

// Saves the outcome that's owed, if there is one. A save may be slow, so the maker sees it first.
fn Batch.save_outcome(edit self) {
  if not @saving.is_behind { return }
  @show_plan()
  _ = @saving.save(@schedule)
}

fn Saving.save(edit self, schedule: Schedule) -> Bool {
  claim before Saver.save(_, _, now, wall) { were_read(now, wall) }

  saver = @saver else return true
  saver.save(schedule, BatchClock.now(), BatchClock.wall()) catch failure {
    if not @is_failing { Board.alert(:save_failed(failure.reason)) }
    @is_failing = true
    return false
  }

  @is_behind = false
  @is_failing = false
  true
}
