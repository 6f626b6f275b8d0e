// Keeps a batch's record up to date. After the first, which `Batch.start_saving` makes, a save is
// one of two kinds:
// - One comes before each action, and holds the step back if it fails.
// - One is owed after an action, a confirmation or a correction, and is tried until it works.
// Both end in `Saver.save`, which has a module to itself so that nothing here can go around it.

part of cheesemake

// How a batch's saves are going. With no saver, it does nothing.
type Saving {
  saver: Saver?,
  is_owed: Bool = false,     // The record lacks an outcome, a confirmation or a correction.
  is_failing: Bool = false,  // The last save failed, and the maker has been told.
}

// If the cue would begin a step, saves a record that says it has, so that a restart never finds a
// step waiting whose action has been called. Returns false only if that save failed.
fn Saving.try_save_before_step(edit self, schedule: Schedule, cue: Cue) -> Bool {
  if @saver is none or not schedule.is_ready(cue) { return true }
  var begun = copy schedule
  _ = begun.begin(cue)
  @try_save(begun)
}

fn Saving.mark_owed(edit self) { @is_owed = @saver is not none }

// Whether an outcome, a confirmation or a correction is still to be saved. If so, keep ticking,
// even once the batch has finished.
pub fn Batch.needs_saving(self) -> Bool {
  claim result == @saving.is_owed

  @saving.is_owed
}

// A save may be slow, so the maker is shown the change first.
fn Batch.save_if_owed(edit self) {
  claim perform never called

  if not @saving.is_owed { return }
  @show_plan()
  _ = @saving.try_save(@schedule)
}

// Returns false if the save failed. The maker gets one alert, and no more until a save has worked.
fn Saving.try_save(edit self, schedule: Schedule) -> Bool {
  claim before Saver.save(_, _, now, wall) { were_read(now, wall) }

  saver = @saver else return true
  saver.save(schedule, BatchClock.now(), BatchClock.wall()) catch failure {
    if not @is_failing { Board.alert(:save_failed(failure.reason)) }
    @is_failing = true
    return false
  }

  @is_owed = false
  @is_failing = false
  true
}
