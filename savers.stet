// Holds the controller's way to save a record. A claim can't name a call of a stored function, so
// it's private to this module, and the batch's claims are about `Saver.save`.

import tasks
import ./records
import ./schedules { Schedule }

// Keeps a batch's record in place of the one before. It may return only once that would survive a
// power cut. If it fails, it has to leave either record whole, and not write this one later.
pub type Save = later fn(Str) fails SaveFailed
pub data SaveFailed { reason: Text }

SaveFailed is Shown {
  fn text(self) -> Text { "the batch couldn't be saved: {@reason}" }
}

// It's the controller's own function and not a port, because a port that waits gets no calls from
// 5 s after a cancel, and only a program's own code can ask for longer. An action may end later.
pub type Saver { keep: Save }

pub fn Saver.new(take save: Save) -> Saver { Saver { keep: save } }

// The proofs stop here. They take a call of this to succeed only if the schedule's record was kept.
pub fn Saver.save(self, schedule: Schedule, now: Moment, wall: Moment) fails SaveFailed {
  claim before records.write(written) { written == schedule.for_record(now, wall) }

  record = records.write(schedule.for_record(now, wall))

  // A controller that's stopping still saves. But a save may return unfinished once it's cut short.
  if as_cleanup(() => tasks.within(forever, () => @keep(record))) is :cut_short(_) {
    fail SaveFailed { reason: "it was interrupted" }
  }
}
