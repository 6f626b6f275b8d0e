// The ways that an action, a save or a probe's driver can wait, for the tests in this folder.

import cheesemake { Probe }
import tasks

pub type Manner = plainly | as_cleanup | as_cleanup_in_task | held_off

// Returns whether the wait lasted the whole time.
pub fn waits(manner: Manner, time: Duration) -> Bool {
  match manner {
    :plainly => sleeps(time)
    :as_cleanup => as_cleanup(() => sleeps(time))
    :as_cleanup_in_task => tasks.all(() => true, () => as_cleanup(() => sleeps(time))).1
    :held_off => tasks.uncanceled(1h, () => sleeps(time))
  }
}

pub fn sleeps(time: Duration) -> Bool { tasks.sleep(time) is :woke }

// A probe that takes a while to answer, and may say anything if its wait is interrupted.
pub data WaitingProbe {
  takes: Duration,
  manner: Manner = :plainly,
  answer: Probe.measure = :ph(6.0),
  if_interrupted: Probe.measure,
}

pub WaitingProbe is Probe {
  fn measure(self) -> Probe.measure {
    if waits(@manner, @takes) { @answer } else { @if_interrupted }
  }
}
