// Where a batch gets the time.

part of cheesemake

pub port BatchClock {
  // The time that batches run by. It mustn't jump, since a jump forward would cut a wait short.
  now() -> Moment

  // The time that records go by, which is what the next controller's clock would say now.
  wall() -> Moment
}

// The real clock. It reads the wall clock once and counts from there, so that neither sleep nor
// correcting the computer's time affects a running batch.
pub type SteadyClock { start: Moment, monotonic: MonotonicTime }

pub fn SteadyClock.new() -> SteadyClock uses Clock {
  SteadyClock { start: Clock.now(), monotonic: Clock.monotonic() }
}

pub SteadyClock is BatchClock {
  fn now(self) -> Moment uses Clock { @start + (Clock.monotonic() - @monotonic) }
  fn wall(self) -> Moment uses Clock { Clock.now() }
}
