// Fakes for a controller's own tests, which get all of them by saying `with cheesemake`.

// A clock that moves only when a test, or one of its fakes, moves it.
pub shared type FakeBatchClock { pub time: Moment = Moment.epoch() }

pub fn FakeBatchClock.advance(edit self, duration: Duration) { @time += duration }

pub FakeBatchClock is BatchClock {
  fn now(self) -> Moment { @time }
  fn wall(self) -> Moment { @time }
}

// A probe that reads whatever a test last set. With none, it gives no reading.
pub shared type FakeProbe { pub ph: Ph? = none }

pub FakeProbe is Probe {
  fn measure(self) -> Probe.measure {
    if @ph is some(ph) { :ph(ph) } else { :no_reading }
  }
}

// Keeps all that the maker was shown, oldest first.
pub shared type FakeBoard { pub plans: List<Plan> = [], pub alerts: List<Alert> = [] }

pub FakeBoard is Board {
  fn show(edit self, plan: Plan) { @plans.push(plan) }
  fn alert(edit self, alert: Alert) { @alerts.push(alert) }
}

// Somewhere for a batch to save. Pass it `Records.save`.
pub port Records {
  save(record: Str) fails SaveFailed
}

// Keeps each record, oldest first. While it has a `failure`, saves fail with that as their reason.
pub shared type FakeRecords { pub saved: List<Text> = [], pub failure: Text? = none }

pub FakeRecords is Records {
  fn save(edit self, record: Str) fails SaveFailed {
    if @failure is some(reason) { fail SaveFailed { reason } }
    @saved.push(record)
  }
}

with BatchClock = replaceable(FakeBatchClock {})
with Probe = replaceable(FakeProbe {})
with Board = replaceable(FakeBoard {})
with Records = replaceable(FakeRecords {})
