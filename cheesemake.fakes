// Fakes for a controller's own tests, which get all of them by saying `with cheesemake`.

// A clock that moves only when a test, or an action in it, moves it.
pub shared type FakeBatchClock { pub time: Moment = Moment.epoch() }

pub fn FakeBatchClock.advance(edit self, duration: Duration) { @time += duration }

pub FakeBatchClock is BatchClock {
  fn now(self) -> Moment { @time }
}

// Keeps all that the maker was shown, oldest first.
pub shared type FakeBoard { pub plans: List<Plan> = [], pub alerts: List<Alert> = [] }

pub FakeBoard is Board {
  fn show(edit self, plan: Plan) { @plans.push(plan) }
  fn alert(edit self, alert: Alert) { @alerts.push(alert) }
}

with BatchClock = replaceable(FakeBatchClock {})
with Board = replaceable(FakeBoard {})
