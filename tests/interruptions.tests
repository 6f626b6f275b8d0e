// Interrupts a controller's calls at every kind of moment, using only what it can import.

import cheesemake { ActionFailed, Actions, Batch, Board, Probe, Recipe, Step }
import runs
import sim
import tasks

with cheesemake

// There are few values, so that an interruption often comes just as a wait ends.
type Seconds = Int where 0 <= it <= 4

// What ends a call's waits early. A deadline of 0 has passed before the call begins. With
// `cleaning_up`, the call is itself cleanup work, and begins that long after a cancel.
type Interruption = undisturbed | cancel(Seconds) | deadline(Seconds) | cleaning_up(Seconds)

fn interrupt(interruption: Interruption, call: fn()) {
  match interruption {
    :undisturbed => call()
    :cancel(seconds) => tasks.cancel_when(call, () => { _ = tasks.sleep(seconds * 1s) })
    :deadline(seconds) => tasks.limit_waits(seconds * 1s, call)
    :cleaning_up(seconds) => tasks.cancel_when(
      () => as_cleanup(() => {
        _ = tasks.sleep(seconds * 1s)
        call()
      }),
      () => {},
    )
  }
}

// How a driver or an action waits.
type Manner = plainly | as_cleanup | as_cleanup_in_task | held_off

// Returns whether the wait lasted the whole time.
fn waits(manner: Manner, time: Duration) -> Bool {
  match manner {
    :plainly => sleeps(time)
    :as_cleanup => as_cleanup(() => sleeps(time))
    :as_cleanup_in_task => tasks.all(() => true, () => as_cleanup(() => sleeps(time))).1
    :held_off => tasks.uncanceled(1h, () => sleeps(time))
  }
}

// Ways for an action to spend a second. Only `:checked` fails when it's interrupted.
type Work = sleep | checked | machine | two_tasks | own_timeout
type Job = List<Work> where it.size <= 3

data Line { is_ph_step: Bool, job: Job }
type Lines = List<Line> where 1 <= it.size <= 4

port Machine {
  operate() within 10s -> finished
}

type SlowMachine {}

SlowMachine is Machine {
  fn operate(self) -> Machine.operate {
    if sleeps(1s) { :finished } else { :canceled }
  }
}

with Machine = SlowMachine {}

fn sleeps(time: Duration) -> Bool { tasks.sleep(time) is :woke }

// Returns whether the work was really done.
fn work(kind: Work) -> Bool {
  match kind {
    :sleep | :checked => sleeps(1s)
    :machine => Machine.operate() is :finished
    :two_tasks => tasks.all(() => sleeps(500ms), () => sleeps(1s)) == (true, true)
    // An action's own time limit is part of its work, and no interruption.
    :own_timeout => {
      _ = tasks.limit_waits(100ms, () => sleeps(forever))
      sleeps(900ms)
    }
  }
}

data Run { step: Int, is_whole: Bool }

port Journal {
  record(run: Run)
}

shared type FakeJournal { runs: List<Run> = [] }

FakeJournal is Journal {
  fn record(edit self, run: Run) { @runs.push(run) }
}

with Journal = FakeJournal {}

fn act(step: Int, job: Job) {
  var is_whole = true, has_noticed = false
  for kind in job {
    if work(kind) { continue }
    is_whole = false
    if kind is :checked { has_noticed = true }
  }

  Journal.record(Run { step, is_whole })
  if has_noticed { fail ActionFailed { reason: "cut off" } }
}

fn start(lines: [Line]) -> Batch {
  var steps = List<Step>(), actions = Actions.new()
  for index, line in lines {
    trigger: cheesemake.Trigger = if line.is_ph_step { :at_ph(6.2, 1h) } else { :after(0s) }
    steps.push(Step { name: "{index}", trigger })
    actions.register("{index}", () => act(index, line.job))
  }

  Batch.start(Recipe.new(steps), actions)
}

fn carry_on(edit batch: Batch) {
  step = batch.failed_step() else return batch.poll()
  batch.retry(step) catch _ { panic("the failed step can be retried") }
}

// Judges the batch by the work that was really done.
fn check(batch: Batch) {
  var finished = 0
  for run in Journal.runs {
    expect run.step == finished
    if run.is_whole { finished += 1 }
  }

  expect batch.plan.rows.count(row => row.status is :done) == finished
  expect Board.alerts.count(alert => alert is :action_failed(_, _)) == Journal.runs.size - finished
  expect (batch.failed_step() is not none) == (Journal.runs.last()?.is_whole == false)
}

test "a step is done exactly when all its work was" (lines: Lines, calls: List<Interruption>) {
  sim.set_max_delay(0ms)
  Probe.ph = 6.0
  runs.keeping(() => {
    var batch = start(lines)
    for interruption in calls {
      interrupt(interruption, () => carry_on(edit batch))
      check(batch)
    }

    // Once it's left in peace, the batch gets to its end.
    for _ in lines { carry_on(edit batch) }
    check(batch)
    expect batch.is_finished()
  })
}

// A probe that takes a while, and may say anything if its wait is interrupted.
type SlowProbe { manner: Manner, takes: Duration, has_reading: Bool, if_interrupted: Excuse }
type Excuse = canceled | no_reading | reading

SlowProbe is Probe {
  fn measure(self) -> Probe.measure {
    if waits(@manner, @takes) {
      return if @has_reading { :ph(6.0) } else { :no_reading }
    }

    match @if_interrupted {
      :canceled => :canceled
      :no_reading => :no_reading
      :reading => :ph(6.0)
    }
  }
}

// How long a reading may take and still count, if its driver waits in this manner.
fn time_allowed(manner: Manner, interruption: Interruption) -> Duration {
  match (manner, interruption) {
    (_, :deadline(0)) => 0s  // The probe isn't asked.
    (:plainly, :cancel(seconds) | :deadline(seconds)) => seconds * 1s
    (_, :cleaning_up(seconds)) => 5s - seconds * 1s
    else => 5s
  }
}

test "a reading counts only if it's whole and in time, and only a fair chance earns blame" (
  interruption: Interruption,
  has_reading: Bool,
  if_interrupted: Excuse,
) {
  sim.set_max_delay(0ms)
  manner = each(Manner.all)
  takes = each(500ms, 2500ms, 4500ms, 5500ms, 60s, forever)
  is_in_time = takes < time_allowed(manner, interruption)
  had_its_chance = match interruption {
    :undisturbed | :cleaning_up(_) => true  // Cleanup work has a deadline, and sees no cancel.
    :cancel(_) => is_in_time
    :deadline(seconds) => seconds > 0
  }

  with Probe = SlowProbe { manner, takes, has_reading, if_interrupted } {
    runs.keeping(() => {
      var batch = start([Line { is_ph_step: true, job: [] }])
      interrupt(interruption, () => batch.poll())
      gave_reading = has_reading and is_in_time
      expect Journal.runs.size == if gave_reading { 1 } else { 0 }
      expect batch.is_finished() == gave_reading
      expect Board.alerts
        == if had_its_chance and not gave_reading { [:probe_silent("0")] } else { [] }
    })
  }
}
