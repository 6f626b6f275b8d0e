// Interrupts a controller's calls at every kind of moment, using only what it can import.

import cheesemake { ActionFailed, Actions, Batch, Board, Probe, Recipe, Step }
import runs
import sim
import tasks
import ./waiting { Manner, WaitingProbe, sleeps, waits }

with cheesemake

// There are few values, so that an interruption often comes just as a wait ends.
type Seconds = Int where 0 <= it <= 4

// What ends a call's waits early. A deadline of 0 has passed before the call begins. With
// `cleaning_up`, the call is itself cleanup work, and begins that long after a cancel.
type Interruption = undisturbed | cancel(Seconds) | deadline(Seconds) | cleaning_up(Seconds)

fn interrupt(interruption: Interruption, call: fn()) {
  Journal.set_cleanup_end(
    Clock.monotonic() + match interruption {
      :undisturbed => forever
      :cancel(seconds) | :deadline(seconds) => seconds * 1s + 5s
      :cleaning_up(_) => 5s
    }
  )

  match interruption {
    :undisturbed => call()
    :cancel(seconds) => tasks.cancel_when(call, () => { _ = tasks.sleep(seconds * 1s) })
    :deadline(seconds) => tasks.limit_waits(seconds * 1s, call)
    :cleaning_up(seconds) => tasks.cancel_when(
      () => as_cleanup(() => {
        _ = tasks.sleep(seconds * 1s)
        call()
      }),
      () => {},
    )
  }
}

// Ways for an action to spend a second, or to wait longer. Only `:checked` fails when it's
// interrupted.
type Work = sleep | checked | machine | two_tasks | own_timeout | long(Manner, Seconds)
type Job = List<Work> where it.size <= 3

data Line { is_ph_step: Bool, job: Job }
type Lines = List<Line> where 1 <= it.size <= 4

port Machine {
  operate() within 10s -> finished
}

type SlowMachine {}

SlowMachine is Machine {
  fn operate(self) -> Machine.operate {
    if sleeps(1s) { :finished } else { :canceled }
  }
}

with Machine = SlowMachine {}

// Returns whether the work was really done.
fn work(kind: Work) -> Bool {
  match kind {
    :sleep | :checked => sleeps(1s)
    :machine => Machine.operate() is :finished
    :two_tasks => tasks.all(() => sleeps(500ms), () => sleeps(1s)) == (true, true)
    // An action's own time limit is part of its work, and no interruption.
    :own_timeout => {
      _ = tasks.limit_waits(100ms, () => sleeps(forever))
      sleeps(900ms)
    }
    :long(manner, seconds) => waits(manner, 1s + seconds * 2s)
  }
}

// What the maker should be told of a run.
type Verdict = done | failed | in_doubt

data Run { step: Int, is_whole: Bool, verdict: Verdict }

port Journal {
  record(run: Run)

  // When the present call's cleanup work runs out of time.
  cleanup_end() -> MonotonicTime?
  set_cleanup_end(end: MonotonicTime)
}

shared type FakeJournal { runs: List<Run> = [], end: MonotonicTime? = none }

FakeJournal is Journal {
  fn cleanup_end(self) -> MonotonicTime? { @end }
  fn set_cleanup_end(edit self, end: MonotonicTime) { @end = end }
  fn record(edit self, run: Run) { @runs.push(run) }
}

with Journal = FakeJournal {}

fn act(step: Int, job: Job) {
  var is_whole = true, has_noticed = false, is_plainly_cut = false
  for kind in job {
    if work(kind) { continue }
    is_whole = false
    if kind is :checked { has_noticed = true }
    if kind is not :long(:as_cleanup | :as_cleanup_in_task, _) { is_plainly_cut = true }
  }

  is_late = Journal.cleanup_end() is some(end) and Clock.monotonic() >= end
  verdict: Verdict = if is_plainly_cut { :failed } else if is_late { :in_doubt } else { :done }
  Journal.record(Run { step, is_whole, verdict })
  if has_noticed { fail ActionFailed { reason: "cut off" } }
}

fn start(lines: [Line]) -> Batch {
  var steps = List<Step>(), actions = Actions.new()
  for index, line in lines {
    trigger: cheesemake.Trigger = if line.is_ph_step { :at_ph(6.2, 1h) } else { :after(0s) }
    steps.push(Step { name: "{index}", trigger })
    actions.register("{index}", () => act(index, line.job))
  }

  Batch.start(Recipe.new(steps), actions)
}

fn carry_on(edit batch: Batch) {
  step = (batch.failed_step() else batch.step_in_doubt()) else return batch.poll()
  batch.retry(step) catch _ { panic("the step can be retried") }
}

// Judges the batch by the work that was really done.
fn check(batch: Batch) {
  for index, row in batch.plan.rows {
    if row.status is :done {
      expect Journal.runs.any(run => run.step == index and run.is_whole)
    }
  }

  var finished = 0
  for run in Journal.runs {
    expect run.step == finished
    if run.verdict is :done { finished += 1 }
  }

  expect batch.plan.rows.count(row => row.status is :done) == finished
  expect Board.alerts.count(alert => alert is :action_failed(_, _))
    == Journal.runs.count(run => run.verdict is :failed)
  expect Board.alerts.count(alert => alert is :step_in_doubt(_, _, _))
    == Journal.runs.count(run => run.verdict is :in_doubt)
  expect (batch.failed_step() is not none) == (Journal.runs.last()?.verdict == :failed)
  expect (batch.step_in_doubt() is not none) == (Journal.runs.last()?.verdict == :in_doubt)
}

test "a step is done exactly when all its work is known to be" (
  lines: Lines,
  calls: List<Interruption>,
) {
  sim.set_max_delay(0ms)
  Probe.ph = 6.0
  runs.keeping(() => {
    var batch = start(lines)
    for interruption in calls {
      interrupt(interruption, () => carry_on(edit batch))
      check(batch)
    }

    // Once it's left in peace, the batch gets to its end.
    for _ in lines { interrupt(:undisturbed, () => carry_on(edit batch)) }
    check(batch)
    expect batch.is_finished()
  })
}

// Generated jobs seldom outlast the time for cleanup work, so this tries each that can.
test "a long wait is judged in the same way, however it's interrupted" {
  sim.set_max_delay(0ms)
  seconds = each(0..=4)
  interruption = each(Interruption.cancel(seconds), :deadline(seconds), :cleaning_up(seconds))
  long = Line { is_ph_step: false, job: [:long(each(Manner.all), each(0..=4))] }
  runs.keeping(() => {
    var batch = start([long, Line { is_ph_step: false, job: [] }])
    interrupt(interruption, () => batch.tick())
    check(batch)
  })
}

// What a driver says if its wait is interrupted.
table Excuse | answer: Probe.measure {
  canceled   | :canceled
  no_reading | :no_reading
  reading    | :ph(6.0)
}

// How long a reading may take and still count, if its driver waits in this manner.
fn time_allowed(manner: Manner, interruption: Interruption) -> Duration {
  match (manner, interruption) {
    (_, :deadline(0)) => 0s  // The probe isn't asked.
    (:plainly, :cancel(seconds) | :deadline(seconds)) => seconds * 1s
    (_, :cleaning_up(seconds)) => 5s - seconds * 1s
    else => 5s
  }
}

test "a reading counts only if it's whole and in time, and only a fair chance earns blame" (
  interruption: Interruption,
  has_reading: Bool,
  excuse: Excuse,
) {
  sim.set_max_delay(0ms)
  manner = each(Manner.all)
  takes = each(500ms, 2500ms, 4500ms, 5500ms, 60s, forever)
  is_in_time = takes < time_allowed(manner, interruption)
  had_its_chance = match interruption {
    :undisturbed | :cleaning_up(_) => true  // Cleanup work has a deadline, and sees no cancel.
    :cancel(_) => is_in_time
    :deadline(seconds) => seconds > 0
  }

  answer: Probe.measure = if has_reading { :ph(6.0) } else { :no_reading }
  with Probe = WaitingProbe { takes, manner, answer, if_interrupted: excuse.answer } {
    runs.keeping(() => {
      var batch = start([Line { is_ph_step: true, job: [] }])
      interrupt(interruption, () => batch.poll())
      gave_reading = has_reading and is_in_time
      expect Journal.runs.size == if gave_reading { 1 } else { 0 }
      expect batch.is_finished() == gave_reading
      expect Board.alerts
        == if had_its_chance and not gave_reading { [:probe_silent("0")] } else { [] }
    })
  }
}
