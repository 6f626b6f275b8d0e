// What a cancel or a deadline does to an action, a save and a reading. Examples of each come first,
// and then tests that interrupt a controller's calls at every kind of moment.

import cheesemake {
  Action, ActionFailed, Actions, Batch, BatchClock, Board, Probe, Recipe, Records, Step,
}
import runs
import sim
import tasks
import ./vat { FakeMachines, Machines, minute, minutes, start, statuses }
import ./waiting { Manner, WaitingProbe, sleeps, waits }

with cheesemake, Machines = FakeMachines {}

// Stops the controller that long into the call, once by a cancel and once by a deadline.
fn tick_and_stop(edit batch: Batch, delay: Duration) {
  if each(true, false) {
    tasks.cancel_when(() => batch.tick(), () => { _ = tasks.sleep(delay) })
  } else {
    tasks.limit_waits(delay, () => batch.tick())
  }
}

const drain_and_turn = "drain: after 0s\nturn: after 0s"

fn actions_with_drain(take drain: Action) -> Actions {
  var actions = Actions.new()
  actions.register("drain", () => {
    Machines.operate("drain")
    drain()
  })

  actions.register("turn", () => Machines.operate("turn"))
  actions
}

// Actions.

test "an action that's interrupted isn't done, and the next one doesn't run" {
  runs.keeping(() => {
    var actions = Actions.new()
    actions.register("stir", () => { _ = tasks.sleep(20m) })
    actions.register("drain", () => Machines.operate("drain"))
    var batch = Batch.start(Recipe.parse("stir: after 0s\ndrain: after 0s"), actions)
    tick_and_stop(edit batch, 1s)
    expect Machines.operated == []
    expect statuses(batch.plan) == [:failed("it was interrupted"), :upcoming]
    expect Board.alerts == [:action_failed("stir", "it was interrupted")]

    batch.retry("stir")
    expect Machines.operated == ["drain"] and batch.is_finished()
  })
}

test "an action that holds off a cancel, and finishes within 5 seconds of it, is done" {
  runs.keeping(() => {
    var actions = Actions.new()
    actions.register("cut", () => { _ = tasks.uncanceled(1m, () => tasks.sleep(5900ms)) })
    var batch = Batch.start(Recipe.parse("cut: after 0s"), actions)
    tick_and_stop(edit batch, 1s)
    expect batch.is_finished() and Board.alerts == []
  })
}

test "an action that's cut short as cleanup work is in doubt, until it's retried" {
  runs.keeping(() => {
    BatchClock.time = minute(0)
    actions = actions_with_drain(() => { _ = waits(:as_cleanup, 20s) })
    var batch = Batch.start_saving(Recipe.parse(drain_and_turn), actions, Records.save)
    tick_and_stop(edit batch, 2s)
    expect Machines.operated == ["drain"] and statuses(batch.plan) == [:in_doubt, :upcoming]
    expect Board.alerts == [:step_in_doubt("drain", minute(0), minute(0))]

    if each(true, false) {
      batch = Batch.resume(Records.saved.last() else "", actions, Records.save)
    }

    batch.tick()
    expect Machines.operated == ["drain"] and batch.step_in_doubt() == "drain"

    batch.retry("drain")
    expect Machines.operated == ["drain", "drain", "turn"] and batch.is_finished()
  })
}

test "an action whose cleanup work finishes in time is done" {
  runs.keeping(() => {
    actions = actions_with_drain(() => { _ = waits(:as_cleanup, 4s) })
    var batch = Batch.start_saving(Recipe.parse(drain_and_turn), actions, Records.save)
    tick_and_stop(edit batch, 2s)
    expect Machines.operated == ["drain", "turn"] and batch.is_finished() and Board.alerts == []
  })
}

test "an action that holds off a stop for longer is in doubt, and can be confirmed" {
  runs.keeping(() => {
    BatchClock.time = minute(0)
    actions = actions_with_drain(() => {
      _ = tasks.uncanceled(1m, () => tasks.sleep(30s))
      BatchClock.advance(30s)
    })

    var batch = if each(true, false) {
      Batch.start_saving(Recipe.parse(drain_and_turn), actions, Records.save)
    } else {
      Batch.start(Recipe.parse(drain_and_turn), actions)
    }

    tick_and_stop(edit batch, 2s)
    expect batch.step_in_doubt() == "drain" and batch.failed_step() is none
    expect Board.alerts == [:step_in_doubt("drain", minute(0), minute(0))]
    expect Board.plans.last() == batch.plan and statuses(batch.plan) == [:in_doubt, :upcoming]

    batch.confirm("drain", each(none, minute(0)))
    expect Machines.operated == ["drain", "turn"] and batch.is_finished()
  })
}

// Saves.

fn save_slowly(record: Str) {
  if tasks.sleep(1s) is :woke { Records.save(record) }
}

test "an action's end is saved even if the controller is stopping" {
  runs.keeping(() => {
    var actions = Actions.new()
    actions.register("stir", () => { _ = tasks.sleep(20m) })
    var batch = Batch.start_saving(Recipe.parse("stir: after 0s"), actions, save_slowly)
    tick_and_stop(edit batch, 10s)
    expect Records.saved.size == 3 and not batch.needs_saving()
    expect Board.alerts == [:action_failed("stir", "it was interrupted")]
  })
}

test "long after a stop, a save has to hold off the cancel too, or it counts as failed" {
  runs.keeping(() => {
    var actions = Actions.new()
    actions.register("cut", () => { _ = tasks.uncanceled(2m, () => tasks.sleep(1m)) })
    holds_off = each(true, false)
    var batch = Batch.start_saving(Recipe.parse("cut: after 0s"), actions, record => {
      if holds_off { tasks.uncanceled(30s, () => save_slowly(record)) } else { save_slowly(record) }
    })

    tick_and_stop(edit batch, 10s)
    expect batch.step_in_doubt() == "cut" and batch.needs_saving() == not holds_off
    expect Records.saved.size == if holds_off { 3 } else { 2 }
    expect Board.alerts[0] is :step_in_doubt("cut", _, _)
    expect Board.alerts[1..].list()
      == if holds_off { [] } else { [:save_failed("it was interrupted")] }
  })
}

test "a save that's cut short as cleanup work, and still returns, is taken at its word" {
  runs.keeping(() => {
    var batch = Batch.start_saving(
      Recipe.parse(drain_and_turn),
      actions_with_drain(() => {}),
      _ => { _ = waits(:as_cleanup, 20s) },
    )

    tick_and_stop(edit batch, 2s)
    expect Machines.operated == ["drain"] and not batch.needs_saving()

    // The action came too long after the stop to be sure of.
    expect Board.alerts.size == 1 and batch.step_in_doubt() == "drain"
  })
}

// Readings.

test "a canceled reading isn't blamed on the probe, and still updates the plan" {
  runs.keeping(() => {
    var batch = start("drain: at pH 6.2, expected after 1h")
    BatchClock.advance(2h)
    Probe.measure.answer_next(:canceled)
    batch.poll()
    expect Board.alerts == [] and Machines.operated == []
    expect Board.plans.map(minutes) == [[60], [120]]
  })
}

test "stopping the controller during a reading fires nothing, and doesn't blame the probe" {
  with Probe = WaitingProbe { takes: 3s, if_interrupted: each(:canceled, :ph(6.0)) } {
    runs.keeping(() => {
      var batch = start("drain: at pH 6.2, expected after 1h")
      BatchClock.advance(2h)
      tasks.cancel_when(() => batch.poll(), () => { _ = tasks.sleep(1s) })
      expect Machines.operated == [] and minutes(batch.plan) == [120]
      expect Board.alerts == []
    })
  }
}

test "a probe that hangs is reported, even if the controller's own deadline comes first" {
  with Probe = WaitingProbe { takes: forever, if_interrupted: each(:canceled, :ph(6.0)) } {
    runs.keeping(() => {
      var batch = start("drain: at pH 6.2, expected after 1h")
      tasks.limit_waits(1s, () => batch.poll())
      expect Board.alerts == [:probe_silent("drain")] and Machines.operated == []
    })
  }
}

// Every kind of moment.

// There are few values, so that an interruption often comes just as a wait ends.
type Seconds = Int where 0 <= it <= 4

// What ends a call's waits early. A deadline of 0 has passed before the call begins. With
// `cleaning_up`, the call is itself cleanup work, and begins that long after a cancel.
type Interruption = undisturbed | cancel(Seconds) | deadline(Seconds) | cleaning_up(Seconds)

fn interrupt(interruption: Interruption, call: fn()) {
  Journal.set_cleanup_end(
    Clock.monotonic() + match interruption {
      :undisturbed => forever
      :cancel(seconds) | :deadline(seconds) => seconds * 1s + 5s
      :cleaning_up(_) => 5s
    }
  )

  match interruption {
    :undisturbed => call()
    :cancel(seconds) => tasks.cancel_when(call, () => { _ = tasks.sleep(seconds * 1s) })
    :deadline(seconds) => tasks.limit_waits(seconds * 1s, call)
    :cleaning_up(seconds) => tasks.cancel_when(
      () => as_cleanup(() => {
        _ = tasks.sleep(seconds * 1s)
        call()
      }),
      () => {},
    )
  }
}

// Ways for an action to spend a second, or to wait longer. Only `:checked` fails when it's
// interrupted.
type Work = sleep | checked | pump | two_tasks | own_timeout | long(Manner, Seconds)
type Job = List<Work> where it.size <= 3

data Line { is_ph_step: Bool, job: Job }
type Lines = List<Line> where 1 <= it.size <= 4

port Pump {
  operate() within 10s -> finished
}

type SlowPump {}

SlowPump is Pump {
  fn operate(self) -> Pump.operate {
    if sleeps(1s) { :finished } else { :canceled }
  }
}

with Pump = SlowPump {}

// Returns whether the work was really done.
fn work(kind: Work) -> Bool {
  match kind {
    :sleep | :checked => sleeps(1s)
    :pump => Pump.operate() is :finished
    :two_tasks => tasks.all(() => sleeps(500ms), () => sleeps(1s)) == (true, true)
    // An action's own time limit is part of its work, and no interruption.
    :own_timeout => {
      _ = tasks.limit_waits(100ms, () => sleeps(forever))
      sleeps(900ms)
    }
    :long(manner, seconds) => waits(manner, 1s + seconds * 2s)
  }
}

// What the maker should be told of a run.
type Verdict = done | failed | in_doubt

data Run { step: Int, is_whole: Bool, verdict: Verdict }

port Journal {
  record(run: Run)

  // When the present call's cleanup work runs out of time.
  cleanup_end() -> MonotonicTime?
  set_cleanup_end(end: MonotonicTime)
}

shared type FakeJournal { runs: List<Run> = [], end: MonotonicTime? = none }

FakeJournal is Journal {
  fn cleanup_end(self) -> MonotonicTime? { @end }
  fn set_cleanup_end(edit self, end: MonotonicTime) { @end = end }
  fn record(edit self, run: Run) { @runs.push(run) }
}

with Journal = FakeJournal {}

fn act(step: Int, job: Job) {
  var is_whole = true, has_noticed = false, is_plainly_cut = false
  for kind in job {
    if work(kind) { continue }
    is_whole = false
    if kind is :checked { has_noticed = true }
    if kind is not :long(:as_cleanup | :as_cleanup_in_task, _) { is_plainly_cut = true }
  }

  is_late = Journal.cleanup_end() is some(end) and Clock.monotonic() >= end
  verdict: Verdict = if is_plainly_cut { :failed } else if is_late { :in_doubt } else { :done }
  Journal.record(Run { step, is_whole, verdict })
  if has_noticed { fail ActionFailed { reason: "cut off" } }
}

fn start_jobs(lines: [Line]) -> Batch {
  var steps = List<Step>(), actions = Actions.new()
  for index, line in lines {
    trigger: cheesemake.Trigger = if line.is_ph_step { :at_ph(6.2, 1h) } else { :after(0s) }
    steps.push(Step { name: "{index}", trigger })
    actions.register("{index}", () => act(index, line.job))
  }

  Batch.start(Recipe.new(steps), actions)
}

fn carry_on(edit batch: Batch) {
  step = (batch.failed_step() else batch.step_in_doubt()) else return batch.poll()
  batch.retry(step) catch _ { panic("the step can be retried") }
}

// Judges the batch by the work that was really done.
fn check(batch: Batch) {
  for index, row in batch.plan.rows {
    if row.status is :done {
      expect Journal.runs.any(run => run.step == index and run.is_whole)
    }
  }

  var finished = 0
  for run in Journal.runs {
    expect run.step == finished
    if run.verdict is :done { finished += 1 }
  }

  expect batch.plan.rows.count(row => row.status is :done) == finished
  expect Board.alerts.count(alert => alert is :action_failed(_, _))
    == Journal.runs.count(run => run.verdict is :failed)
  expect Board.alerts.count(alert => alert is :step_in_doubt(_, _, _))
    == Journal.runs.count(run => run.verdict is :in_doubt)
  expect (batch.failed_step() is not none) == (Journal.runs.last()?.verdict == :failed)
  expect (batch.step_in_doubt() is not none) == (Journal.runs.last()?.verdict == :in_doubt)
}

test "a step is done exactly when all its work is known to be" (
  lines: Lines,
  calls: List<Interruption>,
) {
  sim.set_max_delay(0ms)
  Probe.ph = 6.0
  runs.keeping(() => {
    var batch = start_jobs(lines)
    for interruption in calls {
      interrupt(interruption, () => carry_on(edit batch))
      check(batch)
    }

    // Once it's left in peace, the batch gets to its end.
    for _ in lines { interrupt(:undisturbed, () => carry_on(edit batch)) }
    check(batch)
    expect batch.is_finished()
  })
}

// Generated jobs seldom outlast the time for cleanup work, so this tries each that can.
test "a long wait is judged in the same way, however it's interrupted" {
  sim.set_max_delay(0ms)
  seconds = each(0..=4)
  interruption = each(Interruption.cancel(seconds), :deadline(seconds), :cleaning_up(seconds))
  long = Line { is_ph_step: false, job: [:long(each(Manner.all), each(0..=4))] }
  runs.keeping(() => {
    var batch = start_jobs([long, Line { is_ph_step: false, job: [] }])
    interrupt(interruption, () => batch.tick())
    check(batch)
  })
}

// What a driver says if its wait is interrupted.
table Excuse | answer: Probe.measure {
  canceled   | :canceled
  no_reading | :no_reading
  reading    | :ph(6.0)
}

// How long a reading may take and still count, if its driver waits in this manner.
fn time_allowed(manner: Manner, interruption: Interruption) -> Duration {
  match (manner, interruption) {
    (_, :deadline(0)) => 0s  // The probe isn't asked.
    (:plainly, :cancel(seconds) | :deadline(seconds)) => seconds * 1s
    (_, :cleaning_up(seconds)) => 5s - seconds * 1s
    else => 5s
  }
}

test "a reading counts only if it's whole and in time, and only a fair chance earns blame" (
  interruption: Interruption,
  has_reading: Bool,
  excuse: Excuse,
) {
  sim.set_max_delay(0ms)
  manner = each(Manner.all)
  takes = each(500ms, 2500ms, 4500ms, 5500ms, 60s, forever)
  is_in_time = takes < time_allowed(manner, interruption)
  had_its_chance = match interruption {
    :undisturbed | :cleaning_up(_) => true  // Cleanup work has a deadline, and sees no cancel.
    :cancel(_) => is_in_time
    :deadline(seconds) => seconds > 0
  }

  answer: Probe.measure = if has_reading { :ph(6.0) } else { :no_reading }
  with Probe = WaitingProbe { takes, manner, answer, if_interrupted: excuse.answer } {
    runs.keeping(() => {
      var batch = start_jobs([Line { is_ph_step: true, job: [] }])
      interrupt(interruption, () => batch.poll())
      gave_reading = has_reading and is_in_time
      expect Journal.runs.size == if gave_reading { 1 } else { 0 }
      expect batch.is_finished() == gave_reading
      expect Board.alerts
        == if had_its_chance and not gave_reading { [:probe_silent("0")] } else { [] }
    })
  }
}
