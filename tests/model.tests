// Compares a batch with a plain model of the rules, using only what a controller can import.

import cheesemake { ActionFailed, Actions, Alert, Batch, Ph, Recipe, Status, Step }
import cheesemake { BatchClock, Board, Probe, Records, SaveFailed }
import random
import runs

with cheesemake

// There are few values, so that readings often equal targets and waits often equal gaps.
type Minutes = Int where 0 <= it <= 3
type Level = Int where 4 <= it <= 6
type Failures = Int where 0 <= it <= 3
type Offset = Int where -3 <= it <= 3  // From the current step.

// A step's action takes `takes` minutes, and fails its first `failures` runs.
data Line { gap: Minutes, target: Level?, takes: Minutes, failures: Failures }
type Lines = List<Line> where 1 <= it.size <= 4
type Answer = ph(Level) | no_reading | timed_out | malformed | cut_short | canceled
type Room = Int where 0 <= it <= 3  // How many more saves will work.

type Call =
  | wait(Minutes)
  | set_back(Minutes)
  | tick
  | feed(Level)
  | poll(Answer)
  | retry(Offset)
  | confirm(Offset, minutes_ago: Offset?)
  | correct(Offset, minutes_later: Offset)  // Than the plan has it.
  | set_room(Room?)
  | restart

const every_call: List<Call> = [
  :wait(1),
  :wait(3),
  :set_back(2),
  :tick,
  :feed(4),
  :feed(6),
  :retry(-1),
  :retry(0),
  :retry(1),
  :poll(:ph(4)),
  :poll(:ph(6)),
  :poll(:no_reading),
  :poll(:timed_out),
  :poll(:malformed),
  :poll(:cut_short),
  :poll(:canceled),
  :confirm(0, none),
  :confirm(0, -1),
  :confirm(0, 1),
  :confirm(0, 3),
  :confirm(1, none),
  :correct(-1, -1),
  :correct(-1, 0),
  :correct(-1, 1),
  :correct(-1, 3),
  :correct(-2, 1),
  :correct(-3, 1),
  :correct(0, 0),
  :set_room(1),
  :set_room(none),
  :restart,
]

// What a restart finds.
data Saved { now: Int = 0, done_at: List<Int> = [], is_stuck: Bool = false, began: Int? = none }

data Model {
  lines: List<Line>,
  clock: Int = 0,
  now: Int = 0,  // The latest time that the batch has seen.
  done_at: List<Int> = [],
  is_stuck: Bool = false,
  runs: List<(Int, Int)> = [],  // Each run's step and starting minute.
  alerts: List<Alert> = [],
  measurements: Int = 0,
  is_outage_reported: Bool = false,
  is_saving: Bool,
  in_doubt_since: Int? = none,
  saved: List<Saved> = [Saved {}],
  room: Int? = none,
  is_unsaved: Bool = false,
  is_disk_reported: Bool = false,
}

fn Model.is_held_up(self) -> Bool { @is_stuck or @in_doubt_since is not none }

fn Model.save(edit self, began: Int?) -> Bool {
  if not @is_saving { return true }
  if @room == 0 {
    if not @is_disk_reported { @alerts.push(:save_failed("disk full")) }
    @is_disk_reported = true
    return false
  }

  @room = @room.map(left => left - 1)
  @saved.push(Saved { now: @now, done_at: @done_at, is_stuck: @is_stuck and began is none, began })
  @is_unsaved = false
  @is_disk_reported = false
  true
}

fn Model.save_outcome(edit self) { @is_unsaved = not @save(@in_doubt_since) }

fn Model.begin_call(edit self) {
  @now = max(@now, @clock)
  if @is_unsaved { @save_outcome() }
}

// Runs the current step's action if a save allows it, and then the steps that are due.
fn Model.run_action(edit self) {
  if not @save(@now) { return }
  @in_doubt_since = none
  index = @done_at.size
  earlier = @runs.count(run => run.0 == index)
  @is_stuck = earlier < @lines[index].failures
  @runs.push((index, @clock))
  @clock += @lines[index].takes
  @now = max(@now, @clock)
  @is_outage_reported = false
  if @is_stuck {
    @alerts.push(:action_failed("{index}", "jam {earlier}"))
  } else {
    @done_at.push(@now)
  }

  @save_outcome()
  @run_due_steps()
}

fn Model.run_due_steps(edit self) {
  if not @is_held_up() and @lines.get(@done_at.size) is some(line) {
    if line.target is not none or @now < (@done_at.last() else 0) + line.gap { return }
    @run_action()
  }
}

// The pH that the batch is waiting for.
fn Model.target(self) -> Level? {
  if @is_held_up() { none } else { @lines.get(@done_at.size)?.target }
}

fn Model.read(edit self, level: Level?) {
  @begin_call()
  if level is some(ph) and @target() is some(most) and ph <= most { return @run_action() }
  @run_due_steps()
}

fn Model.poll(edit self, answer: Answer) {
  if @target() is none { return @read(none) }
  @measurements += 1
  if answer is :ph(level) {
    @is_outage_reported = false
    return @read(level)
  }

  if answer is not :canceled and not @is_outage_reported {
    @alerts.push(:probe_silent("{@done_at.size}"))
    @is_outage_reported = true
  }

  @read(none)
}

fn Model.retry(edit self) {
  @begin_call()
  @run_action()
}

// Returns whether it was accepted.
fn Model.confirm(edit self, offset: Offset, finished: Int?) -> Bool {
  now = max(@now, @clock)
  began = @in_doubt_since else return false
  if offset != 0 or not (began <= (finished else now) <= now) { return false }
  @now = now
  @in_doubt_since = none
  @done_at.push(finished else now)
  @save_outcome()
  @run_due_steps()
  true
}

// Returns whether it was accepted.
fn Model.correct(edit self, index: Int, finished: Int) -> Bool {
  now = max(@now, @clock)
  planned = @done_at.get(index) else return false
  if not (planned <= finished <= now) { return false }

  // Every step that has begun must still have had its gap.
  var times = copy @done_at
  times[index] = finished
  if @is_held_up() { times.push(@in_doubt_since else now) }
  for later in 1..times.size {
    gap = if @lines[later].target is none { @lines[later].gap } else { 0 }
    if times[later] < times[later - 1] + gap { return false }
  }

  @now = now
  @done_at[index] = finished
  @save_outcome()
  true
}

// Returns whether it was accepted.
fn Model.restart(edit self) -> Bool {
  saved = @saved[@saved.size - 1]
  if @clock < saved.now { return false }
  @now = @clock
  @done_at = saved.done_at
  @is_stuck = saved.is_stuck
  @in_doubt_since = saved.began
  @is_outage_reported = false
  @is_disk_reported = false
  @is_unsaved = false

  step = "{@done_at.size}"
  if @is_stuck { @alerts.push(:action_failed(step, @last_jam())) }
  if saved.began is some(began) {
    @alerts.push(:step_in_doubt(step, morning + began * 1m, morning))
  }

  true
}

fn Model.last_jam(self) -> Text { "jam {@runs.count(run => run.0 == @done_at.size) - 1}" }

fn Model.plan(self) -> List<Int> {
  var times = copy @done_at
  for line in @lines[@done_at.size..] {
    is_stuck = @is_held_up() and times.size == @done_at.size
    times.push(if is_stuck { @now } else { max(@now, (times.last() else 0) + line.gap) })
  }

  times
}

fn Model.shifts(self) -> List<Int> {
  times = @plan()
  List.filled_by(times.size, index => times[index] - @lines[..index + 1].sum(line => Int(line.gap)))
}

fn Model.statuses(self) -> List<Status> {
  var statuses = List.filled(@done_at.size, Status.done)
  if statuses.size < @lines.size {
    statuses.push(
      if @is_stuck { :failed(@last_jam()) } else if @is_held_up() { :in_doubt } else { :waiting }
    )
  }

  statuses.grow_to(@lines.size, :upcoming)
  statuses
}

// Records the actions that really ran.
port Journal {
  // Lets the action's time pass, and returns how many times the step had run before.
  record(index: Int, takes: Duration) -> Int
}

shared type FakeJournal { runs: List<(Int, Int)> = [] }

FakeJournal is Journal {
  fn record(edit self, index: Int, takes: Duration) -> Int {
    earlier = @runs.count(run => run.0 == index)
    @runs.push((index, minute_of(BatchClock.now())))
    BatchClock.advance(takes)
    earlier
  }
}

with Journal = FakeJournal {}

port Space {
  take_room() -> Bool
}

shared type FakeSpace { room: Int? = none }

FakeSpace is Space {
  fn take_room(edit self) -> Bool {
    if @room == 0 { return false }
    @room = @room.map(left => left - 1)
    true
  }
}

with Space = FakeSpace {}

fn save(record: Str) {
  if not Space.take_room() { fail SaveFailed { reason: "disk full" } }
  Records.save(record)
}

// It isn't the epoch, so that counting from there would show.
const morning = Moment.from_seconds(1_800_000_000)

fn minute_of(time: Moment) -> Int { (time - morning) / 1m }
fn ph_of(level: Level) -> Ph { cheesemake.Hundredths.units(level * 100) }

fn start(lines: [Line], is_saving: Bool) -> Batch {
  BatchClock.time = morning
  var steps = List<Step>()
  for index, line in lines {
    gap = line.gap * 1m
    steps.push(Step {
      name: "{index}",
      trigger: if line.target is some(level) { :at_ph(ph_of(level), gap) } else { :after(gap) },
    })
  }

  (recipe, actions) = (Recipe.new(steps), actions_for(lines))
  if is_saving { Batch.start_saving(recipe, actions, save) } else { Batch.start(recipe, actions) }
}

fn actions_for(lines: [Line]) -> Actions {
  var actions = Actions.new()
  for index, line in lines {
    actions.register("{index}", () => {
      earlier = Journal.record(index, line.takes * 1m)
      if earlier < line.failures { fail ActionFailed { reason: "jam {earlier}" } }
    })
  }

  actions
}

fn set_probe(answer: Answer) {
  Probe.measure.answer_next(match answer {
    :ph(level) => :ph(ph_of(level))
    :no_reading => :no_reading
    :timed_out => :timed_out
    :malformed => :malformed
    :cut_short => :cut_short(:ph(0))
    :canceled => :canceled
  })
}

// Makes a call of the batch and of the model, and compares all that a maker could see.
fn compare(edit batch: Batch, edit model: Model, call: Call) {
  match call {
    :wait(minutes) => {
      BatchClock.advance(minutes * 1m)
      model.clock += minutes
      return
    }
    :set_back(minutes) => {
      BatchClock.advance(minutes * -1m)
      model.clock -= minutes
      return
    }
    :tick => {
      batch.tick()
      model.read(none)
    }
    :feed(level) => {
      batch.feed_ph(ph_of(level))
      model.read(level)
    }
    :poll(answer) => {
      if model.target() is not none { set_probe(answer) }
      batch.poll()
      model.poll(answer)
    }
    :retry(offset) => {
      step = "{model.done_at.size + offset}"
      if model.is_held_up() and offset == 0 {
        batch.retry(step)
        model.retry()
      } else {
        expect batch.retry(step) fails cheesemake.NothingToRetry { step }
      }
    }
    :confirm(offset, minutes_ago) => {
      step = "{model.done_at.size + offset}"
      finished = minutes_ago.map(ago => model.clock - ago)
      at = finished.map(minute => morning + minute * 1m)
      if model.confirm(offset, finished) {
        batch.confirm(step, at)
      } else {
        expect batch.confirm(step, at) fails
      }
    }
    :correct(offset, minutes_later) => {
      index = model.done_at.size + offset
      finished = (model.plan().get(index) else model.clock) + minutes_later
      if model.correct(index, finished) {
        batch.correct("{index}", morning + finished * 1m)
      } else {
        expect batch.correct("{index}", morning + finished * 1m) fails
      }
    }
    :set_room(room) => {
      Space.room = room
      model.room = room
    }
    :restart => if Records.saved.last() is some(record) {
      actions = actions_for(model.lines)
      if model.restart() {
        batch = Batch.resume(record, actions, save)
      } else {
        expect Batch.resume(record, actions, save) fails cheesemake.ClockBehind { .. }
      }
    }
  }

  rows = batch.plan.rows
  expect Journal.runs == model.runs
  expect Board.plans.last() == batch.plan
  expect rows.map(row => minute_of(row.at)) == model.plan()
  expect rows.map(row => row.shift() / 1m) == model.shifts()
  expect rows.map(row => row.status) == model.statuses()
  expect Board.alerts == model.alerts
  expect Probe.measure.calls.size == model.measurements
  expect batch.failed_step() == if model.is_stuck { "{model.done_at.size}" } else { none }
  expect batch.step_in_doubt() == model.in_doubt_since.map(_ => "{model.done_at.size}")
  expect Records.saved.size == if model.is_saving { model.saved.size } else { 0 }
  expect batch.needs_saving() == model.is_unsaved
  expect batch.is_finished() == (model.done_at.size == model.lines.size)
}

test "a batch agrees with the model" (lines: Lines, calls: List<Call>) {
  runs.keeping(() => {
    is_saving = each(false, true)
    var batch = start(lines, is_saving), model = Model { lines, is_saving }

    // Repeating the calls takes more batches through to their end.
    for call in calls + calls + calls { compare(edit batch, edit model, call) }
  })
}

// Generated calls seldom get far, so this keeps choosing them until the batch has finished.
test "a long batch agrees with the model, to its end and after it" (seed: u64) {
  runs.keeping(() => {
    var rng = random.new(seed)
    size = 5 + rng.below(20)
    lines = List.filled_by(size, _ => Line {
      gap: rng.below(4),
      target: if rng.below(2) == 0 { 4 + rng.below(3) } else { none },
      takes: rng.below(4),
      failures: rng.below(3),
    })

    is_saving = each(false, true)
    var batch = start(lines, is_saving), model = Model { lines, is_saving }
    while not batch.is_finished() {
      compare(edit batch, edit model, every_call[rng.below(every_call.size)])
    }

    for call in every_call { compare(edit batch, edit model, call) }
  })
}
