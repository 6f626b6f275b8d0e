// Compares a batch with a plain model of the rules, using only what a controller can import.

import cheesemake { ActionFailed, Actions, Batch, BatchClock, Board, Ph, Probe, Recipe, Step }
import runs

with cheesemake

// There are few values, so that readings often equal targets and waits often equal gaps.
type Minutes = Int where 0 <= it <= 3
type Level = Int where 4 <= it <= 6
type Position = Int where 0 <= it <= 3

// A step's action takes `takes` minutes, and fails its first `failures` runs.
data Line { gap: Minutes, target: Level?, takes: Minutes, failures: Position }
type Lines = List<Line> where 1 <= it.size <= 4
type Call = wait(Minutes) | tick | feed(Level) | poll(Level?) | retry(Position)

data Model {
  lines: Lines,
  now: Int = 0,
  done_at: List<Int> = [],
  is_stuck: Bool = false,
  runs: List<(Int, Int)> = [],  // Each run's step and starting minute.
  failures: Int = 0,
}

fn Model.run_action(edit self) {
  index = @done_at.size
  @is_stuck = @runs.count(run => run.0 == index) < @lines[index].failures
  @runs.push((index, @now))
  @now += @lines[index].takes
  if @is_stuck { @failures += 1 } else { @done_at.push(@now) }
}

fn Model.run_due_steps(edit self) {
  while not @is_stuck and @lines.get(@done_at.size) is some(line) {
    if line.target is not none or @now < (@done_at.last() else 0) + line.gap { return }
    @run_action()
  }
}

fn Model.read(edit self, level: Level?) {
  target = @lines.get(@done_at.size)?.target
  if not @is_stuck and level is some(ph) and target is some(most) and ph <= most { @run_action() }
  @run_due_steps()
}

fn Model.plan(self) -> List<Int> {
  var times = copy @done_at
  for line in @lines[@done_at.size..] {
    is_stuck = @is_stuck and times.size == @done_at.size
    times.push(if is_stuck { @now } else { max(@now, (times.last() else 0) + line.gap) })
  }

  times
}

// Records the actions that really ran.
port Journal {
  // Lets the action's time pass, and returns how many times the step had run before.
  record(index: Int, takes: Duration) -> Int
}

shared type FakeJournal { runs: List<(Int, Int)> = [] }

FakeJournal is Journal {
  fn record(edit self, index: Int, takes: Duration) -> Int {
    earlier = @runs.count(run => run.0 == index)
    @runs.push((index, minute_of(BatchClock.now())))
    BatchClock.advance(takes)
    earlier
  }
}

with Journal = FakeJournal {}

fn minute_of(time: Moment) -> Int { (time - Moment.epoch()) / 1m }
fn ph_of(level: Level) -> Ph { cheesemake.Hundredths.units(level * 100) }

fn start(lines: Lines) -> Batch {
  var steps = List<Step>(), actions = Actions.new()
  for index, line in lines {
    gap = line.gap * 1m
    steps.push(Step {
      name: "{index}",
      trigger: if line.target is some(level) { :at_ph(ph_of(level), gap) } else { :after(gap) },
    })

    actions.register("{index}", () => {
      earlier = Journal.record(index, line.takes * 1m)
      if earlier < line.failures { fail ActionFailed { reason: "jammed" } }
    })
  }

  Batch.start(Recipe.new(steps), actions)
}

test "a batch agrees with the model" (lines: Lines, calls: List<Call>) {
  runs.keeping(() => {
    var batch = start(lines), model = Model { lines }

    // Repeating the calls takes more batches through to their end.
    for call in calls + calls + calls {
      match call {
        :wait(minutes) => {
          BatchClock.advance(minutes * 1m)
          model.now += minutes
          continue
        }
        :tick => {
          batch.tick()
          model.run_due_steps()
        }
        :feed(level) => {
          batch.feed_ph(ph_of(level))
          model.read(level)
        }
        :poll(level) => {
          Probe.ph = level.map(ph_of)
          batch.poll()
          model.read(level)
        }
        :retry(index) => {
          if not model.is_stuck or index != model.done_at.size {
            expect batch.retry("{index}") fails cheesemake.NothingToRetry { .. }
            continue
          }

          batch.retry("{index}")
          model.run_action()
          model.run_due_steps()
        }
      }

      expect Journal.runs == model.runs
      expect Board.plans.last() == batch.plan
      expect batch.plan.rows.map(row => minute_of(row.at)) == model.plan()
      expect batch.plan.rows.count(row => row.status is :done) == model.done_at.size
      expect Board.alerts.count(alert => alert is :action_failed(_, _)) == model.failures
      expect batch.is_finished() == (model.done_at.size == lines.size)
    }
  })
}
