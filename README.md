# cheesemake

This is a Stet package for the program that controls a creamery's vats. It runs a batch of cheese from a recipe. Each step waits either for a fixed time or for the curd's pH to fall to a target, and then runs the action that your controller gave it, such as starting the cutter or telling a worker to turn the moulds. When a target arrives early or late, the later steps move with it, and the cheese maker sees the new plan at once. A batch can also save its progress, and so survive a restart.

## Recipes and plans

A recipe has one step on each line, and each step has a name of its own. Blank lines and lines that begin with # are skipped. This is demo/cheddar.recipe:

```recipe
# A short cheddar make, from when the culture goes in.
add rennet: at pH 6.5, expected after 1h
cut: after 40m
stir: after 5m
drain: at pH 6.1, expected after 1h
turn: after 15m
turn again: after 15m
```

A timed step, such as the cut, waits for its *gap*. That counts from when the step before it finished, or for the first step, from the start of the batch. A pH step, such as the drain, waits for a reading at or below its target, however long that takes. Its "expected after" is only an estimate for the plan.

The *plan* gives each step's time in hours and minutes since the start, how far it has moved, and its status. In this folder, `stet run demo/main.stet` makes that cheddar in a pretend vat, in an instant. The milk reaches pH 6.5 a quarter of an hour early, and the plan becomes:

```text
0:45  add rennet  15 min early  running
1:25  cut         15 min early  upcoming
1:30  stir        15 min early  upcoming
2:30  drain       15 min early  upcoming, at pH 6.10
2:45  turn        15 min early  upcoming
3:00  turn again  15 min early  upcoming
```

## Running a batch

Make a project for your controller, and add the package to it. The last command lets the package use the real clock, time the probe and see that an action was interrupted.

```sh
stet new controller tool empty
cd controller
stet add PATH/TO/THIS/FOLDER creamery/cheesemake
echo "  may use Clock, tasks" >> package.stet
```

A controller registers an action for each step, and provides three ports. `BatchClock` gives the time, `Probe` measures the pH, and `Board` shows plans and alerts to the maker. Save this as src/main.stet:

```stet
import creamery/cheesemake { ActionFailed, Actions, Alert, Batch, Plan, Recipe, SteadyClock }
import creamery/cheesemake { BatchClock, Board, Probe }
import runs
import tasks

const recipe = """
  drain: at pH 6.2, expected after 1h30m
  turn: after 5s
  """

fn open_valve() -> Bool { true }

fn start_batch() -> Batch {
  var actions = Actions.new()
  actions.register("turn", () => Console.print("Please turn the moulds."))
  actions.register("drain", () => {
    if not open_valve() { fail ActionFailed { reason: "the valve is stuck" } }
  })

  Batch.start(Recipe.parse(recipe), actions)
}

type Meter {}

Meter is Probe {
  fn measure(self) -> Probe.measure { :ph(6.15) }  // Read your own hardware here.
}

type Screen {}

Screen is Board {
  fn show(self, plan: Plan) { Console.print("{plan}\n") }
  fn alert(self, alert: Alert) { Console.print("{alert}") }
}

fn main() {
  // Provide the ports outside `runs.keeping`, and keep the actions and the batch inside it.
  with BatchClock = SteadyClock.new(), Probe = Meter {}, Board = Screen {} {
    runs.keeping(() => {
      var batch = start_batch()
      while not batch.is_finished() and tasks.sleep(1s) is :woke {
        batch.poll()  // And call `batch.retry(step)` or `batch.confirm(step)` when the maker asks.
      }
    })
  }
}
```

Run it with `stet run src/main.stet`, which takes about six seconds. Its probe finds the curd sour enough at the first poll, so both steps come early. It prints the plan each time that it changes:

```text
1:30  drain  on time  waiting for pH 6.20
1:30  turn   on time  upcoming

0:00  drain  89 min early  running
0:00  turn   89 min early  upcoming

0:00  drain  89 min early  done
0:00  turn   89 min early  waiting

0:00  drain  89 min early  done
0:00  turn   89 min early  running

Please turn the moulds.
0:00  drain  89 min early  done
0:00  turn   89 min early  done
```

| Call | What it does |
|-|-|
| `Recipe.parse(text)`, `Recipe.new(steps)` | Loads a recipe from text, or from a list of steps. |
| `actions.register(step, action)` | Gives a step its action, which may use ports and wait. |
| `Batch.start(recipe, actions)` | Starts a batch, and runs nothing yet. It fails if a step has no action. |
| `batch.tick()` | Reads the clock, and runs the timed steps that are due. |
| `batch.feed_ph(ph)` | Does the same, with a reading that was just taken. |
| `batch.poll()` | Does the same, and reads the `Probe` itself if a step is waiting for a pH. |
| `batch.plan` | Holds each step's status, time and shift, as last sent to `Board.show`. |
| `batch.is_finished()` | Says whether every step is done. |

Actions run inside those calls, so give each vat's batch a task of its own. Give it its own `with`, `runs.keeping` and `Actions` too. An action uses the ports from where it was registered, so a shared one would drive the same machines for every vat. Your actions, your providers and your function for saving mustn't themselves drive a batch, read the `Probe` or call `Board.show`.

### When an action fails

The package takes an action that returns at its word. So one whose machine refuses, or outlasts the action's own time limit, has to fail with `ActionFailed`. That doesn't fail your call. The board gets an alert, and the batch waits. `batch.failed_step()` names the step, and `batch.retry(step)` runs its action again at once, with no need for a new reading.

An action that panics isn't reported to the board. The panic passes up through your call, and the batch is lost unless it was saving. To have it reported, do the action's work in `tasks.isolated`, and fail with `ActionFailed` if that's stopped.

### When the probe is silent

One reading at or below the target fires a step, so filtering a noisy probe is your controller's job. A driver that has no true reading, or gives up by a time limit of its own, has to answer `:no_reading`. A polled reading that took over 5 seconds, or was cut short, counts as none. In each case the step goes on waiting, and the board is told that the probe is silent. `feed_ph` still works, for a reading taken by hand.

### When a step really finished later

An action that only tells a worker what to do returns before the work is done. If the rennet went in eight minutes after the telling, call `batch.correct("rennet", batch.plan.rows[0].at + 8m)`. The next gap then counts from that time, and the maker sees the new plan at once. A correction runs no action, so a step that's due waits for the next tick, reading or poll.

A step can be corrected more than once. A correction that's refused changes nothing, and gives one of these reasons:

| `BadCorrection` | Why |
|-|-|
| `not_done` | The step isn't done, or isn't in the recipe. One that's in doubt has to be confirmed first. |
| `too_early` | The time is before the one that the plan has for the step. So a correction can't be undone. |
| `too_late` | The time is later than now. |
| `too_close` | The next step has begun, and would be left short of its gap, or if it's a pH step, ahead of this one. If both steps really finished later, correct the later one first. |

For `too_close`, the gap is measured to when the next step finished, to now if it has failed, or to when it began if it's in doubt. So a slow action can hide a short gap, since a cut that ran from 1:30 to 1:40 counts as 1:40.

## Saving and resuming

`Batch.start_saving(recipe, actions, save)` starts a batch that gives its *record* to your function `save`. The record is one line of text, and includes the recipe. After a restart, `Batch.resume(record, actions, save)` carries on from it. Resuming is refused if the record is damaged, if a step has no action, or with `ClockBehind` if the clock is earlier than when the record was saved.

This controller does both. Run it with the argument `start` to begin a batch, which it refuses if the record is already there. With no argument it resumes, and stops with the reason if it can't find the record. So have whatever restarts it run it with no argument. The package touches no files itself, so it's your own program that needs `may edit batch-17.record` in its limits.

```stet
import creamery/cheesemake { Actions, Alert, Batch, Plan, Recipe, SaveFailed, SteadyClock }
import creamery/cheesemake { BatchClock, Board }
import io
import runs
import tasks

const recipe = """
  rennet: after 0s
  cut: after 3s
  """

// Give each batch a file of its own. A finished batch's record resumes as a finished batch.
const record_file: Path = "batch-17.record"

fn save(record: Str) {
  // `io.save` replaces a file whole, and returns once it would survive a power cut. `uncanceled`
  // lets it work however long ago the controller was told to stop.
  tasks.uncanceled(30s, () => io.save(record_file, record)) catch problem {
    fail SaveFailed { reason: "{problem}" }
  }
}

type Refusal = bad_arguments | already_started

Refusal is Shown {
  fn text(self) -> LogLine {
    match self {
      :bad_arguments => "give the argument start to begin a batch, or none to resume it"
      :already_started => "this batch has already been started, since {record_file} exists"
    }
  }
}

fn open_batch() -> Batch {
  var actions = Actions.new()
  actions.register("rennet", () => Log.line("Adding the rennet."))
  actions.register("cut", () => Log.line("Cutting the curd."))

  // A missing record never means a new batch. Its disk may not be mounted, or this may be the wrong
  // folder, and starting over would repeat its steps.
  match Env.args() {
    [] => Batch.resume(io.read_text(record_file), actions, save)
    [command] if command == "start" => {
      if io.stat(record_file) is not none { fail Refusal.already_started }
      Batch.start_saving(Recipe.parse(recipe), actions, save)
    }
    else => fail Refusal.bad_arguments
  }
}

type Screen {}

Screen is Board {
  fn show(self, plan: Plan) { Console.print("{plan}\n") }
  fn alert(self, alert: Alert) { Console.print("{alert}") }
}

fn main() {
  with BatchClock = SteadyClock.new(), Board = Screen {} {
    runs.keeping(() => {
      var batch = open_batch()
      while (not batch.is_finished() or batch.needs_saving()) and tasks.sleep(1s) is :woke {
        batch.tick()  // And call `batch.retry(step)` or `batch.confirm(step)` when the maker asks.
      }
    })
  }
}
```

A batch saves at the start, before each action, after it, and after a confirmation or a correction. If the first save fails, the batch is refused. An action isn't called until the save before it has worked. If any other save fails, what happened still stands, and the save is tried again at each tick, reading or poll. So keep ticking while `batch.needs_saving()` is true, even once the batch has finished. The maker gets one alert while saves are failing.

### A step in doubt

If the controller died or panicked during an action, or before its end was saved, nobody knows whether the work was done. On resuming, that step is `IN DOUBT`, the board gets an alert, and `batch.step_in_doubt()` names it. The batch waits for the maker to look at the vat. `batch.retry(step)` then runs the action again, or `batch.confirm(step, finished)` marks the step done without running it. The time has to be from when the step began up to now. Leave it out to mean now.

### Limits on a controller that saves

The package can't check these, so your controller has to keep to them:

- **Start a batch only when the maker says to,** and never because its record can't be found.
- **Resume only the latest record.** An older one, such as a backup, repeats the steps since.
- **Resume it only once** at each restart, when the batch that saved it is gone. Two batches from one record would both run the remaining actions.
- **Use a clock that's right.** Resuming is refused if the clock is earlier than when the record was saved. But a wrong clock, ahead or behind, can't always be noticed, and can cut a gap short. So wait until the computer's time has been set before you start or resume a batch.
- **`save` may return only once the record is safe.** If it fails, it has to leave the old record or the new one whole, and mustn't write it later. The package gives it no time limit, and the batch waits for it.

## Clocks

`BatchClock` gives two times. A running batch goes by `now`, which mustn't jump, and a record goes by `wall`, which is the computer's time. `SteadyClock` is the real clock. Its `now` begins at the computer's time, and then counts only the time that the computer is awake.

- **Keep the computer awake during a batch.** While a controller keeps running, neither sleep nor setting the time forward counts toward a gap. If the computer sleeps for 25 minutes during one, the step runs 25 minutes late, and the plan doesn't show it.
- **Work out the time of a correction or a confirmation from the plan, or from `BatchClock.now()`.** After a sleep, those are behind the computer's time.
- **A clock of your own needs both methods.** If its `now` keeps to the real date and time, write `fn wall(self) -> Moment { @now() }`. If it can fall behind, as in a sleep, return `Clock.now()`. A controller that calls `poll` has to grant `may use Clock` whichever clock it has.

A restart counts all the time since the last save, including sleep, and while the computer's time is right, it never shortens a gap. Resuming puts all the plan's times on the new `now` together. So after a sleep they move, but the hours and minutes since the start stay the same.

## Stopping the controller

A cancel or a deadline of your task's ends its waits early. Work inside `as_cleanup` goes on for 5 seconds more, and the package can't see whether that was then cut short. So a stop has these effects:

- **An action fails if one of its waits was cut short,** even though it returned. So put a time limit on a wait inside the action, and not around your call of the batch.
- **Any other action that returns 5 seconds or more after the stop leaves its step in doubt,** whether or not the batch saves. That includes one that finished inside `tasks.uncanceled`, and one that began that late. The board gets an alert, and the maker retries or confirms the step.
- **A save has 5 seconds,** unless it uses `tasks.uncanceled` as the example does. If a wait of its own inside `as_cleanup` is cut short, it has to fail, since one that returns is taken at its word.
- **A reading that's cut short fires nothing.** The probe isn't reported as silent for it if the task was canceled, or if its deadline had passed before the probe was asked. A driver can't gain more than its 5 seconds by waiting inside `as_cleanup` or `tasks.uncanceled`, though the poll then lasts as long as the driver does.

## Testing your controller

`with cheesemake` gives a test a clock that it moves by hand, a probe that it sets, and a board that keeps its `plans` and `alerts`. It also gives `Records.save` for a batch to save to, which keeps each record in `Records.saved`, and fails while `Records.failure` holds a reason. To test the first controller above, save this as src/main.tests, and run `stet test`.

```stet
import creamery/cheesemake { Records }

test "the turn moves with an early drain" with cheesemake {
  runs.keeping(() => {
    var batch = start_batch()
    BatchClock.advance(1h)
    Probe.ph = 6.2
    batch.poll()
    expect batch.plan.rows[1].shift() == -30m and Board.alerts.is_empty()
  })
}

test "a step waits while the disk is full" with cheesemake {
  runs.keeping(() => {
    var actions = Actions.new()
    actions.register("turn", () => {})
    var batch = Batch.start_saving(Recipe.parse("turn: after 0s"), actions, Records.save)
    Records.failure = "the disk is full"
    batch.tick()
    expect not batch.is_finished() and Records.saved.size == 1
  })
}
```

## What's proved

`stet prove` shows that these rules hold at each call, for recipes of any length and calls in any order. "Now" is the latest time that the batch has taken from `BatchClock.now`. Wherever a rule says that an action runs, a batch that saves first needs the save before it to work.

**Starting**
- A list of steps is accepted as a recipe exactly when it isn't empty, and each step has a name of its own.
- Starting a batch is refused exactly when a step has no action, or the first save fails. It runs no action, and gives each step the one that was registered under its name.

**Actions**
- No action runs before the step ahead of it is done, and one that has succeeded never runs again in that batch.
- An action that has failed or is in doubt runs again only for a retry that names its step. Such a retry is always accepted, and runs the action once.
- A step is done exactly when its action has succeeded or it has been confirmed, and it stays done.
- The board is told of each action that fails, with its reason, and of each that leaves its step in doubt.

**Timing**
- A timed step waits its whole gap before it begins. That counts from the start, from when the action before it returned, or from the time that the maker has confirmed or corrected by then.
- Each tick, reading and poll, and each accepted retry or confirmation, reads the clock and runs the timed steps that are due.
- A pH step that's waiting runs exactly when it's given a reading at or below its target. A poll asks the probe only while a step is waiting for it, and gives that step each reading that it doesn't judge to be late or cut short.

**The plan**
- After each call that's accepted, `batch.plan` is up to date, and is the last plan that the batch showed. The board shows a step as running before its action is called.
- Each upcoming step is exactly its recipe's gap after the one before it, as far ahead as a Moment can go. No unfinished step is planned before now, and each step's `first_planned` is what the recipe alone gives.

**Confirming and correcting**
- A confirmation is accepted only if it names the step in doubt, and any time that it gives is from when that began up to now. It marks the step done at that time, or else now, without calling its action.
- A correction is accepted exactly when none of `BadCorrection`'s reasons applies. It gives its step the new time, and leaves a next step that has begun its whole gap, measured as for `too_close`.
- A correction calls no action, brings no step forward, and changes no step's status and no other done step's time.
- A retry, a confirmation or a correction that's refused leaves the batch as it was. A refused correction also shows and saves nothing.

**Saving**
- A batch that saves has done so by the time that it starts. An action is called only if the last save worked, and said that this step had begun.
- No record goes back on a step that was done. None has a step waiting whose action was called, or has one done that neither succeeded nor was confirmed.
- After each call, the batch's outcomes so far have been saved, or `needs_saving` is true. An accepted correction tries one save with the new time, and `needs_saving` is then true exactly if that failed.
- A record has the batch's times, all moved by the difference between `wall` and `now`. If it's unchanged, it reads back as exactly what was saved.

**Resuming**
- Resuming is refused if a step has no action, or `wall` is earlier than the record's time, and then it shows nothing.
- Resuming runs no action and saves nothing. It keeps the recipe and a failure's reason, and carries on at the clock's time.
- A step that the record has as running is in doubt on resuming. The board is told of a step that's in doubt or has failed.
- If `now` wasn't behind the batch's time at the save, a restart adds exactly what `wall` says has passed to the time since the start, and since each done step.

### Where the proofs stop

The proofs take your clock, your probe, your actions, your `save` and the maker at their word, and assume that your controller keeps to the limits on this page.

A claim can't name a call of a stored function. So "an action runs" means a call of `StepActions.run`, and "a save" means a call of `Saver.save`. Each is a few lines, in step_actions.stet and savers.stet, and the compiler keeps every other file from going around them. What those two files do is only tested.

## What's only tested

- Over a whole series of restarts, nothing runs twice and a saved correction is kept. The proofs are about one call at a time.
- `StepActions.run` calls the right action once, and nothing else in its file calls one. It passes on a failure, fails if the action was interrupted, and reports a doubt if the action ended too long after a stop. The time at which that step is said to have begun is right.
- `Saver.save` gives the record to your function even after a cancel, and fails if that fails or is interrupted outside `as_cleanup`.
- An outcome's save is tried at once, a failed one is tried again at each later tick, reading or poll, and nothing else is saved.
- A damaged record is refused. Its size and CRC-32 catch accidents, and not forgery.
- Resuming and confirming are refused only for the reasons on this page, and a refused correction gives the right reason.
- A reading that took over 5 seconds, or was cut short, is noticed.
- A silent probe and failed saves raise their alerts, and no other alert is raised.
- `SteadyClock` gives the right two times after a sleep.
- A recipe is read correctly from text, and `Row.shift`, the printed plan and the messages are right.
- The fakes work, and so do batches that run in several tasks at once.

## Working on the package

Run `stet test --fix` after an edit. Before a change lands, run `stet prove --thorough`, and then `stet test --thorough --scripts`. NOTES.md has the rules that must always hold.

cheesemake.stet lists what the package exports, and its parts. The ports are in clocks.stet, probes.stet and boards.stet, and `Batch` is in batch/. A batch leaves its decisions to schedules.stet, which is given the time and calls nothing.

A private module's tests are beside it. The tests of whole batches are in tests/, and use only what a controller can import:

| File | What it tests |
|-|-|
| running.tests | Starting a batch, the order and gaps of its steps, and the plans that it shows. |
| retrying.tests | Actions that fail, and retries. |
| polling.tests | Reading a probe that may be silent or slow. |
| confirming.tests, correcting.tests | Confirming a step in doubt, and correcting a step's time. |
| saving.tests, resuming.tests | When a batch saves, saves that fail, and what a restart finds or refuses. |
| interruptions.tests | What a cancel or a deadline does to an action, a save or a reading. |
| real_clock.tests | `SteadyClock`, with sleeps, corrections and restarts in any order. |
| several_vats.tests | Batches that run at the same time. |
| crashes.tests | A controller that's killed in its saves and actions, judged by what happened in the creamery. |
| model.tests | Batches of up to 24 steps, compared with a plain model through every kind of call and failure. |

Their shared helpers are in vat.tests and waiting.tests. test/importer.sh runs this page's examples in a new project, and compares the plans that are shown here. It also kills and restarts the controller that saves, runs it with a record that's missing, damaged or already there, and checks that a controller can't copy a batch or reach its actions.
