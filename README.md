# cheesemake

A Stet package that runs a batch of cheese from a recipe. Each step waits either for a fixed time after the step before it, or for the curd's pH to fall to a target, and then runs the action that your controller registered for it. When a target arrives early or late, the later steps move with it, and the maker sees the new plan at once.

Add it to your controller with `stet add PATH/TO/THIS/FOLDER creamery/cheesemake`. Below its entry in your package.stet, put `may use tasks`, which lets it see that an action was interrupted, and `may use Clock` for its real clock. For a whole make on a pretend vat, see demo/main.stet, which `stet run demo/main.stet` runs.

## A controller

```stet
import creamery/cheesemake { ActionFailed, Actions, Alert, Batch, Plan, Recipe, SteadyClock }
import creamery/cheesemake { BatchClock, Board, Probe }
import runs
import tasks

// A pH step's "expected after" is only for the plan. Lines that begin with # are comments.
const recipe = """
  drain: at pH 6.2, expected after 1h30m
  turn: after 5s
  """

fn open_valve() -> Bool { true }

fn start_batch() -> Batch {
  var actions = Actions.new()
  actions.register("turn", () => Console.print("Please turn the moulds."))
  actions.register("drain", () => {
    if not open_valve() { fail ActionFailed { reason: "the valve is stuck" } }
  })

  Batch.start(Recipe.parse(recipe), actions)
}

type Meter {}

Meter is Probe {
  fn measure(self) -> Probe.measure { :ph(6.15) }  // Read your own hardware here.
}

type Screen {}

Screen is Board {
  fn show(self, plan: Plan) { Console.print("{plan}\n") }
  fn alert(self, alert: Alert) { Console.print("{alert}") }
}

fn main() {
  // Provide the ports outside `runs.keeping`, and keep the actions and the batch inside it.
  with BatchClock = SteadyClock.new(), Probe = Meter {}, Board = Screen {} {
    runs.keeping(() => {
      var batch = start_batch()
      while not batch.is_finished() and tasks.sleep(1s) is :woke {
        batch.poll()  // And call `batch.retry(step)` when the maker asks for it.
      }
    })
  }
}
```

| Call | What it does |
|-|-|
| `Recipe.parse(text)`, `Recipe.new(steps)` | Loads a recipe. Each step needs a name of its own. |
| `actions.register(step, action)` | Gives a step its action, which may use ports and wait. The step completes when the action returns, unless it was interrupted. |
| `Batch.start(recipe, actions)` | Starts a batch. It fails if a step has no action. |
| `batch.tick()` | Reads the clock, and runs the timed steps that are due. |
| `batch.feed_ph(ph)` | The same, with a reading that was just taken. |
| `batch.poll()` | The same, and reads the `Probe` itself if a step is waiting for a pH. |
| `batch.failed_step()`, `batch.retry(step)` | Names the step whose action failed, and runs that action again. |
| `batch.plan` | Each step's status, time and shift, as last sent to `Board.show`. |

Actions run inside those calls, so give each vat's batch a task of its own. Give it its own `with`, `runs.keeping` and `Actions` too: an action uses the ports from where it was registered, so a shared one would drive the same machines for every vat.

A failed action doesn't fail the call. It goes to `Board.alert`, and the batch waits for a retry. An action also counts as failed if a cancel or a deadline of your task's cut one of its waits short, even though it returned. So put a time limit on a wait inside the action, and not around the call.

## Testing your controller

`with cheesemake` gives a test a clock that it moves by hand, a probe that it sets, and a board that keeps its `plans` and `alerts`.

```stet
test "the turn moves with an early drain" with cheesemake {
  runs.keeping(() => {
    var batch = start_batch()
    BatchClock.advance(1h)
    Probe.ph = 6.2
    batch.poll()
    expect batch.plan.rows[1].shift() == -30m and Board.alerts.is_empty()
  })
}
```

## What's proved

These hold for recipes of any length, and for any order of calls.

- An action that has succeeded never runs again in that batch. One that has failed runs again only in a call of `retry` that names its step, and then once. Such a retry is never refused.
- No action runs before the one ahead of it has succeeded.
- A step is marked done exactly when its action has succeeded, and it stays done. A failure is sent to the board, with its step and reason.
- Each step gets the action that was registered under its name. `Batch.start` runs none, and is refused only if a step has no action.
- Going by `BatchClock`, a timed step waits its whole gap. That counts from `Batch.start`, or from a time that was read after the action before it returned. Each `tick`, `feed_ph`, `poll` and accepted `retry` reads the clock, and runs the timed steps that are due.
- Apart from a retry, a pH step runs only on a reading at or below its target, which was fed in or taken by that same call while the step was waiting. Such a reading always runs it. A reading that was cut short never does, and `poll` reads the probe only while a step is waiting for it.
- In the plan, each upcoming step is exactly its recipe's gap after the one before it (up to the last time that a Moment can hold), and no unfinished step is in the past. Each step's `first_planned` is what the recipe alone gives.
- After `Batch.start` and each of those calls, `batch.plan` is up to date, and is the last plan that the batch showed on the board. The board shows a step as running before its action is called.
- A list of steps is accepted as a recipe exactly when it isn't empty, and each step has a name of its own.

### Where the proofs stop

- A claim can't name a call of a stored function. So "an action runs" means a call of `StepActions.run`, a few lines in step_actions.stet. The compiler keeps every other file from calling an action directly. That `run` calls it once, passes on its failure and fails if it was interrupted, and that nothing else in that file calls one, is only tested.
- They assume that your actions and providers don't themselves drive a batch, read the `Probe` or call `Board.show`.
- They take your clock, your probe and your actions at their word. An action that returns uninterrupted has succeeded, so one whose machine refuses or times out has to fail with `ActionFailed`.
- An action that panics isn't reported to the board. The panic passes up through your call, and the batch is lost. To report it instead, have the action do its work in `tasks.isolated`, and fail with `ActionFailed` if that's stopped.

### What's only tested

- Reading a recipe from text, `Row.shift`, the printed table and the messages.
- The probe's limit of 5 seconds, the alert for a silent probe, and that no other alert is raised.
- `SteadyClock`, the fakes, and batches that run in several tasks at once.

tests/model.tests compares whole batches of up to 24 steps with a plain model, through failures, every kind of probe answer and a clock that goes back. tests/interruptions.tests cancels calls and gives them deadlines, and checks that a step is done exactly when all its work was, and that only a probe that had its chance is blamed. test/importer.sh runs the examples above in a new project, and checks that a controller can't copy a batch or reach its actions.
