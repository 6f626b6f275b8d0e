# cheesemake

A Stet package that runs a batch of cheese from a recipe. Each step waits either for a fixed time after the step before it, or for the curd's pH to fall to a target, and then runs the action that your controller registered for it. When a target arrives early or late, the later steps move with it, and the maker sees the new plan at once.

Add it to your controller with `stet add PATH/TO/THIS/FOLDER creamery/cheesemake`. To use its real clock, also put `may use Clock` below its entry in your package.stet. For a whole make on a pretend vat, see demo/main.stet, which `stet run demo/main.stet` runs.

## A controller

```stet
import creamery/cheesemake { ActionFailed, Actions, Alert, Batch, Plan, Recipe, SteadyClock }
import creamery/cheesemake { BatchClock, Board, Probe }
import runs
import tasks

// A pH step's "expected after" is only for the plan. Lines that begin with # are comments.
const recipe = """
  drain: at pH 6.2, expected after 1h30m
  turn: after 5s
  """

fn open_valve() -> Bool { true }

fn start_batch() -> Batch {
  var actions = Actions.new()
  actions.register("turn", () => Console.print("Please turn the moulds."))
  actions.register("drain", () => {
    if not open_valve() { fail ActionFailed { reason: "the valve is stuck" } }
  })

  Batch.start(Recipe.parse(recipe), actions)
}

type Meter {}

Meter is Probe {
  fn measure(self) -> Probe.measure { :ph(6.15) }  // Read your own hardware here.
}

type Screen {}

Screen is Board {
  fn show(self, plan: Plan) { Console.print("{plan}\n") }
  fn alert(self, alert: Alert) { Console.print("{alert}") }
}

fn main() {
  // Provide the ports outside `runs.keeping`, and keep the actions and the batch inside it.
  with BatchClock = SteadyClock.new(), Probe = Meter {}, Board = Screen {} {
    runs.keeping(() => {
      var batch = start_batch()
      while not batch.is_finished() and tasks.sleep(1s) is :woke {
        batch.poll()  // And call `batch.retry(step)` when the maker asks for it.
      }
    })
  }
}
```

| Call | What it does |
|-|-|
| `Recipe.parse(text)`, `Recipe.new(steps)` | Loads a recipe. Each step needs a name of its own. |
| `actions.register(step, action)` | Gives a step its action, which may use ports and wait. The step completes when the action returns. |
| `Batch.start(recipe, actions)` | Starts a batch. It fails if a step has no action. |
| `batch.tick()` | Reads the clock, and runs the timed steps that are due. |
| `batch.feed_ph(ph)` | The same, with a reading that was just taken. |
| `batch.poll()` | The same, and reads the `Probe` itself if a step is waiting for a pH. |
| `batch.failed_step()`, `batch.retry(step)` | Names the step whose action failed, and runs that action again. |
| `batch.plan` | Each step's status, time and shift, as last sent to `Board.show`. |

Actions run inside those calls, so give each vat's batch a task of its own. A failed action doesn't fail the call. It goes to `Board.alert`, and the batch waits for a retry.

## Testing your controller

`with cheesemake` gives a test a clock that it moves by hand, a probe that it sets, and a board that keeps its `plans` and `alerts`.

```stet
test "the turn moves with an early drain" with cheesemake {
  runs.keeping(() => {
    var batch = start_batch()
    BatchClock.advance(1h)
    Probe.ph = 6.2
    batch.poll()
    expect batch.plan.rows[1].shift() == -30m and Board.alerts.is_empty()
  })
}
```

## What's proved

- An action that has succeeded never runs again in that batch, and one that has failed runs again only for a retry.
- No action runs before the one ahead of it has succeeded.
- A step is marked done exactly when its action has succeeded. A failure is sent to the board, with its step and reason.
- Going by the times and readings that the schedule is given, a timed step begins once its whole gap has passed and no sooner, and a pH step only on a reading at or below its target. A step that's ready is run by that call.
- In the plan, each upcoming step is exactly its recipe's gap after the one before it (up to the last time that a Moment can hold), and no unfinished step is in the past. `batch.plan` is up to date after each call that can run a step.

The claims about actions assume that an action doesn't itself drive a batch.

These are only tested, mostly against a plain model: that each step gets the action that was registered under its name, that the clock's times and the probe's readings reach the schedule (including the time after a slow action), that the board is shown each new plan, each step's shift, the printed table, the alert for a silent probe, and reading a recipe.
