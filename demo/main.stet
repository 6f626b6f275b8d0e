// A controller for a pretend vat, which runs a three-hour make in an instant. The milk sours early,
// the curd is late, and the cutter jams once.

import cheesemake { ActionFailed, Actions, Alert, Batch, BatchClock, Board, Plan, Probe, Recipe }
import runs

const cheddar: Str = embed "cheddar.recipe"

port Vat {
  // Returns false if the cutter jammed.
  cut() -> Bool
  wait(time: Duration)
}

fn cut() {
  if not Vat.cut() { fail ActionFailed { reason: "the cutter jammed" } }
  Console.print("> The curd is cut.")
}

fn make_cheese(recipe: Recipe) {
  var actions = Actions.new()
  actions.register("add rennet", () => Console.print("> Adding the rennet."))
  actions.register("cut", cut)
  actions.register("stir", () => Console.print("> The stirrer is on."))
  actions.register("drain", () => Console.print("> Draining the whey."))
  for step in ["turn", "turn again"] {
    actions.register(step, () => Console.print("> Please turn the moulds."))
  }

  var batch = Batch.start(recipe, actions)
  while not batch.is_finished() {
    Vat.wait(1m)
    batch.poll()

    // A real controller would wait for the maker to ask for this.
    if batch.failed_step() is some(step) {
      Vat.wait(4m)
      batch.retry(step)
    }
  }

  Console.print("\nThe batch as it was made:\n{batch.plan}")
}

fn main() {
  recipe = Recipe.parse(cheddar)

  // The providers go outside `runs.keeping`, and the actions and the batch inside it.
  with Vat, BatchClock, Probe = PretendVat {}, Board = PrintedBoard {} {
    runs.keeping(() => make_cheese(recipe))
  }
}

// A screen would draw every plan. This prints only the first, and those at a pH target.
type PrintedBoard {}

PrintedBoard is Board {
  fn show(self, plan: Plan) {
    if plan.rows.any(row => row.status is :running and row.step.trigger is :at_ph(_, _)) {
      Console.print("\nA pH target has arrived:\n{plan}\n")
    } else if plan.rows.all(row => row.shift() == 0s) {
      Console.print("The plan:\n{plan}")
    }
  }

  fn alert(self, alert: Alert) { Console.print("! {alert}") }
}

// A provider that actions change has to be shared.
shared type PretendVat { elapsed: Duration = 0s, has_jammed: Bool = false }

PretendVat is Vat {
  fn cut(edit self) -> Bool { replace(edit @has_jammed, true) }
  fn wait(edit self, time: Duration) { @elapsed += time }
}

PretendVat is BatchClock {
  fn now(self) -> Moment { Moment.epoch() + @elapsed }
  fn wall(self) -> Moment { @now() }
}

PretendVat is Probe {
  fn measure(self) -> Probe.measure {
    :ph(if @elapsed < 45m { 6.6 } else if @elapsed < 175m { 6.5 } else { 6.1 })
  }
}
