// The controller is stopped while an action goes on with its work.

import cheesemake { Actions, Batch, BatchClock, Board, Recipe, Records }
import runs
import tasks
import ./vat { FakeMachines, Machines, minute, statuses }

with cheesemake, Machines = FakeMachines {}

const recipe = "drain: after 0s\nturn: after 0s"

fn drain_as_cleanup(time: Duration) { _ = as_cleanup(() => tasks.sleep(time)) }

fn actions_with(take drain: cheesemake.Action) -> Actions {
  var actions = Actions.new()
  actions.register("drain", () => {
    Machines.operate("drain")
    drain()
  })

  actions.register("turn", () => Machines.operate("turn"))
  actions
}

// Stops the controller 2 s into the call.
fn tick_and_stop(edit batch: Batch) {
  if each(true, false) {
    tasks.cancel_when(() => batch.tick(), () => { _ = tasks.sleep(2s) })
  } else {
    tasks.limit_waits(2s, () => batch.tick())
  }
}

test "an action that's cut short as cleanup work is in doubt, until it's retried" {
  runs.keeping(() => {
    BatchClock.time = minute(0)
    actions = actions_with(() => drain_as_cleanup(20s))
    var batch = Batch.start_saving(Recipe.parse(recipe), actions, Records.save)
    tick_and_stop(edit batch)
    expect Machines.operated == ["drain"] and statuses(batch) == [:in_doubt, :upcoming]
    expect Board.alerts == [:step_in_doubt("drain", minute(0), minute(0))]

    if each(true, false) {
      batch = Batch.resume(Records.saved.last() else "", actions, Records.save)
    }

    batch.tick()
    expect Machines.operated == ["drain"] and batch.step_in_doubt() == "drain"

    batch.retry("drain")
    expect Machines.operated == ["drain", "drain", "turn"] and batch.is_finished()
  })
}

test "an action whose cleanup work finishes in time is done" {
  runs.keeping(() => {
    actions = actions_with(() => drain_as_cleanup(4s))
    var batch = Batch.start_saving(Recipe.parse(recipe), actions, Records.save)
    tick_and_stop(edit batch)
    expect Machines.operated == ["drain", "turn"] and batch.is_finished() and Board.alerts == []
  })
}
