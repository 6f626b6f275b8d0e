// The controller is stopped while an action goes on with its work.

import cheesemake { Actions, Batch, BatchClock, Board, Recipe, Records }
import runs
import tasks
import ./vat { FakeMachines, Machines, minute, statuses }

with cheesemake, Machines = FakeMachines {}

const recipe = "drain: after 0s\nturn: after 0s"

fn wait_as_cleanup(time: Duration) { _ = as_cleanup(() => tasks.sleep(time)) }

fn actions_with(take drain: cheesemake.Action) -> Actions {
  var actions = Actions.new()
  actions.register("drain", () => {
    Machines.operate("drain")
    drain()
  })

  actions.register("turn", () => Machines.operate("turn"))
  actions
}

// Stops the controller 2 s into the call.
fn tick_and_stop(edit batch: Batch) {
  if each(true, false) {
    tasks.cancel_when(() => batch.tick(), () => { _ = tasks.sleep(2s) })
  } else {
    tasks.limit_waits(2s, () => batch.tick())
  }
}

test "an action that's cut short as cleanup work is in doubt, until it's retried" {
  runs.keeping(() => {
    BatchClock.time = minute(0)
    actions = actions_with(() => wait_as_cleanup(20s))
    var batch = Batch.start_saving(Recipe.parse(recipe), actions, Records.save)
    tick_and_stop(edit batch)
    expect Machines.operated == ["drain"] and statuses(batch.plan) == [:in_doubt, :upcoming]
    expect Board.alerts == [:step_in_doubt("drain", minute(0), minute(0))]

    if each(true, false) {
      batch = Batch.resume(Records.saved.last() else "", actions, Records.save)
    }

    batch.tick()
    expect Machines.operated == ["drain"] and batch.step_in_doubt() == "drain"

    batch.retry("drain")
    expect Machines.operated == ["drain", "drain", "turn"] and batch.is_finished()
  })
}

test "an action whose cleanup work finishes in time is done" {
  runs.keeping(() => {
    actions = actions_with(() => wait_as_cleanup(4s))
    var batch = Batch.start_saving(Recipe.parse(recipe), actions, Records.save)
    tick_and_stop(edit batch)
    expect Machines.operated == ["drain", "turn"] and batch.is_finished() and Board.alerts == []
  })
}

test "an action that holds off a stop for longer is in doubt, and can be confirmed" {
  runs.keeping(() => {
    BatchClock.time = minute(0)
    actions = actions_with(() => {
      _ = tasks.uncanceled(1m, () => tasks.sleep(30s))
      BatchClock.advance(30s)
    })

    var batch = if each(true, false) {
      Batch.start_saving(Recipe.parse(recipe), actions, Records.save)
    } else {
      Batch.start(Recipe.parse(recipe), actions)
    }

    tick_and_stop(edit batch)
    expect batch.step_in_doubt() == "drain" and batch.failed_step() is none
    expect Board.alerts == [:step_in_doubt("drain", minute(0), minute(0))]
    expect Board.plans.last() == batch.plan and statuses(batch.plan) == [:in_doubt, :upcoming]

    batch.confirm("drain", each(none, minute(0)))
    expect Machines.operated == ["drain", "turn"] and batch.is_finished()
  })
}

test "a save that's cut short as cleanup work, and still returns, is taken at its word" {
  runs.keeping(() => {
    var batch =
      Batch.start_saving(Recipe.parse(recipe), actions_with(() => {}), _ => wait_as_cleanup(20s))

    tick_and_stop(edit batch)
    expect Machines.operated == ["drain"] and not batch.needs_saving()

    // The action came too long after the stop to be sure of.
    expect Board.alerts.size == 1 and batch.step_in_doubt() == "drain"
  })
}
