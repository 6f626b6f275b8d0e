// One controller runs several batches at once.

import cheesemake { Actions, Batch, BatchClock, FakeProbe, Ph, Probe, Recipe }
import runs
import tasks
import ./vat { FakeMachines, Machines, actions_for }

with cheesemake, Machines = FakeMachines {}

test "batches in several vats share a recipe and actions, and don't disturb each other" {
  recipe = Recipe.parse("drain: at pH 6.2, expected after 1h\nturn: after 15m")
  simulate(only: [], () => runs.keeping(() => {
    var actions = Actions.new()
    for step in recipe.steps {
      actions.register(step.name, () => {
        _ = tasks.sleep(1s)
        Machines.operate(step.name)
      })
    }

    // The last vat's curd never gets sour enough.
    readings: List<Ph> = [6.0, 6.2, 6.4]
    finished = tasks.map(readings, ph => {
      var batch = Batch.start(recipe, actions)
      for _ in 0..3 {
        batch.feed_ph(ph)
        BatchClock.advance(15m)
      }

      batch.is_finished()
    })

    expect finished == [true, true, false]
    expect Machines.operated.sorted() == ["drain", "drain", "turn", "turn"]
  }))
}

test "vats that each register their own actions drive their own machines" {
  recipe = Recipe.parse("drain: at pH 6.2, expected after 1h\nturn: after 0s")
  readings: List<Ph> = [6.0, 6.4, 6.2]
  simulate(only: [], () => {
    operated = tasks.map(readings, ph => {
      var machines = FakeMachines {}
      with Machines = edit machines, Probe = FakeProbe { ph } {
        runs.keeping(() => {
          var batch = Batch.start(recipe, actions_for(recipe.steps))
          batch.poll()
        })
      }

      machines.operated
    })

    expect operated == [["drain", "turn"], [], ["drain", "turn"]]
  })
}

test "an action uses the ports from where it was registered, and not its batch's" {
  runs.keeping(() => {
    recipe = Recipe.parse("cut: after 0s")
    actions = actions_for(recipe.steps)
    var other_vat = FakeMachines {}
    with Machines = edit other_vat {
      var batch = Batch.start(recipe, actions)
      batch.tick()
    }

    expect Machines.operated == ["cut"] and other_vat.operated == []
  })
}
