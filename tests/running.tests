// When steps run, and what the maker sees as they do.

import cheesemake { Actions, Alert, BadActions, BadRecipe, Batch, NothingToRetry, Ph, Recipe }
import cheesemake { BatchClock, Board, FakeProbe, Probe }
import runs
import tasks
import ./vat { FakeMachines, Machines, actions_for, minute, minutes, start, statuses }
import ./waiting { WaitingProbe }

with cheesemake, Machines = FakeMachines {}

test "each action runs once, in order" {
  runs.keeping(() => {
    var batch = start("cut: after 40m\nstir: after 0s\ndrain: at pH 6.2, expected after 1h")
    BatchClock.advance(39m)
    batch.tick()
    expect Machines.operated == []

    BatchClock.advance(1m)
    batch.tick()
    batch.tick()
    expect Machines.operated == ["cut", "stir"] and not batch.is_finished()

    batch.feed_ph(6.2)
    batch.feed_ph(6.1)
    expect Machines.operated == ["cut", "stir", "drain"] and batch.is_finished()
  })
}

test "the first gap counts from the start, which runs no action" {
  runs.keeping(() => {
    started = Moment.from_seconds(each(-1_000_000, 1_800_000_000))
    BatchClock.time = started
    _ = Batch.start(Recipe.parse("stir: after 0s"), vat.actions_except())
    var batch = Batch.start(Recipe.parse("cut: after 40m"), vat.actions_except())
    expect batch.plan.started == started and batch.plan.rows[0].at == started + 40m
    expect Board.plans.last() == batch.plan

    BatchClock.advance(40m - 1us)
    batch.tick()
    expect Machines.operated == []

    BatchClock.advance(1us)
    batch.tick()
    expect Machines.operated == ["cut"]
  })
}

test "a late tick doesn't run the later steps in a rush" {
  runs.keeping(() => {
    var batch = start("cut: after 40m\nstir: after 5m")
    BatchClock.advance(2h)
    batch.tick()
    expect Machines.operated == ["cut"] and minutes(batch.plan) == [120, 125]
  })
}

test "one reading fires one pH step" {
  runs.keeping(() => {
    var batch = start("drain: at pH 6.2, expected after 1h\nmill: at pH 5.4, expected after 2h")
    batch.feed_ph(5.0)
    expect Machines.operated == ["drain"]
  })
}

test "the maker sees the revised plan before a slow action, and again after it" {
  runs.keeping(() => {
    BatchClock.time = minute(0)
    recipe = Recipe.parse("drain: at pH 6.2, expected after 1h\nturn: after 15m")
    var actions = Actions.new()
    for step in recipe.steps { actions.register(step.name, () => BatchClock.advance(10m)) }
    var batch = Batch.start(recipe, actions)
    BatchClock.advance(45m)
    batch.feed_ph(6.3)
    batch.feed_ph(6.2)
    expect Board.plans.map(minutes) == [[60, 75], [45, 60], [55, 70]]
    expect statuses(Board.plans[1]) == [:running, :upcoming]
  })
}

test "a step needs exactly one action" {
  runs.keeping(() => {
    var actions = actions_for(Recipe.parse("cut: after 1m\nsalt: after 1m").steps)
    expect actions.register("cut", () => {}) fails :already_registered("cut")
    expect Batch.start(Recipe.parse("cut: after 1m\nstir: after 1m"), actions) fails :missing(
      "stir"
    )
    expect Board.plans.is_empty()
    expect Batch.start(Recipe.parse("cut: after 1m"), actions) succeeds
  })
}

test "a failed action is reported once, and holds up the batch" {
  runs.keeping(() => {
    Machines.jam = "jammed"
    var batch = start("cut: after 0s\nstir: after 0s")
    batch.tick()
    BatchClock.advance(1h)
    batch.tick()
    batch.feed_ph(4.0)
    expect Machines.operated == ["cut"] and batch.failed_step() == "cut"
    expect Board.alerts.map(alert => "{alert}") == [`"cut" failed: jammed`]
    expect statuses(batch.plan) == [:failed("jammed"), :upcoming]
  })
}

test "a retry needs no new reading, and the next gap counts from its success" {
  runs.keeping(() => {
    Machines.jam = "jammed"
    var batch = start("drain: at pH 6.2, expected after 1h\nturn: after 15m")
    batch.feed_ph(6.2)
    batch.retry("drain")
    expect Board.alerts.size == 2

    BatchClock.advance(20m)
    Machines.jam = none
    batch.retry("drain")
    expect Machines.operated == ["drain", "drain", "drain"] and batch.failed_step() is none
    expect statuses(batch.plan) == [:done, :waiting] and minutes(batch.plan) == [20, 35]
  })
}

test "only the step that failed can be retried" {
  runs.keeping(() => {
    var batch = start("cut: after 0s\nstir: after 1m\nturn: after 0s")
    batch.tick()
    BatchClock.advance(1m)
    expect batch.retry("stir") fails NothingToRetry { step: "stir" }

    Machines.jam = "jammed"
    batch.tick()
    step = each("cut", "turn", "salt")
    expect batch.retry(step) fails NothingToRetry { step }
    expect Machines.operated == ["cut", "stir"]
  })
}

test "a retry has to name its step exactly" {
  runs.keeping(() => {
    Machines.jam = "jammed"
    var batch = start("Cut: after 0\ncut: after 0")
    expect minutes(batch.plan) == [0, 0]
    batch.tick()
    expect batch.failed_step() == "Cut"

    Machines.jam = none
    for step in ["cut", " Cut"] { expect batch.retry(step) fails NothingToRetry { step } }
    batch.retry("Cut")
    expect Machines.operated == ["Cut", "Cut", "cut"] and batch.is_finished()
  })
}

test "polling reads the probe only while a step waits for it" {
  runs.keeping(() => {
    var batch = start("stir: after 5m\ndrain: at pH 6.2, expected after 1h")
    Probe.ph = 6.3
    batch.poll()
    BatchClock.advance(5m)
    batch.poll()
    expect Machines.operated == ["stir"] and Probe.measure never called

    batch.poll()
    expect Machines.operated == ["stir"]
    Probe.ph = 6.2
    batch.poll()
    batch.poll()
    expect batch.is_finished() and Probe.measure.calls.size == 2
  })
}

test "a silent probe fires nothing, and each outage is reported once" {
  runs.keeping(() => {
    var batch = start("drain: at pH 6.2, expected after 1h")
    BatchClock.advance(2h)
    Probe.measure.answer_next(each(:no_reading, :timed_out, :malformed, :cut_short(:ph(5.0))))
    batch.poll()
    expect Board.alerts == [:probe_silent("drain")] and minutes(batch.plan) == [120]
    batch.poll()
    expect Board.alerts.size == 1

    Probe.ph = 6.4
    batch.poll()
    Probe.ph = none
    batch.poll()
    expect Board.alerts.size == 2 and Machines.operated == []
  })
}

test "a silent probe is reported again for the next step, after a reading by hand" {
  runs.keeping(() => {
    var batch = start("drain: at pH 6.2, expected after 1h\nmill: at pH 5.4, expected after 2h")
    batch.poll()
    batch.feed_ph(6.2)
    batch.poll()
    expect Board.alerts == [:probe_silent("drain"), :probe_silent("mill")]
  })
}

test "a probe has 5 seconds to answer" {
  takes = each(4900ms, 5100ms, forever)
  with Probe = WaitingProbe { takes, if_interrupted: each(:canceled, :ph(6.0)) } {
    runs.keeping(() => {
      var batch = start("drain: at pH 6.2, expected after 1h")
      before = Clock.monotonic()
      batch.poll()
      expect Clock.monotonic() - before < 5100ms
      if takes < 5s {
        expect Machines.operated == ["drain"] and Board.alerts == []
      } else {
        expect Machines.operated == [] and Board.alerts == [:probe_silent("drain")]
      }
    })
  }
}

test "a reading that's cut short as cleanup work fires nothing" {
  // The driver is left with 0 if its wait is cut short.
  with Probe = WaitingProbe {
    takes: 20s,
    manner: :as_cleanup,
    answer: :ph(6.6),
    if_interrupted: :ph(0),
  } {
    runs.keeping(() => {
      var batch = start("drain: at pH 6.2, expected after 1h")
      batch.poll()
      expect Machines.operated == [] and statuses(batch.plan) == [:waiting]
      expect Board.alerts == [:probe_silent("drain")]
    })
  }
}

test "a probe that holds off its time limit still has only 5 seconds" {
  takes = each(4s, 7s, 60s)
  with Probe = WaitingProbe {
    takes,
    manner: :held_off,
    answer: :ph(6.1),
    if_interrupted: :ph(6.1),
  } {
    runs.keeping(() => {
      var batch = start("drain: at pH 6.2, expected after 1h")
      batch.poll()
      if takes < 5s {
        expect Machines.operated == ["drain"] and Board.alerts == []
      } else {
        expect Machines.operated == [] and statuses(batch.plan) == [:waiting]
        expect Board.alerts == [:probe_silent("drain")]
      }
    })
  }
}

test "batches in several vats share a recipe and actions, and don't disturb each other" {
  recipe = Recipe.parse("drain: at pH 6.2, expected after 1h\nturn: after 15m")
  simulate(only: [], () => runs.keeping(() => {
    var actions = Actions.new()
    for step in recipe.steps {
      actions.register(step.name, () => {
        _ = tasks.sleep(1s)
        Machines.operate(step.name)
      })
    }

    // The last vat's curd never gets sour enough.
    readings: List<Ph> = [6.0, 6.2, 6.4]
    finished = tasks.map(readings, ph => {
      var batch = Batch.start(recipe, actions)
      for _ in 0..3 {
        batch.feed_ph(ph)
        BatchClock.advance(15m)
      }

      batch.is_finished()
    })

    expect finished == [true, true, false]
    expect Machines.operated.sorted() == ["drain", "drain", "turn", "turn"]
  }))
}

test "vats that each register their own actions drive their own machines" {
  recipe = Recipe.parse("drain: at pH 6.2, expected after 1h\nturn: after 0s")
  readings: List<Ph> = [6.0, 6.4, 6.2]
  simulate(only: [], () => {
    operated = tasks.map(readings, ph => {
      var machines = FakeMachines {}
      with Machines = edit machines, Probe = FakeProbe { ph } {
        runs.keeping(() => {
          var batch = Batch.start(recipe, actions_for(recipe.steps))
          batch.poll()
        })
      }

      machines.operated
    })

    expect operated == [["drain", "turn"], [], ["drain", "turn"]]
  })
}

test "an action uses the ports from where it was registered, and not its batch's" {
  runs.keeping(() => {
    recipe = Recipe.parse("cut: after 0s")
    actions = actions_for(recipe.steps)
    var other_vat = FakeMachines {}
    with Machines = edit other_vat {
      var batch = Batch.start(recipe, actions)
      batch.tick()
    }

    expect Machines.operated == ["cut"] and other_vat.operated == []
  })
}

test "each message names its step" {
  expect "{Alert.probe_silent("mill")}"
    == `"mill" is waiting for a pH, but the probe gives no reading`
  expect "{NothingToRetry { step: "cut" }}" == `"cut" isn't a step that has failed`
  expect "{BadActions.missing("cut")}" == `the step "cut" has no action`
  expect "{BadActions.already_registered("cut")}" == `the step "cut" already has an action`
  expect "{BadRecipe.repeated_name("cut")}" == `two steps are named "cut"`
}
