// An action fails, and the maker retries it. Retrying a step in doubt is in resuming.tests.

import cheesemake { BatchClock, Board, NothingToRetry }
import runs
import ./vat { FakeMachines, Machines, minutes, start, statuses }

with cheesemake, Machines = FakeMachines {}

test "a failed action is reported once, and holds up the batch" {
  runs.keeping(() => {
    Machines.jam = "jammed"
    var batch = start("cut: after 0s\nstir: after 0s")
    batch.tick()
    BatchClock.advance(1h)
    batch.tick()
    batch.feed_ph(4.0)
    expect Machines.operated == ["cut"] and batch.failed_step() == "cut"
    expect Board.alerts.map(alert => "{alert}") == [`"cut" failed: jammed`]
    expect statuses(batch.plan) == [:failed("jammed"), :upcoming]
  })
}

test "a retry needs no new reading, and the next gap counts from its success" {
  runs.keeping(() => {
    Machines.jam = "jammed"
    var batch = start("drain: at pH 6.2, expected after 1h\nturn: after 15m")
    batch.feed_ph(6.2)
    batch.retry("drain")
    expect Board.alerts.size == 2

    BatchClock.advance(20m)
    Machines.jam = none
    batch.retry("drain")
    expect Machines.operated == ["drain", "drain", "drain"] and batch.failed_step() is none
    expect statuses(batch.plan) == [:done, :waiting] and minutes(batch.plan) == [20, 35]
  })
}

test "only the step that failed can be retried" {
  runs.keeping(() => {
    var batch = start("cut: after 0s\nstir: after 1m\nturn: after 0s")
    batch.tick()
    BatchClock.advance(1m)
    expect batch.retry("stir") fails NothingToRetry { step: "stir" }

    Machines.jam = "jammed"
    batch.tick()
    step = each("cut", "turn", "salt")
    expect batch.retry(step) fails NothingToRetry { step }
    expect Machines.operated == ["cut", "stir"]
  })
}

test "a retry has to name its step exactly" {
  runs.keeping(() => {
    Machines.jam = "jammed"
    var batch = start("Cut: after 0\ncut: after 0")
    expect minutes(batch.plan) == [0, 0]
    batch.tick()
    expect batch.failed_step() == "Cut"

    Machines.jam = none
    for step in ["cut", " Cut"] { expect batch.retry(step) fails NothingToRetry { step } }
    batch.retry("Cut")
    expect Machines.operated == ["Cut", "Cut", "cut"] and batch.is_finished()
  })
}

test "a refused retry names its step" {
  expect "{NothingToRetry { step: "cut" }}" == `"cut" isn't a step that has failed`
}
