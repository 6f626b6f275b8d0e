// What a batch is like after a restart, and when resuming is refused.

import cheesemake { Batch, BatchClock, Board, ClockBehind, DamagedRecord, Probe, Recipe, Records }
import runs
import sim
import tasks
import ./vat { FakeMachines, Machines, actions_except, die_in_action, die_in_cut, die_in_rennet }
import ./vat {
  minute, minutes, resume, resume_at, shifts, start_saving, start_to_rennet, statuses, tick_at,
}

with cheesemake, Machines = FakeMachines {}

test "a resumed batch keeps its times, carries on and goes on saving" {
  runs.keeping(() => {
    _ = start_to_rennet(actions_except())
    var batch = resume_at(each(70, 50))
    expect Machines.operated == ["rennet"] and Board.alerts == [] and Records.saved.size == 3
    expect Board.plans.last() == batch.plan and batch.plan.started == minute(0)
    expect statuses(batch.plan) == [:done, :waiting, :upcoming, :upcoming]
    expect minutes(batch.plan) == [50, 90, 95, 155] and shifts(batch.plan) == [-10, -10, -10, -10]

    for now in [60, 89] { tick_at(edit batch, now) }
    expect Machines.operated == ["rennet"]
    tick_at(edit batch, 90)
    expect Machines.operated == ["rennet", "cut"]
    expect statuses(resume_at(91).plan) == [:done, :done, :waiting, :upcoming]
  })
}

test "a step that fell due while the controller was down runs at the first tick, alone" {
  runs.keeping(() => {
    _ = start_to_rennet(actions_except())
    var batch = resume_at(120)
    expect Machines.operated == ["rennet"] and statuses(batch.plan)[1] == :waiting
    expect minutes(batch.plan) == [50, 120, 125, 185] and shifts(batch.plan) == [-10, 20, 20, 20]

    batch.tick()
    expect Machines.operated == ["rennet", "cut"]
  })
}

test "a finished batch is still finished" {
  runs.keeping(() => {
    var batch = start_to_rennet(actions_except())
    for now in [90, 95] { tick_at(edit batch, now) }
    batch.feed_ph(6.1)

    var resumed = resume_at(500)
    resumed.feed_ph(4)
    expect resumed.is_finished() and resumed.plan == batch.plan
    expect Machines.operated == ["rennet", "cut", "stir", "drain"] and Board.alerts == []
  })
}

test "a failed step is still failed, with its reason, and is reported again" {
  reason = "the \"harp\"\nest cassée"
  runs.keeping(() => {
    var batch = start_to_rennet(actions_except())
    Machines.jam = reason
    tick_at(edit batch, 90)
    Machines.jam = none
    Board.alerts.clear()

    batch = resume_at(100)
    expect statuses(batch.plan)[1] == :failed(reason)
      and Board.alerts == [:action_failed("cut", reason)]
    expect batch.failed_step() == "cut" and batch.step_in_doubt() is none

    BatchClock.time = minute(102)
    batch.retry("cut")
    expect statuses(batch.plan)[1] == :done and minutes(batch.plan) == [50, 102, 107, 167]
  })
}

test "a step whose action had begun is in doubt, and holds up the batch" {
  runs.keeping(() => {
    die_in_rennet()
    var batch = resume_at(70)
    expect batch.step_in_doubt() == "rennet" and batch.failed_step() is none
    expect statuses(batch.plan) == [:in_doubt, :upcoming, :upcoming, :upcoming]
    expect minutes(batch.plan) == [70, 110, 115, 175]
    expect "{batch.plan}".starts_with("1:10  rennet  10 min late  IN DOUBT\n")

    tick_at(edit batch, 200)
    batch.feed_ph(6.0)
    batch.poll()
    expect Machines.operated == ["rennet"] and minutes(batch.plan) == [200, 240, 245, 305]
    expect Probe.measure never called and Records.saved.size == 2
    expect Board.alerts == [:step_in_doubt("rennet", minute(50), minute(0))]
    expect "{Board.alerts[0]}"
      == `"rennet" is in doubt: it began at 0:50, and may not have finished`
  })
}

test "a panic in an action leaves its step in doubt" {
  sim.allow_panics(1)
  expect tasks.isolated(() => runs.keeping(() => {
    var actions = actions_except("rennet")
    actions.register("rennet", () => panic("a bug"))
    var batch = Batch.start_saving(Recipe.parse(vat.recipe), actions, Records.save)
    batch.feed_ph(6.5)
  })) fails tasks.StopReport { .. }

  runs.keeping(() => { expect resume_at(70).step_in_doubt() == "rennet" })
}

test "a step in doubt is retried with no new reading, and can be left in doubt again" {
  runs.keeping(() => {
    die_in_rennet()
    var batch = resume_at(70)
    BatchClock.time = minute(72)
    expect batch.retry("cut") fails cheesemake.NothingToRetry { step: "cut" }
    die_in_action(() => batch.retry("rennet"))
    expect Machines.operated == ["rennet", "rennet"] and batch.step_in_doubt() is none
    expect statuses(batch.plan)[0] == :done and minutes(batch.plan) == [72, 112, 117, 177]

    expect resume_at(80).step_in_doubt() == "rennet"
    expect Board.alerts.last() == :step_in_doubt("rennet", minute(72), minute(0))
  })
}

test "a step in doubt whose retry fails has failed, and stays so after another restart" {
  runs.keeping(() => {
    die_in_cut()
    var batch = resume_at(100)
    expect batch.step_in_doubt() == "cut"

    Machines.jam = "jam"
    batch.retry("cut")
    expect batch.failed_step() == "cut"
    expect batch.confirm("cut") fails :not_in_doubt("cut")

    Board.alerts.clear()
    batch = resume_at(102)
    expect statuses(batch.plan) == [:done, :failed("jam"), :upcoming]
      and minutes(batch.plan)[2] == 162
    expect Board.alerts == [:action_failed("cut", "jam")]
  })
}

test "a probe that's still silent is reported again after a restart, at the first poll" {
  runs.keeping(() => {
    var batch = start_saving(actions_except(), vat.recipe_without_stir)
    BatchClock.time = minute(10)
    for _ in 0..2 { batch.poll() }
    expect Board.alerts == [:probe_silent("rennet")]

    batch = resume_at(20)
    expect Board.alerts.size == 1
    for _ in 0..2 { batch.poll() }
    expect Board.alerts == [:probe_silent("rennet"), :probe_silent("rennet")]
    expect statuses(batch.plan)[0] == :waiting and minutes(batch.plan)[0] == 60
  })
}

test "a step that failed saves held back is still waiting, and they're reported again" {
  runs.keeping(() => {
    var batch = start_to_rennet(actions_except(), vat.recipe_without_stir)
    Records.failure = "disk full"
    for _ in 0..2 { tick_at(edit batch, 90) }
    expect Machines.operated == ["rennet"] and Board.alerts == [:save_failed("disk full")]

    batch = resume_at(92)
    expect statuses(batch.plan)[1] == :waiting and batch.step_in_doubt() is none
    for _ in 0..2 { batch.tick() }
    expect Machines.operated == ["rennet"]
    expect Board.alerts == [:save_failed("disk full"), :save_failed("disk full")]

    Records.failure = none
    tick_at(edit batch, 93)
    expect Machines.operated == ["rennet", "cut"]
  })
}

test "a step whose end wasn't saved is in doubt, unless a later tick saved it" {
  runs.keeping(() => {
    var actions = actions_except("cut")
    actions.register("cut", () => Records.failure = "disk full")
    var batch = start_to_rennet(actions)
    for now in [90, 91] { tick_at(edit batch, now) }
    expect statuses(batch.plan)[1] == :done and minutes(batch.plan)[1] == 90
    expect Board.alerts == [:save_failed("disk full")]

    if each(true, false) {
      expect resume_at(91).step_in_doubt() == "cut"
    } else {
      Records.failure = none
      tick_at(edit batch, 92)
      batch = resume_at(93)
      expect statuses(batch.plan) == [:done, :done, :waiting, :upcoming]
      expect minutes(batch.plan) == [50, 90, 95, 155]
    }
  })
}

test "a damaged record or a missing action is refused, and nothing happens" {
  runs.keeping(() => {
    _ = start_to_rennet(actions_except())
    Board.plans.clear()
    record = Records.saved[2]
    actions = actions_except()
    for at in 0..record.size {
      changed = "{record[..at]}{if record[at] == '1' { "2" } else { "1" }}{record[at + 1..]}"
      expect Batch.resume(record[..at], actions, Records.save) fails DamagedRecord { .. }
      expect Batch.resume(changed, actions, Records.save) fails DamagedRecord { .. }
    }

    step = each("drain", "rennet")
    expect Batch.resume(record, actions_except(step), Records.save) fails :missing(step)
    expect Board.plans == [] and Board.alerts == []
    expect Records.saved.size == 3 and Machines.operated == ["rennet"]
    expect "{DamagedRecord { reason: "it's empty" }}" == "the batch's record is damaged: it's empty"
  })
}

test "resuming is refused on a clock that's earlier than the save, by any amount" {
  runs.keeping(() => {
    var batch = start_to_rennet(actions_except(), vat.recipe_without_stir)
    Board.plans.clear()

    for wrong in [Moment.epoch(), minute(50) - 1s, minute(50) - 1us] {
      BatchClock.time = wrong
      expect resume() fails ClockBehind { clock: wrong, saved: minute(50) }
    }

    expect Board.plans == [] and Board.alerts == [] and Records.saved.size == 3

    batch = resume_at(each(50, 52))
    BatchClock.time = minute(90) - 1us
    batch.tick()
    expect Machines.operated == ["rennet"]
    tick_at(edit batch, 90)
    expect Machines.operated == ["rennet", "cut"]
  })
}

test "a record has the time of its own save, even if the one before was slow" {
  runs.keeping(() => {
    BatchClock.time = minute(0)
    both_due = Recipe.parse("rennet: after 0s\ncut: after 0s")
    var batch = Batch.start_saving(both_due, actions_except(), record => {
      Records.save(record)
      BatchClock.advance(1m)
    })

    batch.tick()
    expect Records.saved.size == 5
    for index, record in Records.saved {
      BatchClock.time = minute(index) - 1us
      expect Batch.resume(record, actions_except(), Records.save) fails ClockBehind { .. }
      BatchClock.time = minute(index)
      expect Batch.resume(record, actions_except(), Records.save) succeeds
    }
  })
}

test "a refusal for a clock that's behind gives both times" {
  expect "{ClockBehind { clock: Moment.epoch(), saved: minute(50) }}"
    == "the clock says 1970-01-01T00:00:00.000Z, but the batch was saved later, at "
      + "2027-01-15T08:50:00.000Z"
}

test "a refusal names a damaged record first, then a missing action, then the clock" {
  runs.keeping(() => {
    _ = start_to_rennet(actions_except(), vat.recipe_without_stir)
    BatchClock.time = minute(49)
    (record, no_drain) = (Records.saved[2], actions_except("drain"))
    expect Batch.resume("{record}x", no_drain, Records.save) fails DamagedRecord { .. }
    expect Batch.resume(record, no_drain, Records.save) fails :missing("drain")
    expect Batch.resume(record, actions_except(), Records.save) fails ClockBehind { .. }
  })
}
