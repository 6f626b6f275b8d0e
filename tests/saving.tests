// When a batch saves, and what it does if it can't. Saves during a stop are in interruptions.tests.

import cheesemake { Actions, Alert, Batch, BatchClock, Board, Probe, Recipe, Records, SaveFailed }
import runs
import ./vat { FakeMachines, Machines, actions_except, minute, minutes, statuses }
import ./vat { start_saving, start_to_rennet, tick_at }

with cheesemake, Machines = FakeMachines {}

test "a batch saves at the start, and before and after each action, but not as time passes" {
  runs.keeping(() => {
    var actions = actions_except("rennet")
    actions.register("rennet", () => Machines.operate("after {Records.saved.size} saves"))
    var batch = start_saving(actions)
    expect Records.saved.size == 1

    for now in 1..=60 {
      BatchClock.time = minute(now)
      Probe.ph = if now < 50 { 6.6 } else { 6.5 }
      batch.poll()
      batch.tick()
      batch.feed_ph(6.6)
      expect Records.saved.size == if now < 50 { 1 } else { 3 }
    }

    expect Machines.operated == ["after 2 saves"] and not batch.needs_saving()
  })
}

test "a batch that has nowhere to save never needs to" {
  runs.keeping(() => {
    var batch = vat.start(vat.recipe)
    batch.feed_ph(6.5)
    expect Machines.operated == ["rennet"] and not batch.needs_saving()
  })
}

test "a batch is refused if its first save fails" {
  runs.keeping(() => {
    Records.failure = "disk full"
    expect start_saving(actions_except()) fails SaveFailed { reason: "disk full" }
    expect Board.plans == [] and Board.alerts == []
  })
}

test "a batch that lacks an action doesn't replace the last one's record" {
  runs.keeping(() => {
    expect start_saving(actions_except("drain")) fails :missing("drain")
    expect Records.saved == []
  })
}

test "a timed step waits until it can be saved, with one alert for each outage" {
  runs.keeping(() => {
    var batch = start_to_rennet(actions_except())
    Records.failure = "disk full"
    for now in [80, 90, 91, 92] { tick_at(edit batch, now) }
    expect Machines.operated == ["rennet"] and Board.alerts == [:save_failed("disk full")]
    expect statuses(batch.plan)[1] == :waiting and minutes(batch.plan) == [50, 92, 97, 157]
    expect Board.plans.all(plan => plan.rows[1].status is not :running)

    Records.failure = none
    tick_at(edit batch, 93)
    expect Machines.operated == ["rennet", "cut"] and minutes(batch.plan) == [50, 93, 98, 158]

    Records.failure = "unplugged"
    tick_at(edit batch, 98)
    expect Board.alerts == [:save_failed("disk full"), :save_failed("unplugged")]
  })
}

test "after a failed save, a pH step needs another reading, and a retry another request" {
  runs.keeping(() => {
    var batch = start_saving(actions_except())
    Records.failure = "disk full"
    batch.feed_ph(6.5)
    Records.failure = none
    batch.tick()
    expect Machines.operated == [] and Records.saved.size == 1

    Machines.jam = "empty"
    batch.feed_ph(6.5)
    Machines.jam = none
    Records.failure = "disk full"
    batch.retry("rennet")
    Records.failure = none
    batch.feed_ph(6.5)
    expect Machines.operated == ["rennet"] and statuses(batch.plan)[0] == :failed("empty")

    batch.retry("rennet")
    expect Machines.operated == ["rennet", "rennet"] and statuses(batch.plan)[0] == :done
  })
}

test "an outcome stands if its save fails, and each later call tries again" {
  runs.keeping(() => {
    var actions = Actions.new()
    actions.register("cut", () => {
      Records.failure = "disk full"
      Machines.operate("cut")
    })

    Machines.jam = each(none, "jammed")
    var batch = Batch.start_saving(Recipe.parse("cut: after 0s"), actions, Records.save)
    batch.tick()
    batch.tick()
    expect statuses(batch.plan) == [if Machines.jam is none { :done } else { :failed("jammed") }]
    expect batch.needs_saving() and Board.alerts.count(alert => alert is :save_failed(_)) == 1

    Records.failure = none
    call = each("tick", "feed", "poll")
    for _ in 0..2 {
      match call {
        "tick" => batch.tick()
        "feed" => batch.feed_ph(7)
        else => batch.poll()
      }

      expect Records.saved.size == 3 and not batch.needs_saving()
    }

    expect Machines.operated == ["cut"]
  })
}

test "the maker sees an outcome without waiting for its save" {
  runs.keeping(() => {
    var batch = Batch.start_saving(Recipe.parse("cut: after 0s"), actions_except(), _ => {
      Records.save(Board.plans.last().map(plan => "{plan.rows[0].status}") else "no plan")
    })

    batch.tick()
    expect Records.saved == ["no plan", "waiting", "done"]
  })
}

test "a failed save's messages give its reason" {
  expect "{Alert.save_failed("disk full")}"
    == "no step will begin until the batch can be saved: disk full"
  expect "{SaveFailed { reason: "disk full" }}" == "the batch couldn't be saved: disk full"
}
