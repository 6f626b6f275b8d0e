// The maker corrects when a step finished.

import cheesemake { Batch, BatchClock, Board, Records }
import runs
import ./vat { FakeMachines, Machines, actions_except, die_in_action, die_in_rennet, minute }
import ./vat { minutes, resume_at, shifts, start_to_rennet, statuses, tick_at }

with cheesemake, Machines = FakeMachines {}

fn correct_at(edit batch: Batch, now: Int, step: Str, finished: Int) {
  BatchClock.time = minute(now)
  batch.correct(step, minute(finished))
}

test "the next gap counts from a corrected time, whether or not the batch saves" {
  runs.keeping(() => {
    var batch = if each(true, false) {
      vat.start_saving(actions_except())
    } else {
      vat.start(vat.recipe)
    }

    BatchClock.time = minute(50)
    batch.feed_ph(6.5)
    Board.plans.clear()
    correct_at(edit batch, 60, "rennet", 58)
    expect Board.plans == [batch.plan] and not batch.needs_saving()
    expect statuses(batch.plan) == [:done, :waiting, :upcoming, :upcoming]
    expect minutes(batch.plan) == [58, 98, 103, 163] and shifts(batch.plan) == [-2, -2, -2, -2]

    for now in [90, 97] { tick_at(edit batch, now) }
    expect Machines.operated == ["rennet"]
    tick_at(edit batch, 98)
    expect Machines.operated == ["rennet", "cut"]
  })
}

test "correcting another step or to another time changes nothing" {
  runs.keeping(() => {
    var batch = start_to_rennet(actions_except())
    plan = batch.plan
    Board.plans.clear()
    expect correct_at(edit batch, 60, "rennet", 49) fails :too_early("rennet")
    expect correct_at(edit batch, 60, "rennet", 61) fails :too_late("rennet")
    expect correct_at(edit batch, 60, "cut", 55) fails :not_done("cut")
    expect correct_at(edit batch, 60, "salt", 55) fails :not_done("salt")
    expect batch.plan == plan and Board.plans == [] and Records.saved.size == 3

    // Not even the batch's time has moved.
    expect correct_at(edit batch, 55, "rennet", 58) fails :too_late("rennet")
  })
}

test "a step can be corrected again, but not to an earlier time" {
  runs.keeping(() => {
    var batch = start_to_rennet(actions_except())
    Board.plans.clear()
    correct_at(edit batch, 60, "rennet", 50)
    expect minutes(batch.plan) == [50, 90, 95, 155]
      and Board.plans == []
      and Records.saved.size == 4
    correct_at(edit batch, 60, "rennet", 60)
    expect minutes(batch.plan) == [60, 100, 105, 165] and shifts(batch.plan) == [0, 0, 0, 0]
    expect correct_at(edit batch, 60, "rennet", 58) fails :too_early("rennet")
  })
}

test "a correction is saved once, and survives a restart" {
  runs.keeping(() => {
    var batch = start_to_rennet(actions_except())
    correct_at(edit batch, 60, "rennet", 58)
    tick_at(edit batch, 65)
    expect Records.saved.size == 4

    batch = resume_at(70)
    expect statuses(batch.plan) == [:done, :waiting, :upcoming, :upcoming]
    expect minutes(batch.plan) == [58, 98, 103, 163] and Board.alerts == []
  })
}

test "a correction stands if its save fails, and a later tick saves it" {
  runs.keeping(() => {
    var batch = start_to_rennet(actions_except())
    Records.failure = "disk full"
    correct_at(edit batch, 60, "rennet", 58)
    tick_at(edit batch, 61)
    expect minutes(batch.plan) == [58, 98, 103, 163] and batch.needs_saving()
    expect Board.alerts == [:save_failed("disk full")]

    // A refusal doesn't try the save again.
    Records.failure = none
    expect correct_at(edit batch, 62, "cut", 62) fails :not_done("cut")
    expect Records.saved.size == 3 and batch.needs_saving()

    tick_at(edit batch, 62)
    batch = resume_at(63)
    expect statuses(batch.plan)[1] == :waiting and minutes(batch.plan) == [58, 98, 103, 163]
  })
}

test "a correction leaves a step that's due for the next tick, reading or poll" {
  runs.keeping(() => {
    var batch = start_to_rennet(actions_except())
    correct_at(edit batch, 105, "rennet", 58)
    expect Machines.operated == ["rennet"] and statuses(batch.plan)[1] == :waiting
    expect minutes(batch.plan) == [58, 105, 110, 170] and shifts(batch.plan) == [-2, 5, 5, 5]

    match each("tick", "feed", "poll") {
      "tick" => batch.tick()
      "feed" => batch.feed_ph(7)
      else => batch.poll()
    }

    expect Machines.operated == ["rennet", "cut"]
  })
}

test "a correction leaves the earlier steps alone, and a finished batch finished" {
  runs.keeping(() => {
    var batch = start_to_rennet(actions_except())
    for now in [90, 95] { tick_at(edit batch, now) }
    correct_at(edit batch, 110, "stir", 105)
    expect minutes(batch.plan) == [50, 90, 105, 165] and shifts(batch.plan)[3] == 0

    BatchClock.time = minute(120)
    batch.feed_ph(6.1)
    correct_at(edit batch, 130, "drain", 125)
    expect minutes(batch.plan) == [50, 90, 105, 125] and shifts(batch.plan)[3] == -40
    expect statuses(batch.plan) == [:done, :done, :done, :done] and batch.is_finished()
    expect Machines.operated == ["rennet", "cut", "stir", "drain"]
  })
}

test "a step in doubt can't be corrected until it's confirmed" {
  runs.keeping(() => {
    die_in_rennet()
    var batch = resume_at(70)
    expect correct_at(edit batch, 72, "rennet", 55) fails :not_done("rennet")
    expect batch.step_in_doubt() == "rennet"

    batch.confirm("rennet", minute(51))
    correct_at(edit batch, 72, "rennet", 55)
    expect statuses(batch.plan)[1] == :waiting and minutes(batch.plan) == [55, 95, 100, 160]
  })
}

test "a step can be corrected after the next has begun, as far as leaves that its gap" {
  runs.keeping(() => {
    var batch = start_to_rennet(actions_except())
    cut = each(cheesemake.Status.done, :failed("jammed"), :in_doubt)
    if cut is :failed(reason) { Machines.jam = reason }
    if cut is :in_doubt {
      die_in_action(() => tick_at(edit batch, 95))
      batch = resume_at(95)
    } else {
      tick_at(edit batch, 95)
    }

    expect correct_at(edit batch, 95, "rennet", 56) fails :too_close("rennet", "cut")
    correct_at(edit batch, 95, "rennet", 55)
    expect statuses(batch.plan)[..2] == [:done, cut] and minutes(batch.plan) == [55, 95, 100, 160]
    expect resume_at(95).plan == batch.plan and Machines.operated == ["rennet", "cut"]
  })
}

test "two steps that were both done late are corrected from the later one back" {
  runs.keeping(() => {
    var batch = start_to_rennet(actions_except())
    tick_at(edit batch, 90)
    expect correct_at(edit batch, 100, "rennet", 58) fails :too_close("rennet", "cut")
    correct_at(edit batch, 100, "cut", 99)
    correct_at(edit batch, 100, "rennet", 58)
    expect minutes(resume_at(101).plan) == [58, 99, 104, 164]
  })
}

test "the maker sees a correction without waiting for its save" {
  runs.keeping(() => {
    _ = start_to_rennet(actions_except())
    var batch = Batch.resume(Records.saved[2], actions_except(), _ => {
      Records.save(Board.plans.last().map(plan => "{plan.rows[0].shift()}") else "no plan")
    })

    correct_at(edit batch, 60, "rennet", 58)
    expect Records.saved[3..] == ["{-2m}"]
  })
}

test "on a clock that has gone back, a step can be corrected up to the batch's time" {
  runs.keeping(() => {
    var batch = start_to_rennet(actions_except())
    tick_at(edit batch, 60)
    expect correct_at(edit batch, 20, "rennet", 61) fails :too_late("rennet")
    correct_at(edit batch, 20, "rennet", 60)
    expect resume_at(59) fails cheesemake.ClockBehind { .. }
    expect minutes(resume_at(60).plan) == [60, 100, 105, 165]
  })
}
