// The maker confirms that a step in doubt was finished.

import cheesemake { BadConfirmation, Batch, BatchClock, Board, Records }
import runs
import ./vat { FakeMachines, Machines, die_in_action, die_in_rennet, minute, minutes, resume_at }
import ./vat { statuses, tick_at }

with cheesemake, Machines = FakeMachines {}

test "a confirmed step is done at the time given, or else now, and a restart keeps that" {
  runs.keeping(() => {
    die_in_rennet()
    var batch = resume_at(70)
    BatchClock.time = minute(72)
    given = each(none, 50, 51, 72)
    if given is some(at) { batch.confirm("rennet", minute(at)) } else { batch.confirm("rennet") }

    done = given else 72
    expect statuses(batch.plan) == [:done, :waiting, :upcoming, :upcoming]
    expect minutes(batch.plan) == [done, done + 40, done + 45, done + 105]
    expect Board.plans.last() == batch.plan and Records.saved.size == 3
    expect batch.confirm("rennet") fails :not_in_doubt("rennet")
    expect resume_at(73).plan == batch.plan
    expect Machines.operated == ["rennet"] and Board.alerts.size == 1
  })
}

test "confirming another step or another time changes nothing" {
  runs.keeping(() => {
    die_in_rennet()
    var batch = resume_at(70)
    (plan, shown) = (batch.plan, Board.plans.size)
    BatchClock.time = minute(72)
    expect batch.confirm("cut") fails :not_in_doubt("cut")
    expect batch.confirm("salt") fails :not_in_doubt("salt")
    expect batch.confirm("rennet", each(minute(49), minute(50) - 1us)) fails :too_early("rennet")
    expect batch.confirm("rennet", each(minute(73), minute(72) + 1us)) fails :too_late("rennet")
    expect batch.plan == plan and Board.plans.size == shown and Records.saved.size == 2

    // Not even the batch's time has moved.
    tick_at(edit batch, 70)
    expect batch.plan == plan
  })
}

test "a failed step can't be confirmed" {
  runs.keeping(() => {
    var batch = vat.start_to_rennet(vat.actions_except())
    Machines.jam = "jammed"
    tick_at(edit batch, 90)
    batch = resume_at(100)
    expect batch.confirm("cut") fails :not_in_doubt("cut")
    expect batch.failed_step() == "cut"
  })
}

test "a confirmation runs the timed step that's then due" {
  runs.keeping(() => {
    die_in_rennet()
    var batch = resume_at(120)
    batch.confirm("rennet", minute(51))
    expect Machines.operated == ["rennet", "cut"] and minutes(batch.plan) == [51, 120, 125, 185]
  })
}

test "a reading that's fed in while a step is in doubt isn't kept for the step after it" {
  runs.keeping(() => {
    vat.die_in_cut()
    var batch = resume_at(100)
    batch.feed_ph(5.9)
    batch.confirm("cut", minute(91))
    batch.tick()
    expect Machines.operated == ["rennet", "cut"]
    expect statuses(batch.plan) == [:done, :done, :waiting] and minutes(batch.plan) == [50, 91, 151]

    batch.feed_ph(6.1)
    expect Machines.operated == ["rennet", "cut", "drain"]
  })
}

test "a step that was retried can't have finished before the retry" {
  runs.keeping(() => {
    die_in_rennet()
    var batch = resume_at(72)
    die_in_action(() => batch.retry("rennet"))
    batch = resume_at(80)
    expect batch.confirm("rennet", minute(51)) fails :too_early("rennet")
    expect batch.confirm("rennet", minute(72)) succeeds
  })
}

test "a retry that can't be saved leaves the step in doubt from when it first began" {
  runs.keeping(() => {
    die_in_rennet()
    var batch = resume_at(72)
    Records.failure = "disk full"
    batch.retry("rennet")
    expect batch.step_in_doubt() == "rennet" and Machines.operated == ["rennet"]
    expect batch.confirm("rennet", minute(51)) succeeds
  })
}

test "a confirmation stands if its save fails, and a later tick saves it" {
  runs.keeping(() => {
    die_in_rennet()
    var batch = resume_at(72)
    Records.failure = "disk full"
    batch.confirm("rennet")
    expect statuses(batch.plan)[0] == :done and batch.needs_saving()
    expect Board.alerts[1..] == [:save_failed("disk full")]

    Records.failure = none
    tick_at(edit batch, 73)
    expect resume_at(74).plan == batch.plan
  })
}

test "the maker sees a confirmation without waiting for its save" {
  runs.keeping(() => {
    die_in_rennet()
    var batch = Batch.resume(Records.saved[1], vat.actions_except(), _ => {
      Records.save(Board.plans.last().map(plan => "{plan.rows[0].status}") else "no plan")
    })

    batch.confirm("rennet")
    expect Records.saved[2..] == ["done"]
  })
}

test "on a clock that has gone back, a step is confirmed at the batch's time" {
  runs.keeping(() => {
    die_in_rennet()
    var batch = resume_at(50)
    BatchClock.time = minute(20)
    batch.confirm("rennet")
    expect minutes(batch.plan) == [50, 90, 95, 155]
  })
}

test "a refused confirmation says why" {
  expect "{BadConfirmation.not_in_doubt("cut")}" == `"cut" isn't a step that's in doubt`
  expect "{BadConfirmation.too_early("cut")}" == `"cut" can't have finished before it began`
  expect "{BadConfirmation.too_late("cut")}" == `"cut" can't have finished later than now`
}
