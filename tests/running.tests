// Starting a batch, when its steps run, and what the maker sees as they do.

import cheesemake { Actions, BadActions, Batch, BatchClock, Board, Recipe }
import runs
import ./vat { FakeMachines, Machines, actions_for, minute, minutes, start, statuses }

with cheesemake, Machines = FakeMachines {}

test "each action runs once, in order" {
  runs.keeping(() => {
    var batch = start("cut: after 40m\nstir: after 0s\ndrain: at pH 6.2, expected after 1h")
    BatchClock.advance(39m)
    batch.tick()
    expect Machines.operated == []

    BatchClock.advance(1m)
    batch.tick()
    batch.tick()
    expect Machines.operated == ["cut", "stir"] and not batch.is_finished()

    batch.feed_ph(6.2)
    batch.feed_ph(6.1)
    expect Machines.operated == ["cut", "stir", "drain"] and batch.is_finished()
  })
}

test "the first gap counts from the start, which runs no action" {
  runs.keeping(() => {
    started = Moment.from_seconds(each(-1_000_000, 1_800_000_000))
    BatchClock.time = started
    _ = Batch.start(Recipe.parse("stir: after 0s"), vat.actions_except())
    var batch = Batch.start(Recipe.parse("cut: after 40m"), vat.actions_except())
    expect batch.plan.started == started and batch.plan.rows[0].at == started + 40m
    expect Board.plans.last() == batch.plan

    BatchClock.advance(40m - 1us)
    batch.tick()
    expect Machines.operated == []

    BatchClock.advance(1us)
    batch.tick()
    expect Machines.operated == ["cut"]
  })
}

test "a late tick doesn't run the later steps in a rush" {
  runs.keeping(() => {
    var batch = start("cut: after 40m\nstir: after 5m")
    BatchClock.advance(2h)
    batch.tick()
    expect Machines.operated == ["cut"] and minutes(batch.plan) == [120, 125]
  })
}

test "one reading fires one pH step" {
  runs.keeping(() => {
    var batch = start("drain: at pH 6.2, expected after 1h\nmill: at pH 5.4, expected after 2h")
    batch.feed_ph(5.0)
    expect Machines.operated == ["drain"]
  })
}

test "the maker sees the revised plan before a slow action, and again after it" {
  runs.keeping(() => {
    BatchClock.time = minute(0)
    recipe = Recipe.parse("drain: at pH 6.2, expected after 1h\nturn: after 15m")
    var actions = Actions.new()
    for step in recipe.steps { actions.register(step.name, () => BatchClock.advance(10m)) }
    var batch = Batch.start(recipe, actions)
    BatchClock.advance(45m)
    batch.feed_ph(6.3)
    batch.feed_ph(6.2)
    expect Board.plans.map(minutes) == [[60, 75], [45, 60], [55, 70]]
    expect statuses(Board.plans[1]) == [:running, :upcoming]
  })
}

test "a step needs exactly one action" {
  runs.keeping(() => {
    var actions = actions_for(Recipe.parse("cut: after 1m\nsalt: after 1m").steps)
    expect actions.register("cut", () => {}) fails :already_registered("cut")
    expect Batch.start(Recipe.parse("cut: after 1m\nstir: after 1m"), actions) fails :missing(
      "stir"
    )
    expect Board.plans.is_empty()
    expect Batch.start(Recipe.parse("cut: after 1m"), actions) succeeds
  })
}

test "a refusal for a missing or a second action names its step" {
  expect "{BadActions.missing("cut")}" == `the step "cut" has no action`
  expect "{BadActions.already_registered("cut")}" == `the step "cut" already has an action`
}
