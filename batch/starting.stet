// The three ways to get a batch.

part of cheesemake

// Starts the first step's wait, and shows the plan. No action runs until the next call.
pub fn Batch.start(recipe: Recipe, actions: Actions) -> Batch fails BadActions
    uses BatchClock, Board {
  claim perform never called

  // The batch is at the recipe's first step, and the first gap counts from the clock's time.
  claim if succeeds {
    any BatchClock.now returned time { identical(result.schedule, Schedule.new(recipe, time)) }
  }

  // It's refused only if a step has no action, and it has the actions that it was given.
  claim succeeds == every step in recipe.steps { actions.has(step.name) }
  claim if succeeds {
    identical(result.actions, StepActions.new(recipe.steps, actions))
  }

  claim if succeeds {
    result.plan == plans.of(result.schedule) and was_shown_last(result.plan)
  }

  claim if succeeds { result.saving.saver is none }

  in_order = StepActions.new(recipe.steps, actions)
  Batch.set_up(Schedule.new(recipe, BatchClock.now()), in_order, saver: none)
}

// Starts a batch that can survive a restart. It gives `save` its record now, before each action is
// called, after it ends, and after a confirmation or a correction. It's refused if the first save
// fails.
pub fn Batch.start_saving(recipe: Recipe, actions: Actions, take save: Save) -> Batch
    fails BadActions | SaveFailed uses BatchClock, Board, tasks {
  claim perform never called
  claim succeeds
    == (every step in recipe.steps { actions.has(step.name) } and Saver.save never failed)

  claim if succeeds {
    any BatchClock.now returned time { identical(result.schedule, Schedule.new(recipe, time)) }
      and last Saver.save(_, saved) returned _
      and saved == result.schedule
  }

  claim if succeeds {
    identical(result.actions, StepActions.new(recipe.steps, actions))
  }

  claim before Saver.save(_, _, now, wall) { were_read(now, wall) }
  claim if succeeds { result.is_set_up(save) } else { Board.show never called }

  in_order = StepActions.new(recipe.steps, actions)
  schedule = Schedule.new(recipe, BatchClock.now())
  saver = Saver.new(save)
  saver.save(schedule, BatchClock.now(), BatchClock.wall())
  Batch.set_up(schedule, in_order, saver)
}

// Carries on from a batch's latest record, and goes on saving. It shows the plan, and reports a
// step that has failed or is in doubt. No action runs until the next call. It's refused if the
// clock is earlier than when the record was saved.
pub fn Batch.resume(record: Str, actions: Actions, take save: Save) -> Batch
    fails DamagedRecord | BadActions | ClockBehind uses BatchClock, Board {
  claim perform never called and Saver.save never called
  claim before records.read(text) { text == record }
  claim succeeds == any records.read returned saved {
    every step in saved.steps { actions.has(step.name) }
      and any BatchClock.wall returned wall { saved.now <= wall }
  }

  // The record is resumed by the wall clock, and all its times are then put on the batch's.
  claim before Schedule.on_other_clock(resumed, _) {
    any records.read returned saved {
      any BatchClock.wall returned wall { resumed.is_resumed(saved, wall) }
    }
  }

  claim if succeeds {
    any Schedule.on_other_clock returned converted { result.schedule == converted }
  }

  // It carries on at the clock's time. If it stood still, a step would be recorded before its real
  // time, and a later restart would cut the next gap short.
  claim if succeeds {
    any BatchClock.now returned time { result.schedule.now == time }
  }

  claim if succeeds {
    identical(result.actions, StepActions.new(result.schedule.steps, actions))
  }

  claim if succeeds { result.is_set_up(save) and is_reported(result.schedule) }
  claim if fails { Board.show never called and Board.alert never called }

  var schedule = records.read(record)
  in_order = StepActions.new(schedule.steps, actions)

  // A save reads the two clocks in the other order, so the time between can only lengthen a gap.
  wall = BatchClock.wall()
  schedule.resume(wall)
  schedule = schedule.on_other_clock(BatchClock.now() - wall)

  batch = Batch.set_up(schedule, in_order, Saver.new(save))
  report(batch.schedule)
  batch
}

// Builds the batch, and shows its first plan. The callers line up the actions themselves, since one
// that's missing has to be refused before the first save, and ahead of a clock that's behind.
fn Batch.set_up(take schedule: Schedule, take actions: StepActions, take saver: Saver?) -> Batch {
  proved require actions.size() == schedule.steps.size

  plan = plans.of(schedule)
  Board.show(plan)
  Batch { schedule, actions, saving: Saving { saver }, plan }
}
