// What a batch holds, and the claims that all its calls keep to. Their terms are in specs.stet.

part of cheesemake

// One run of a recipe. It's unique because a copy would run the remaining actions a second time.
pub unique type Batch {
  schedule: Schedule,
  actions: StepActions,
  saving: Saving = Saving {},
  pub readonly plan: Plan,  // The one that's on the board.
  // The step that a silent probe was last reported for, so that it isn't reported at every poll.
  silence_reported_for: Text? = none,
}
  claim @actions.size() == @schedule.steps.size

  // No call changes the actions, where it saves, the recipe or when it started. A step that's done
  // stays done, and only a correction changes when it finished.
  claim every method {
    identical(@actions, old @actions)
      and identical(@saving.saver, old @saving.saver)
      and @schedule.steps == old @schedule.steps
      and @schedule.started == old @schedule.started
      and @done_count() >= (old self).done_count()
  }
  claim every method except [correct] {
    @schedule.completed_at[..(old self).done_count()] == old @schedule.completed_at
  }

  // A completed step's action never runs again, and no call runs an action twice.
  claim every method {
    before perform(index, _) {
      index >= (old self).done_count() and perform(index) never called
    }
  }

  // An action that has failed or is in doubt runs again only for a retry, and its step stays so
  // until then. The exceptions for `confirm` and `correct` are covered by their own claims.
  claim every pub method except [retry, confirm] {
    before perform(_, _) { old @schedule.activity is :waiting }
  }
  claim every method except [confirm] {
    perform called or @schedule.activity == old @schedule.activity
  }

  // No call begins a step and leaves it running, which would stall the batch without an alert.
  claim every method {
    old @schedule.activity is :running or @schedule.activity is not :running
  }

  // No action runs before the one ahead of it has succeeded.
  claim every method except [confirm] {
    before perform(index, _) {
      index == (old self).done_count() or perform(index - 1) returned :succeeded
    }
  }

  // A step is done exactly when its action has succeeded, and any other outcome is kept and
  // reported.
  claim every method except [confirm] {
    every index in (old self).done_count()..@done_count() { perform(index) returned :succeeded }
  }
  claim every method {
    every perform(index, _) returned outcome { has_outcome(@schedule, index, outcome) }
  }
  claim every method except [correct, show_plan, save_if_owed] {
    after perform(index, _) returned :failed(reason) {
      Board.alert(:action_failed(@schedule.steps[index].name, reason)) called
    }
  }
  claim every method except [correct, show_plan, save_if_owed] {
    after perform(index, _) returned :in_doubt(began) {
      Board.alert(:step_in_doubt(@schedule.steps[index].name, began, @schedule.started)) called
    }
  }

  // The batch's time is always one that the clock gave.
  claim every method {
    @schedule.now == old @schedule.now or any BatchClock.now returned time { time == @schedule.now }
  }

  // The next gap counts from a time that was read after the action returned.
  claim every method except [correct, show_plan, save_if_owed] {
    after perform(index, _) returned :succeeded {
      any BatchClock.now returned time { time <= @schedule.completed_at[index] }
    }
  }

  // `plan` is the last one that the board was shown.
  claim every method { is_on_board(@plan, old @plan) }

  // It's up to date after each call. A call that's refused changes nothing.
  claim every method except [retry, confirm, correct, save_if_owed] { @plan == plans.of(@schedule) }

  // An action is called only while the last record says that it has begun.
  claim every method {
    before perform(index, _) {
      old @saving.saver is none
        or last Saver.save(_, saved) returned _
          and saved.activity is :running
          and saved.completed_at.size == index
    }
  }

  // No record loses progress, so a restart never finds a step waiting whose action was called.
  claim every method except [correct] {
    before Saver.save(_, saved) {
      carries_on(saved, old @schedule)
        and every perform(index, _) returned outcome { has_outcome(saved, index, outcome) }
    }
  }

  // No record has a step done whose action hasn't succeeded.
  claim every method except [confirm] {
    before Saver.save(_, saved) {
      every index in (old self).done_count()..saved.completed_at.size {
        perform(index) returned :succeeded
      }
    }
  }

  // Each outcome is saved, or is still owed. Nothing else leaves the record behind.
  claim every method {
    @saving.saver is none
      or @saving.is_owed
      or any Saver.save(_, saved) returned _ { has_same_progress(saved, @schedule) }
      or not old @saving.is_owed and has_same_progress(old @schedule, @schedule)
  }

  // A batch that has nowhere to save is never held back by a save.
  claim every method {
    before Saver.save(_, _) { old @saving.saver is not none }
  }

// The claims above cover every action, since nothing but these methods may run one, begin or end a
// step, or take a batch back to its start.
claim never uses StepActions.run except [perform]
claim never uses perform except [Batch.advance]
claim never uses Schedule.new except [Batch.start, Batch.start_saving]
claim never uses records.read except [Batch.resume]
claim never uses Schedule.resume except [Batch.resume]
claim never uses Schedule.confirm except [Batch.confirm]
claim never uses Schedule.correct except [Batch.correct]
claim never uses Saver.save except [Batch.start_saving, Batch.advance, Batch.correct]
claim never uses Saver.save except [Batch.start_saving, Saving.try_save]
claim never uses Schedule.begin except [Batch.advance]
claim never uses Schedule.end except [Batch.advance]
claim never uses Schedule.set_time except [Batch.advance]
claim never uses Batch.advance except [Batch.tick, Batch.feed_ph, Batch.retry, Batch.confirm]

// Brings the plan up to date, and shows it if it has changed.
fn Batch.show_plan(edit self) {
  plan = plans.of(@schedule)
  if plan == @plan { return }
  Board.show(plan)
  @plan = plan
}
