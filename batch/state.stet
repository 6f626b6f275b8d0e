// What a batch holds, and the claims that all its calls keep to. Their terms are in specs.stet.

part of cheesemake

// One run of a recipe. It's unique because a copy would run the remaining actions a second time.
pub unique type Batch {
  schedule: Schedule,
  actions: StepActions,
  saving: Saving,
  pub readonly plan: Plan,  // The one that's on the board.
  // The step that a silent probe was last reported for, so that it isn't reported at every poll.
  silence_reported_for: Text? = none,
}
  claim @actions.size() == @schedule.steps.size

  // Each method that edits a batch has the claims below. `perform` is one run of a step's action,
  // and `Saver.save` is one save. Where a method is left out, the comment says what covers it.

  // No call changes the actions, where it saves, the recipe or when it started. A step that's done
  // stays done.
  claim every method {
    identical(@actions, old @actions)
      and identical(@saving.saver, old @saving.saver)
      and @schedule.steps == old @schedule.steps
      and @schedule.started == old @schedule.started
      and @done_count() >= (old self).done_count()
  }

  // A step that's done keeps its time. `correct` claims that it changes only the one that it's
  // given.
  claim every method except [correct] {
    @schedule.completed_at[..(old self).done_count()] == old @schedule.completed_at
  }

  // A completed step's action never runs again, and no call runs an action twice.
  claim every method {
    before perform(index, _) {
      index >= (old self).done_count() and perform(index) never called
    }
  }

  // An action that has failed or is in doubt runs again only for a retry, and its step stays so
  // until then. `retry` claims that it's refused unless it names that step. `confirm` claims that
  // it marks a step in doubt as done, and runs only later actions.
  claim every pub method except [retry, confirm] {
    before perform(_, _) { old @schedule.activity is :waiting }
  }
  claim every method except [confirm] {
    perform called or @schedule.activity == old @schedule.activity
  }

  // No call begins a step and leaves it running, which would stall the batch without an alert.
  claim every method {
    old @schedule.activity is :running or @schedule.activity is not :running
  }

  // No action runs before the one ahead of it has succeeded, and no step is done, in the batch or
  // in a record, unless its action has. `confirm` finishes one step without its action, so it makes
  // these three claims itself, of the steps after that one.
  claim every method except [confirm] {
    before perform(index, _) {
      index == (old self).done_count() or perform(index - 1) returned :succeeded
    }
  }
  claim every method except [confirm] {
    every index in (old self).done_count()..@done_count() { perform(index) returned :succeeded }
  }
  claim every method except [confirm] {
    before Saver.save(_, saved) {
      every index in (old self).done_count()..saved.completed_at.size {
        perform(index) returned :succeeded
      }
    }
  }

  // The batch keeps each action's outcome.
  claim every method {
    every perform(index, _) returned outcome { has_outcome(@schedule, index, outcome) }
  }

  // After a success, the next gap counts from a time that was read once the action had returned.
  // Any other outcome is reported. The three methods that are left out claim `perform never called`
  // instead, since the prover refuses an `after` about a call that a method can't make.
  claim every method except [correct, show_plan, save_if_owed] {
    after perform(index, _) returned :succeeded {
      any BatchClock.now returned time { time <= @schedule.completed_at[index] }
    }
  }
  claim every method except [correct, show_plan, save_if_owed] {
    after perform(index, _) returned :failed(reason) {
      Board.alert(:action_failed(@schedule.steps[index].name, reason)) called
    }
  }
  claim every method except [correct, show_plan, save_if_owed] {
    after perform(index, _) returned :in_doubt(began) {
      Board.alert(:step_in_doubt(@schedule.steps[index].name, began, @schedule.started)) called
    }
  }

  // The batch's time is always one that the clock gave.
  claim every method {
    @schedule.now == old @schedule.now or any BatchClock.now returned time { time == @schedule.now }
  }

  // `plan` is the last one that the board was shown.
  claim every method { is_on_board(@plan, old @plan) }

  // It's up to date after each call. The three that can be refused claim this if they succeed, and
  // otherwise that they change nothing. `save_if_owed` may do nothing, so it's left to its callers,
  // `advance` and `correct`.
  claim every method except [retry, confirm, correct, save_if_owed] { @plan == plans.of(@schedule) }

  // An action is called only while the last record says that it has begun.
  claim every method {
    before perform(index, _) {
      old @saving.saver is none
        or last Saver.save(_, saved) returned _
          and saved.activity is :running
          and saved.completed_at.size == index
    }
  }

  // No record loses progress, so a restart never finds a step waiting whose action was called.
  // `correct` changes a time, and claims that its record is otherwise the same.
  claim every method except [correct] {
    before Saver.save(_, saved) {
      carries_on(saved, old @schedule)
        and every perform(index, _) returned outcome { has_outcome(saved, index, outcome) }
    }
  }

  // Each outcome is saved, or is still owed. Nothing else leaves the record behind.
  claim every method {
    @saving.saver is none
      or @saving.is_owed
      or any Saver.save(_, saved) returned _ { has_same_progress(saved, @schedule) }
      or not old @saving.is_owed and has_same_progress(old @schedule, @schedule)
  }

  // A batch that has nowhere to save is never held back by a save.
  claim every method {
    before Saver.save(_, _) { old @saving.saver is not none }
  }

// The claims above would mean little if other code could go around them. So there's one route to an
// action, and each line here names the next link in it.
claim never uses StepActions.run except [perform]
claim never uses perform except [Batch.advance]
claim never uses Batch.advance except [Batch.tick, Batch.feed_ph, Batch.retry, Batch.confirm]

// There's one route to a save too, apart from a batch's first.
claim never uses Saver.save except [Batch.start_saving, Saving.try_save]
claim never uses Saving.try_save except [Batch.advance, Batch.correct]

// A batch or its schedule is made, read from a record or changed only by the calls whose claims say
// how.
claim never uses Batch.set_up except [Batch.start, Batch.start_saving, Batch.resume]
claim never uses Schedule.new except [Batch.start, Batch.start_saving]
claim never uses records.read except [Batch.resume]
claim never uses Schedule.resume except [Batch.resume]
claim never uses Schedule.confirm except [Batch.confirm]
claim never uses Schedule.correct except [Batch.correct]
claim never uses Schedule.begin except [Batch.advance]
claim never uses Schedule.end except [Batch.advance]
claim never uses Schedule.set_time except [Batch.advance]

// Brings the plan up to date, and shows it if it has changed.
fn Batch.show_plan(edit self) {
  claim perform never called

  plan = plans.of(@schedule)
  if plan == @plan { return }
  Board.show(plan)
  @plan = plan
}
