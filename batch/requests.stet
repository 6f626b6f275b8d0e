// What the maker can ask for: to retry, confirm or correct a step.

part of cheesemake

// The name of the step whose action failed, if there is one.
pub fn Batch.failed_step(self) -> Text? {
  claim every name: Text {
    (result == name) == (@schedule.activity is :failed(_) and @schedule.should_begin(:retry(name)))
  }

  if @schedule.activity is not :failed(_) { return none }
  @schedule.current_step()?.name
}

// The name of the step whose action may or may not have finished, if there is one.
pub fn Batch.step_in_doubt(self) -> Text? {
  claim every name: Text {
    (result == name)
      == (@schedule.activity is :in_doubt(_) and @schedule.should_begin(:retry(name)))
  }

  if @schedule.activity is not :in_doubt(_) { return none }
  @schedule.current_step()?.name
}

// Runs the action of a step that has failed or is in doubt at once, and carries on from there. If
// it fails, that's reported as before. Naming the step keeps a second press of a button from
// retrying some later one.
pub fn Batch.retry(edit self, step: Str) fails NothingToRetry uses BatchClock, Board, tasks {
  claim succeeds == (old @schedule).should_begin(:retry(step))
  claim if succeeds {
    perform((old self).done_count()) called or was_held_back()
  } else {
    perform never called
  }

  claim before perform(index, _) {
    index == (old self).done_count() or (old self).ph_allows(index, none)
  }

  claim if succeeds { @has_caught_up() and @plan == plans.of(@schedule) }
  claim if fails { identical(self, old self) }

  if not @schedule.is_ready(:retry(step)) { fail NothingToRetry { step } }
  @advance(:retry(step))
}

pub data NothingToRetry { step: Text }

NothingToRetry is Shown {
  fn text(self) -> Text { "\"{@step}\" isn't a step that has failed" }
}

// Marks the step that's in doubt as done, without calling its action, and runs the timed steps that
// are then due. The next gap counts from `finished`, which is from when the step began up to now.
pub fn Batch.confirm(edit self, step: Str, finished: Moment? = none) fails BadConfirmation
    uses BatchClock, Board, tasks {
  spec confirmed = (old self).done_count()

  claim before Schedule.confirm(_, name, at, clock) {
    name == step and at == finished and any BatchClock.now returned time { time == clock }
  }

  claim succeeds == (Schedule.confirm returned _)
  claim if fails {
    identical(self, old self) and perform never called and Saver.save never called
  }

  claim if succeeds {
    old @schedule.activity is :in_doubt(_)
      and @done_count() > confirmed
      and any BatchClock.now returned time {
        @schedule.completed_at[confirmed] == (finished else max(old @schedule.now, time))
      }
  }

  // Its action isn't called. The steps after it run in order, and are done only if they succeed.
  claim before perform(index, _) {
    old @schedule.activity is :in_doubt(_)
      and (old self).ph_allows(index, none)
      and index > confirmed
      and (index == confirmed + 1 or perform(index - 1) returned :succeeded)
  }

  claim every index in confirmed + 1..@done_count() { perform(index) returned :succeeded }
  claim if succeeds { perform called or @schedule.activity is :waiting }
  claim before Saver.save(_, saved) {
    old @schedule.activity is :in_doubt(_)
      and every index in confirmed + 1..saved.completed_at.size {
        perform(index) returned :succeeded
      }
  }

  claim if succeeds { @has_caught_up() and @plan == plans.of(@schedule) }

  @schedule.confirm(step, finished, BatchClock.now())
  @saving.mark_owed()
  @advance(:tick)
}

// Says when a step that's done really finished, which is from its time in the plan up to now. The
// next gap counts from then. It's refused if the next step has begun, and would be left short of
// its gap. No action runs until the next call.
pub fn Batch.correct(edit self, step: Str, finished: Moment) fails BadCorrection
    uses BatchClock, Board, tasks {
  claim perform never called
  claim any BatchClock.now returned time {
    succeeds == (old @schedule).may_correct(step, finished, time)
      and if succeeds { @schedule.is_corrected(old @schedule, step, finished, time) }
  }

  claim if succeeds { @plan == plans.of(@schedule) }
  claim if fails {
    identical(self, old self)
      and Saver.save never called
      and Board.show never called
      and Board.alert never called
  }

  // A batch that saves tries once, and its record has the correction and loses nothing else.
  claim if succeeds and old @saving.saver is not none {
    Saver.save.calls.size == 1 and @saving.is_owed == (Saver.save failed _)
  }

  claim before Saver.save(_, saved) {
    any BatchClock.now returned time { saved.is_corrected(old @schedule, step, finished, time) }
  }

  @schedule.correct(step, finished, BatchClock.now())
  @show_plan()
  @saving.mark_owed()
  @save_if_owed()
}
