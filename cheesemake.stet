// Drives a cheese recipe's steps from the clock and the curd's pH.

pub module

must only panic explicitly

part boards, clocks, probes
part batch/saving, batch/specs

import tasks
import ./cleanups
import ./plans
import ./recipes
import ./records
import ./savers { Saver }
import ./schedules { Cue, Outcome, Schedule }
import ./step_actions { StepActions }

pub type Hundredths = recipes.Hundredths

pub type Ph = recipes.Ph
pub type Gap = recipes.Gap
pub type Trigger = recipes.Trigger
pub type Step = recipes.Step
pub type Recipe = recipes.Recipe
pub type BadRecipe = recipes.BadRecipe
pub type BadLine = recipes.BadLine
pub type LineProblem = recipes.LineProblem
pub type Plan = plans.Plan
pub type Row = plans.Row
pub type Status = plans.Status
pub type Action = step_actions.Action
pub type ActionFailed = step_actions.ActionFailed
pub type Actions = step_actions.Actions
pub type BadActions = step_actions.BadActions
pub type Save = savers.Save
pub type SaveFailed = savers.SaveFailed
pub type DamagedRecord = records.DamagedRecord
pub type ClockBehind = schedules.ClockBehind
pub type BadConfirmation = schedules.BadConfirmation
pub type BadCorrection = schedules.BadCorrection

// One run of a recipe. It's unique because a copy would run the remaining actions a second time.
pub unique type Batch {
  schedule: Schedule,
  actions: StepActions,
  saving: Saving = Saving {},
  pub readonly plan: Plan,  // The one that's on the board.
  // The step that a silent probe was last reported for, so that it isn't reported at every poll.
  silence_reported_for: Text? = none,
}
  claim @actions.size() == @schedule.steps.size

  // No call changes the actions, where it saves, the recipe or which steps are done, and only a
  // correction changes when they were.
  claim every method {
    identical(@actions, old @actions)
      and identical(@saving.saver, old @saving.saver)
      and @schedule.steps == old @schedule.steps
      and @schedule.started == old @schedule.started
      and @done_count() >= (old self).done_count()
  }
  claim every method except [correct] {
    @schedule.completed_at[..(old self).done_count()] == old @schedule.completed_at
  }

  // A completed step's action never runs again, and no call runs an action twice.
  claim every method {
    before perform(index, _) {
      index >= (old self).done_count() and perform(index) never called
    }
  }

  // An action that has failed or is in doubt runs again only for a retry, and its step stays so
  // until then. The exceptions for `confirm` and `correct` are covered by their own claims.
  claim every pub method except [retry, confirm] {
    before perform(_, _) { old @schedule.activity is :waiting }
  }
  claim every method except [confirm] {
    perform called or @schedule.activity == old @schedule.activity
  }

  // No call begins a step and leaves it running, which would stall the batch without an alert.
  claim every method {
    old @schedule.activity is :running or @schedule.activity is not :running
  }

  // No action runs before the one ahead of it has succeeded.
  claim every method except [confirm] {
    before perform(index, _) {
      index == (old self).done_count() or perform(index - 1) returned :succeeded
    }
  }

  // A step is done exactly when its action has succeeded, and any other outcome is kept and
  // reported.
  claim every method except [confirm] {
    every index in (old self).done_count()..@done_count() { perform(index) returned :succeeded }
  }
  claim every method {
    every perform(index, _) returned outcome { @records(index, outcome) }
  }
  claim every method except [correct, show_plan, save_outcome] {
    after perform(index, _) returned :failed(reason) {
      Board.alert(:action_failed(@schedule.steps[index].name, reason)) called
    }
  }
  claim every method except [correct, show_plan, save_outcome] {
    after perform(index, _) returned :in_doubt(began) {
      Board.alert(:step_in_doubt(@schedule.steps[index].name, began, @schedule.started)) called
    }
  }

  // The batch's time is always one that the clock gave.
  claim every method {
    @schedule.now == old @schedule.now or any BatchClock.now returned time { time == @schedule.now }
  }

  // The next gap counts from a time that was read after the action returned.
  claim every method except [correct, show_plan, save_outcome] {
    after perform(index, _) returned :succeeded {
      any BatchClock.now returned time { time <= @schedule.completed_at[index] }
    }
  }

  // `plan` is the last one that the board was shown.
  claim every method { is_on_board(@plan, old @plan) }

  // It's up to date after each call. A call that's refused changes nothing.
  claim every method except [retry, confirm, correct, save_outcome] { @plan == plans.of(@schedule) }

  // An action is called only while the last record says that it has begun.
  claim every method {
    before perform(index, _) {
      old @saving.saver is none
        or last Saver.save(_, saved) returned _
          and saved.activity is :running
          and saved.completed_at.size == index
    }
  }

  // No record loses progress, so a restart never finds a step waiting whose action was called.
  claim every method except [correct] {
    before Saver.save(_, saved) {
      carries_on(saved, old @schedule)
        and every perform(index, _) returned outcome { has_reached(saved, index, outcome) }
    }
  }

  // No record has a step done whose action hasn't succeeded.
  claim every method except [confirm] {
    before Saver.save(_, saved) {
      every index in (old self).done_count()..saved.completed_at.size {
        perform(index) returned :succeeded
      }
    }
  }

  // Each outcome is saved, or is still owed. Nothing else leaves the record behind.
  claim every method {
    @saving.saver is none
      or @saving.is_behind
      or any Saver.save(_, saved) returned _ { has_same_progress(saved, @schedule) }
      or not old @saving.is_behind and has_same_progress(old @schedule, @schedule)
  }

  // A batch that has nowhere to save is never held back by a save.
  claim every method {
    before Saver.save(_, _) { old @saving.saver is not none }
  }

// The claims above cover every action, since nothing but these methods may run one, begin or end a
// step, or take a batch back to its start.
claim never uses StepActions.run except [perform]
claim never uses perform except [Batch.advance]
claim never uses Schedule.new except [Batch.start, Batch.start_saving]
claim never uses records.read except [Batch.resume]
claim never uses Schedule.resume except [Batch.resume]
claim never uses Schedule.confirm except [Batch.confirm]
claim never uses Schedule.correct except [Batch.correct]
claim never uses Saver.save except [Batch.start_saving, Batch.advance, Batch.correct]
claim never uses Saver.save except [Batch.start_saving, Saving.save]
claim never uses Schedule.begin except [Batch.advance]
claim never uses Schedule.end except [Batch.advance]
claim never uses Schedule.set_time except [Batch.advance]
claim never uses Batch.advance except [Batch.tick, Batch.feed_ph, Batch.retry, Batch.confirm]

// Starts the first step's wait, and shows the plan. No action runs until the next call.
pub fn Batch.start(recipe: Recipe, actions: Actions) -> Batch fails BadActions
    uses BatchClock, Board {
  claim perform never called

  // The batch is at the recipe's first step, and the first gap counts from the clock's time.
  claim if succeeds {
    any BatchClock.now returned time { identical(result.schedule, Schedule.new(recipe, time)) }
  }

  // It's refused only if a step has no action, and it has the actions that it was given.
  claim succeeds == every step in recipe.steps { actions.has(step.name) }
  claim if succeeds {
    identical(result.actions, StepActions.new(recipe.steps, actions))
  }

  claim if succeeds {
    result.plan == plans.of(result.schedule) and was_shown_last(result.plan)
  }

  claim if succeeds { result.saving.saver is none }

  in_order = StepActions.new(recipe.steps, actions)
  schedule = Schedule.new(recipe, BatchClock.now())
  plan = plans.of(schedule)
  Board.show(plan)
  Batch { schedule, actions: in_order, plan }
}

// Starts a batch that can survive a restart. It gives `save` its record now, before each action is
// called, after it ends, and after a confirmation or a correction. It's refused if the first save
// fails.
pub fn Batch.start_saving(recipe: Recipe, actions: Actions, take save: Save) -> Batch
    fails BadActions | SaveFailed uses BatchClock, Board, tasks {
  claim perform never called
  claim succeeds
    == (every step in recipe.steps { actions.has(step.name) } and Saver.save never failed)

  claim if succeeds {
    any BatchClock.now returned time { identical(result.schedule, Schedule.new(recipe, time)) }
      and last Saver.save(_, saved) returned _
      and saved == result.schedule
  }

  claim if succeeds {
    identical(result.actions, StepActions.new(recipe.steps, actions))
  }

  claim before Saver.save(_, _, now, wall) { were_read(now, wall) }
  claim if succeeds { result.is_set_up(save) } else { Board.show never called }

  in_order = StepActions.new(recipe.steps, actions)
  schedule = Schedule.new(recipe, BatchClock.now())
  saver = Saver.new(save)
  saver.save(schedule, BatchClock.now(), BatchClock.wall())
  plan = plans.of(schedule)
  Board.show(plan)
  Batch { schedule, actions: in_order, saving: Saving { saver }, plan }
}

// Carries on from a batch's latest record, and goes on saving. It shows the plan, and reports a
// step that has failed or is in doubt. No action runs until the next call. It's refused if the
// clock is earlier than when the record was saved.
pub fn Batch.resume(record: Str, actions: Actions, take save: Save) -> Batch
    fails DamagedRecord | BadActions | ClockBehind uses BatchClock, Board {
  claim perform never called and Saver.save never called
  claim before records.read(text) { text == record }
  claim succeeds == any records.read returned saved {
    every step in saved.steps { actions.has(step.name) }
      and any BatchClock.wall returned wall { saved.now <= wall }
  }

  // The record is resumed by the wall clock, and all its times are then put on the batch's.
  claim before Schedule.shifted(resumed, _) {
    any records.read returned saved {
      any BatchClock.wall returned wall { resumed.is_resumed(saved, wall) }
    }
  }

  claim if succeeds {
    any Schedule.shifted returned shifted { result.schedule == shifted }
  }

  // It carries on at the clock's time. If it stood still, a step would be recorded before its real
  // time, and a later restart would cut the next gap short.
  claim if succeeds {
    any BatchClock.now returned time { result.schedule.now == time }
  }

  claim if succeeds {
    identical(result.actions, StepActions.new(result.schedule.steps, actions))
  }

  claim if succeeds { result.is_set_up(save) and is_reported(result.schedule) }
  claim if fails { Board.show never called and Board.alert never called }

  var schedule = records.read(record)
  in_order = StepActions.new(schedule.steps, actions)

  // A save reads the two clocks in the other order, so the time between can only lengthen a gap.
  wall = BatchClock.wall()
  schedule.resume(wall)
  schedule = schedule.shifted(BatchClock.now() - wall)

  plan = plans.of(schedule)
  Board.show(plan)
  report(schedule)
  Batch { schedule, actions: in_order, saving: Saving { saver: Saver.new(save) }, plan }
}

pub fn Batch.is_finished(self) -> Bool {
  claim result == (@done_count() == @schedule.steps.size)

  @schedule.is_finished()
}

// Reads the clock, and runs the timed steps that are due.
pub fn Batch.tick(edit self) uses BatchClock, Board, tasks {
  claim before perform(index, _) { (old self).ph_allows(index, none) }
  claim @has_caught_up()

  @advance(:tick)
}

// Does what `tick` does, with a pH that was just measured. The reading only counts for the step
// that's waiting now, since a later step needs one from after its predecessor's action.
pub fn Batch.feed_ph(edit self, ph: Ph) uses BatchClock, Board, tasks {
  claim before perform(index, _) { (old self).ph_allows(index, ph) }
  claim if (old @schedule).should_begin(:reading(ph)) {
    perform((old self).done_count()) called or was_held_back()
  }

  claim @has_caught_up()

  @advance(:reading(ph))
}

// Feeds in the probe's reading if a step is waiting for one, and otherwise ticks. A controller can
// call just this, every second or so.
pub fn Batch.poll(edit self) uses BatchClock, Board, Clock, Probe, tasks {
  // A pH step fires only on a whole reading that this call took, and such a reading isn't missed.
  claim before perform(index, _) {
    (old self).ph_allows(index, none)
      or last read_probe returned :ph(ph) and (old self).ph_allows(index, ph)
  }

  claim (Probe.measure called) == ((old @schedule).step_waiting_for_ph() is not none)
  claim after read_probe returned answer {
    if answer is :ph(ph) and (old @schedule).should_begin(:reading(ph)) {
      @done_count() > (old self).done_count()
        or @schedule.activity is :failed(_) | :in_doubt(_)
        or was_held_back()
    }
  }

  claim @has_caught_up()

  // A probe that hangs mustn't delay a timed step.
  step = @schedule.step_waiting_for_ph() else return @tick()

  match read_probe() {
    :ph(ph) => {
      @silence_reported_for = none
      @feed_ph(ph)
    }
    // The controller is stopping, and the probe isn't at fault.
    :canceled => @tick()
    :cut_short(_) if is_stopping() => @tick()
    :no_reading | :cut_short(_) | :timed_out | :malformed => {
      if @silence_reported_for != step { Board.alert(:probe_silent(step)) }
      @silence_reported_for = step
      @tick()
    }
  }
}

pub data NothingToRetry { step: Text }

NothingToRetry is Shown {
  fn text(self) -> Text { "\"{@step}\" isn't a step that has failed" }
}

// Runs the action of a step that has failed or is in doubt at once, and carries on from there. If
// it fails, that's reported as before. Naming the step keeps a second press of a button from
// retrying some later one.
pub fn Batch.retry(edit self, step: Str) fails NothingToRetry uses BatchClock, Board, tasks {
  claim succeeds == (old @schedule).should_begin(:retry(step))
  claim if succeeds {
    perform((old self).done_count()) called or was_held_back()
  } else {
    perform never called
  }

  claim before perform(index, _) {
    index == (old self).done_count() or (old self).ph_allows(index, none)
  }

  claim if succeeds { @has_caught_up() and @plan == plans.of(@schedule) }
  claim if fails { identical(self, old self) }

  if not @schedule.is_ready(:retry(step)) { fail NothingToRetry { step } }
  @advance(:retry(step))
}

// Marks the step that's in doubt as done, without calling its action, and runs the timed steps that
// are then due. The next gap counts from `finished`, which is from when the step began up to now.
pub fn Batch.confirm(edit self, step: Str, finished: Moment? = none) fails BadConfirmation
    uses BatchClock, Board, tasks {
  spec confirmed = (old self).done_count()

  claim before Schedule.confirm(_, name, at, clock) {
    name == step and at == finished and any BatchClock.now returned time { time == clock }
  }

  claim succeeds == (Schedule.confirm returned _)
  claim if fails {
    identical(self, old self) and perform never called and Saver.save never called
  }

  claim if succeeds {
    old @schedule.activity is :in_doubt(_)
      and @done_count() > confirmed
      and any BatchClock.now returned time {
        @schedule.completed_at[confirmed] == (finished else max(old @schedule.now, time))
      }
  }

  // Its action isn't called. The steps after it run in order, and are done only if they succeed.
  claim before perform(index, _) {
    old @schedule.activity is :in_doubt(_)
      and (old self).ph_allows(index, none)
      and index > confirmed
      and (index == confirmed + 1 or perform(index - 1) returned :succeeded)
  }

  claim every index in confirmed + 1..@done_count() { perform(index) returned :succeeded }
  claim if succeeds { perform called or @schedule.activity is :waiting }
  claim before Saver.save(_, saved) {
    old @schedule.activity is :in_doubt(_)
      and every index in confirmed + 1..saved.completed_at.size {
        perform(index) returned :succeeded
      }
  }

  claim if succeeds { @has_caught_up() and @plan == plans.of(@schedule) }

  @schedule.confirm(step, finished, BatchClock.now())
  @saving.note_outcome()
  @advance(:tick)
}

// Says when a step that's done really finished, which is from its time in the plan up to now. The
// next gap counts from then. It's refused if the next step has begun, and would be left short of
// its gap. No action runs until the next call.
pub fn Batch.correct(edit self, step: Str, finished: Moment) fails BadCorrection
    uses BatchClock, Board, tasks {
  claim perform never called
  claim any BatchClock.now returned time {
    succeeds == (old @schedule).may_correct(step, finished, time)
      and if succeeds { @schedule.is_corrected(old @schedule, step, finished, time) }
  }

  claim if succeeds { @plan == plans.of(@schedule) }
  claim if fails {
    identical(self, old self)
      and Saver.save never called
      and Board.show never called
      and Board.alert never called
  }

  // A batch that saves tries once, and its record has the correction and loses nothing else.
  claim if succeeds and old @saving.saver is not none {
    Saver.save.calls.size == 1 and @saving.is_behind == (Saver.save failed _)
  }

  claim before Saver.save(_, saved) {
    any BatchClock.now returned time { saved.is_corrected(old @schedule, step, finished, time) }
  }

  @schedule.correct(step, finished, BatchClock.now())
  @show_plan()
  @saving.note_outcome()
  @save_outcome()
}

// The name of the step whose action failed, if there is one.
pub fn Batch.failed_step(self) -> Text? {
  claim every name: Text {
    (result == name) == (@schedule.activity is :failed(_) and @schedule.should_begin(:retry(name)))
  }

  if @schedule.activity is not :failed(_) { return none }
  @schedule.steps[@schedule.completed_at.size].name
}

// The name of the step whose action may or may not have finished, if there is one.
pub fn Batch.step_in_doubt(self) -> Text? {
  claim every name: Text {
    (result == name)
      == (@schedule.activity is :in_doubt(_) and @schedule.should_begin(:retry(name)))
  }

  if @schedule.activity is not :in_doubt(_) { return none }
  @schedule.steps[@schedule.completed_at.size].name
}

// Runs steps until it comes to one that isn't ready.
fn Batch.advance(edit self, first_cue: Cue) {
  proved require if first_cue is :retry(_) { @schedule.should_begin(first_cue) }
  spec first = old @schedule.completed_at.size

  // An action runs only when the schedule has just begun its step.
  claim before perform(index, _) { last Schedule.begin returned some(begun) and begun == index }

  // An action that has failed or is in doubt runs only for a retry.
  claim before perform(_, _) { old @schedule.activity is :waiting or first_cue is :retry(_) }

  // The schedule is given the clock's times, and the cue counts only for the first step.
  claim before Schedule.set_time(_, given) {
    any BatchClock.now returned time { time == given }
  }

  claim before perform(index, _) {
    (old self).ph_allows(index, none)
      or index == first and match first_cue {
        :tick => false
        :reading(ph) => (old self).ph_allows(index, ph)
        :retry(_) => true
      }
  }

  // A step that's ready is run, and the call doesn't end while a timed step is due.
  claim if (old @schedule).should_begin(first_cue) { perform(first) called or was_held_back() }
  claim @has_caught_up()

  // The maker sees the revised plan before each action, which may take minutes.
  claim before perform(index, _) {
    if Board.show called {
      last Board.show(shown) returned _ and shows_running(shown, index)
    } else {
      shows_running(old @plan, index)
    }
  }

  var cue = first_cue
  @schedule.set_time(BatchClock.now())
  @save_outcome()
  while @saving.allows_begin(@schedule, cue) and @schedule.begin(cue) is some(index) {
    invariant if perform called {
      cue is :tick
    } else {
      cue == first_cue
        and @schedule.activity == old @schedule.activity
        and @schedule.completed_at.size == first
    }

    invariant if perform called { old @schedule.activity is :waiting or first_cue is :retry(_) }
    invariant every perform(earlier, _) returned outcome { @records(earlier, outcome) }

    // The prover can find these by itself, but only after a long search.
    invariant is_on_board(@plan, old @plan)
    invariant if perform called {
      perform(first) called
    } else {
      @schedule.now >= old @schedule.now
    }

    // Each pass completes a step, or leaves one failed or in doubt.
    decreases @schedule.steps.size
      - @schedule.completed_at.size
      + if @schedule.should_begin(cue) or @schedule.activity is :waiting | :running { 1 } else { 0 }

    @show_plan()
    outcome = perform(index, @actions, @schedule.now)
    @schedule.set_time(BatchClock.now())
    @schedule.end(outcome)
    report(@schedule)
    @saving.note_outcome()
    @save_outcome()
    cue = :tick
  }

  @show_plan()
}

fn Batch.show_plan(edit self) {
  plan = plans.of(@schedule)
  if plan == @plan { return }
  Board.show(plan)
  @plan = plan
}

fn perform(index: Size, actions: StepActions, began: Moment) -> Outcome {
  require index < actions.size()

  // It runs that step's action once, and says truly how it ended.
  claim StepActions.run.calls.size == 1
  claim before StepActions.run(_, step) { step == index }
  claim match result {
    :succeeded => StepActions.run returned :finished
    :in_doubt(since) => StepActions.run returned :maybe_cut_short and since == began
    :failed(reason) => any StepActions.run failed failure { failure.reason == reason }
  }

  work = actions.run(index) catch failure { return :failed(failure.reason) }
  match work {
    :finished => :succeeded
    :maybe_cut_short => :in_doubt(began)
  }
}
