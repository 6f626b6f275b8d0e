// Decides when each step of a batch begins. It's given the time, and runs no actions itself.

import json { Json }
import ./recipes { Ph, Recipe, Step }

// What the first unfinished step is doing. It's in doubt if its action may not have finished.
pub type Activity = waiting | running | failed(reason: Text) | in_doubt(began: Moment)

// What prompted the controller's call.
pub type Cue = tick | reading(Ph) | retry(name: Text)

// The completed steps are always the first few, and `activity` is about the one after them.
pub type Schedule {
  pub readonly steps: List<Step>,
  pub readonly started: Moment,
  pub readonly now: Moment,
  pub readonly completed_at: List<Moment> = [],
  pub readonly activity: Activity = :waiting,
}
  claim @completed_at.size <= @steps.size
  claim @activity is :waiting or @completed_at.size < @steps.size
  claim @started <= @now and every at in @completed_at { @started <= at <= @now }

  // Whatever calls were made, no timed step is done or under way without having had its whole gap.
  claim every index, at in @completed_at {
    has_waited(@steps[index], at - previous_end(@started, @completed_at, index))
  }
  claim @activity is :waiting
    or has_waited(
      @steps[@completed_at.size],
      @now - previous_end(@started, @completed_at, @completed_at.size),
    )
  claim if @activity is :in_doubt(began) {
    began <= @now
      and has_waited(
        @steps[@completed_at.size],
        began - previous_end(@started, @completed_at, @completed_at.size),
      )
  }

// A batch's record holds this, and is tested against the claims above when it's read.
pub Schedule is Json { is_saved = true }

spec fn has_waited(step: Step, waited: Duration) -> Bool {
  if step.trigger is :after(gap) { waited >= gap } else { waited >= 0s }
}

spec fn previous_end(started: Moment, completed_at: [Moment], index: Int) -> Moment {
  completed_at.get(index - 1) else started
}

pub fn Schedule.new(recipe: Recipe, now: Moment) -> Schedule {
  claim result.steps == recipe.steps and result.started == now and result.now == now
  claim result.completed_at.is_empty() and result.activity is :waiting

  Schedule { steps: recipe.steps, started: now, now }
}

// The index of the first step that isn't done. Once the batch has finished, it's the number of
// steps.
pub fn Schedule.current_index(self) -> Size { @completed_at.size }

// The first step that isn't done, or none once the batch has finished.
pub fn Schedule.current_step(self) -> read Step? { @steps.get(@current_index()) }

pub fn Schedule.is_finished(self) -> Bool {
  claim result == (@completed_at.size == @steps.size)

  @current_step() is none
}

// Returns the name of the current step, if all that it needs is a reading.
pub fn Schedule.step_waiting_for_ph(self) -> Text? {
  claim (result is not none)
    == (not @is_finished()
      and @activity is :waiting
      and @steps[@completed_at.size].trigger is :at_ph(_, _))

  step = try @current_step()
  if @activity is :waiting and step.trigger is :at_ph(_, _) { step.name } else { none }
}

// Ignores a time that's earlier than one it has seen, so that steps never complete out of order.
pub fn Schedule.set_time(edit self, now: Moment) {
  claim identical(self, Schedule { ..old self, now: max(old @now, now) })

  @now = max(@now, now)
}

// The same schedule, as timed by a clock that's `offset` ahead of its own.
pub fn Schedule.on_other_clock(take self, offset: Duration) -> Schedule {
  claim result.is_on_other_clock(old self, offset)

  // A time that didn't move the whole way would shorten a gap. All the others lie between these
  // two.
  if not can_move(@started, offset) or not can_move(@now, offset) {
    panic("a batch's times fit in a Moment on either clock")
  }

  Schedule {
    steps: @steps,
    started: @started + offset,
    now: @now + offset,
    completed_at: @completed_at.map(at => at + offset),
    activity: if @activity is :in_doubt(began) { :in_doubt(began + offset) } else { @activity },
  }
}

// A sum that would pass the first or the last Moment stops there, some 18,000 years from 1970.
fn can_move(time: Moment, offset: Duration) -> Bool { (time + offset) - time == offset }

pub spec fn Schedule.is_on_other_clock(self, earlier: Schedule, offset: Duration) -> Bool {
  @steps == earlier.steps
    and @started - earlier.started == offset
    and @now - earlier.now == offset
    and @completed_at.size == earlier.completed_at.size
    and every index, at in @completed_at { at - earlier.completed_at[index] == offset }
    and if earlier.activity is :in_doubt(began) {
      @activity is :in_doubt(since) and since - began == offset
    } else {
      @activity == earlier.activity
    }
}

// What to save when the batch's clock says `now`, and the wall clock says `wall`. A record goes by
// the wall clock, since that's the only one that outlasts a restart.
pub fn Schedule.for_record(self, now: Moment, wall: Moment) -> Schedule {
  claim result.is_on_other_clock(Schedule { ..self, now: max(@now, now) }, wall - now)

  Schedule { ..self, now: max(@now, now) }.on_other_clock(wall - now)
}

pub data ClockBehind { clock: Moment, saved: Moment }

ClockBehind is Shown {
  fn text(self) -> Text {
    "the clock says {@clock}, but the batch was saved later, at {@saved}"
  }
}

// Carries on from a record's schedule, whose times are all by the wall clock. A running step was
// saved just as it began.
pub fn Schedule.resume(edit self, wall: Moment) fails ClockBehind {
  claim fails == (wall < old @now)
  claim if succeeds { @is_resumed(old self, wall) } else { identical(self, old self) }

  // A step whose action may have been called is neither done nor begun again, unless it's retried.
  claim @completed_at == old @completed_at
  claim if old @activity is not :waiting {
    every cue: Cue { cue is :retry(_) or not @should_begin(cue) }
  }

  if wall < @now { fail ClockBehind { clock: wall, saved: @now } }
  if @activity is :running { @activity = :in_doubt(@now) }
  @now = wall
}

pub spec fn Schedule.is_resumed(self, saved: Schedule, wall: Moment) -> Bool {
  @steps == saved.steps
    and @started == saved.started
    and @completed_at == saved.completed_at
    and saved.now <= wall
    and @now == wall
    and if saved.activity is :running {
      @activity == :in_doubt(saved.now)
    } else {
      @activity == saved.activity
    }
}

// However far either controller's clock is from the wall's, a restart adds to the time since each
// step just what passed on the wall between the save and the resume.
pub proof fn restart_counts_wall_time(
  before: Schedule,
  saved_now: Moment,
  saved_wall: Moment,
  resumed: Schedule,
  wall: Moment,
  after: Schedule,
  now: Moment,
) {
  require before.now <= saved_now
  require resumed.is_resumed(before.for_record(saved_now, saved_wall), wall)
  require after.is_on_other_clock(resumed, now - wall)

  claim after.now == now
    and (now - after.started) - (saved_now - before.started) == wall - saved_wall
  claim every index, at in before.completed_at {
    (now - after.completed_at[index]) - (saved_now - at) == wall - saved_wall
  }
}

// Begins the current step if it's ready, and returns its index. The caller then has to run its
// action, and call `end`.
pub fn Schedule.begin(edit self, cue: Cue) -> Size? {
  claim (result is not none) == (old self).should_begin(cue)
  claim if result is some(index) {
    index == @completed_at.size and identical(self, Schedule { ..old self, activity: :running })
  } else {
    identical(self, old self)
  }

  if not @is_ready(cue) { return none }
  @activity = :running
  @current_index()
}

pub fn Schedule.is_ready(self, cue: Cue) -> Bool {
  step = @current_step() else return false
  match (@activity, cue) {
    (:failed(_) | :in_doubt(_), :retry(name)) => name == step.name
    (:waiting, :tick | :reading(_)) => match step.trigger {
      :after(gap) => @now - (@completed_at.last() else @started) >= gap
      :at_ph(target, _) => cue is :reading(ph) and ph <= target
    }
    else => false
  }
}

pub type Outcome = succeeded | failed(reason: Text) | in_doubt(began: Moment)

// Records how the running step's action ended.
pub fn Schedule.end(edit self, outcome: Outcome) {
  require @activity is :running
  proved require if outcome is :in_doubt(began) {
    began <= @now
      and has_waited(@steps[@completed_at.size], began - (@completed_at.last() else @started))
  }

  claim @steps == old @steps and @started == old @started and @now == old @now
  claim match outcome {
    :succeeded => @completed_at == old @completed_at + [@now] and @activity is :waiting
    :failed(reason) => @completed_at == old @completed_at and @activity == :failed(reason)
    :in_doubt(began) => @completed_at == old @completed_at and @activity == :in_doubt(began)
  }

  match outcome {
    :succeeded => {
      @activity = :waiting
      @completed_at.push(@now)
    }
    :failed(reason) => @activity = :failed(reason)
    :in_doubt(began) => @activity = :in_doubt(began)
  }
}

pub type BadConfirmation = not_in_doubt(step: Text) | too_early(step: Text) | too_late(step: Text)

BadConfirmation is Shown {
  fn text(self) -> Text {
    match self {
      :not_in_doubt(step) => "\"{step}\" isn't a step that's in doubt"
      :too_early(step) => "\"{step}\" can't have finished before it began"
      :too_late(step) => "\"{step}\" can't have finished later than now"
    }
  }
}

// Marks the step that's in doubt as done. It sets the time too, unless it's refused.
pub fn Schedule.confirm(edit self, step: Str, finished: Moment?, clock: Moment)
    fails BadConfirmation {
  claim succeeds == (old self).may_confirm(step, finished, clock)
  claim if fails { identical(self, old self) }
  claim if succeeds {
    @steps == old @steps
      and @started == old @started
      and @now == max(old @now, clock)
      and @completed_at == old @completed_at + [finished else @now]
      and @activity is :waiting
  }

  :in_doubt(began) = @activity else fail :not_in_doubt(step)
  if @current_step()?.name != step { fail :not_in_doubt(step) }

  now = max(@now, clock)
  at = finished else now
  if at < began { fail :too_early(step) }
  if at > now { fail :too_late(step) }

  @now = now
  @activity = :waiting
  @completed_at.push(at)
}

pub spec fn Schedule.may_confirm(self, step: Str, finished: Moment?, clock: Moment) -> Bool {
  @activity is :in_doubt(began)
    and @steps.get(@completed_at.size)?.name == step
    and if finished is some(at) { began <= at and (at <= clock or at <= @now) }
}

pub type BadCorrection =
  | not_done(step: Text)
  | too_early(step: Text)
  | too_late(step: Text)
  | too_close(step: Text, next: Text)

BadCorrection is Shown {
  fn text(self) -> Text {
    match self {
      :not_done(step) => "\"{step}\" isn't a step that's done"
      :too_early(step) => "\"{step}\" can't be corrected to earlier than the plan has it"
      :too_late(step) => "\"{step}\" can't have finished later than now"
      :too_close(step, next) => "\"{next}\" has begun, and would be too soon after \"{step}\""
    }
  }
}

// Changes when a step that's done finished. It sets the time too, unless it's refused.
pub fn Schedule.correct(edit self, step: Str, finished: Moment, clock: Moment) fails BadCorrection {
  claim succeeds == (old self).may_correct(step, finished, clock)
  claim if fails { identical(self, old self) }
  claim if succeeds { @is_corrected(old self, step, finished, clock) }

  // It never brings a step forward, or has one begin that couldn't have.
  claim @completed_at.size == old @completed_at.size
    and every index, at in old @completed_at { at <= @completed_at[index] }
  claim every cue: Cue {
    if @should_begin(cue) { Schedule { ..old self, now: @now }.should_begin(cue) }
  }

  index = @steps.find_where(other => other.name == step) else fail :not_done(step)
  if index >= @current_index() { fail :not_done(step) }

  now = max(@now, clock)
  if finished < @completed_at[index] { fail :too_early(step) }
  if finished > now { fail :too_late(step) }

  // A step that has begun can't be put off, so it has to have had its gap from the new time too.
  if @steps.get(index + 1) is some(next) and @fixed_time(index + 1, now) is some(at) {
    least: Duration = if next.trigger is :after(gap) { gap } else { 0s }
    if at - finished < least { fail :too_close(step, next.name) }
  }

  @now = now
  @completed_at[index] = finished
}

// The time by which the current step, or one that's done, must have had its gap. A step that's
// waiting has none, since it can wait longer.
fn Schedule.fixed_time(self, index: Size, now: Moment) -> Moment? {
  if index < @current_index() { return @completed_at[index] }
  match @activity {
    :waiting => none
    :running | :failed(_) => now  // A retry runs at once.
    :in_doubt(began) => began     // It may be confirmed as finished then.
  }
}

pub spec fn Schedule.may_correct(self, step: Str, finished: Moment, clock: Moment) -> Bool {
  index = @steps.find_where(other => other.name == step) else return false
  now = max(@now, clock)
  done = @completed_at.size
  index < done
    and @completed_at[index] <= finished <= now
    and if index + 1 < done {
      has_waited(@steps[index + 1], @completed_at[index + 1] - finished)
    } else {
      match @activity {
        :waiting => true
        :running | :failed(_) => has_waited(@steps[done], now - finished)
        :in_doubt(began) => has_waited(@steps[done], began - finished)
      }
    }
}

// Whether that step has the new time, and nothing else has changed but the present time.
pub spec fn Schedule.is_corrected(
  self,
  earlier: Schedule,
  step: Str,
  finished: Moment,
  clock: Moment,
) -> Bool {
  corrected = @steps.find_where(other => other.name == step) else return false
  @steps == earlier.steps
    and @started == earlier.started
    and @activity == earlier.activity
    and @now == max(earlier.now, clock)
    and @completed_at.size == earlier.completed_at.size
    and corrected < @completed_at.size
    and every index, at in @completed_at {
      at == if index == corrected { finished } else { earlier.completed_at[index] }
    }
}

// The rule for beginning a step, in the recipe's terms.
pub spec fn Schedule.should_begin(self, cue: Cue) -> Bool {
  index = @completed_at.size
  if index >= @steps.size { return false }
  if cue is :retry(name) {
    return @activity is :failed(_) | :in_doubt(_) and @steps[index].name == name
  }

  since = if index == 0 { @started } else { @completed_at[index - 1] }
  @activity is :waiting and match @steps[index].trigger {
    :after(gap) => @now - since >= gap
    :at_ph(target, _) => cue is :reading(ph) and ph <= target
  }
}
