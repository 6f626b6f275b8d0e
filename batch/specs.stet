// The terms that the batch's claims use. None of them runs. Where one looks like the code, keep the
// two apart even so, or one slip would change both.

part of cheesemake

spec fn Batch.done_count(self) -> Int { @schedule.completed_at.size }

// Whether the schedule shows that this step's action ended in this way.
spec fn has_outcome(schedule: Schedule, index: Int, outcome: Outcome) -> Bool {
  match outcome {
    :succeeded => index < schedule.completed_at.size
    :failed(reason) => index == schedule.completed_at.size and schedule.activity == :failed(reason)
    :in_doubt(began) =>
      index == schedule.completed_at.size and schedule.activity == :in_doubt(began)
  }
}

// Whether a step may fire, going by the reading alone. A reading is only for the current step.
spec fn Batch.ph_allows(self, index: Int, reading: Ph?) -> Bool {
  step = @schedule.steps.get(index) else return false
  match step.trigger {
    :after(_) => true
    :at_ph(target, _) => index == @done_count() and reading is some(ph) and ph <= target
  }
}

// Whether this is what a probe's answer comes to, if it came in time.
spec fn is_result_of(outcome: ProbeResult, answer: Probe.measure) -> Bool {
  match answer {
    :ph(ph) => outcome == :ph(ph)
    :no_reading | :timed_out | :malformed => outcome is :silent
    :canceled => outcome is :abandoned
    :cut_short(_) => outcome is :silent | :abandoned
  }
}

// Whether the call read the clock, and left no timed step waiting that was due and could begin.
spec fn Batch.has_caught_up(self) -> Bool {
  (not @schedule.should_begin(:tick) or was_held_back())
    and any BatchClock.now returned time { time <= @schedule.now }
}

// Whether the board now has this plan, given the one that it had before the call.
spec fn is_on_board(plan: Plan, earlier: Plan) -> Bool {
  if Board.show called { was_shown_last(plan) } else { identical(plan, earlier) }
}

spec fn was_shown_last(plan: Plan) -> Bool {
  last Board.show(shown) returned _ and identical(shown, plan)
}

spec fn shows_running(plan: Plan, index: Int) -> Bool {
  plan.rows.get(index) is some(row) and row.status is :running
}

spec fn is_reported(schedule: Schedule) -> Bool {
  name = schedule.steps.get(schedule.completed_at.size)?.name else ""
  match schedule.activity {
    :failed(reason) => Board.alert(:action_failed(name, reason)) called
    :in_doubt(began) => Board.alert(:step_in_doubt(name, began, schedule.started)) called
    :waiting | :running => Board.alert never called
  }
}

// Whether it saves in the way that it was given, and has shown its plan.
spec fn Batch.is_set_up(self, save: Save) -> Bool {
  @saving.saver is some(saver)
    and identical(saver, Saver.new(save))
    and @plan == plans.of(@schedule)
    and was_shown_last(@plan)
}

spec fn carries_on(later: Schedule, earlier: Schedule) -> Bool {
  done = earlier.completed_at.size
  later.steps == earlier.steps
    and later.started == earlier.started
    and later.completed_at.size >= done
    and later.completed_at[..done] == earlier.completed_at
    and (later.completed_at.size > done
      or earlier.activity is :waiting
      or later.activity is not :waiting)
}

spec fn has_same_progress(a: Schedule, b: Schedule) -> Bool {
  a.completed_at == b.completed_at and a.activity == b.activity
}

spec fn were_read(now: Moment, wall: Moment) -> Bool {
  BatchClock.now returned now and BatchClock.wall returned wall
}

// Whether a step couldn't begin, because the record that says so couldn't be saved.
spec fn was_held_back() -> Bool {
  any Saver.save(_, saved) failed _ { saved.activity is :running }
}
