// The calls that a controller makes as time passes, and the loop that runs the steps.

part of cheesemake

// Reads the clock, and runs the timed steps that are due.
pub fn Batch.tick(edit self) uses BatchClock, Board, tasks {
  claim before perform(index, _) { (old self).ph_allows(index, none) }
  claim @has_caught_up()

  @advance(:tick)
}

// Does what `tick` does, with a pH that was just measured. The reading only counts for the step
// that's waiting now, since a later step needs one from after its predecessor's action.
pub fn Batch.feed_ph(edit self, ph: Ph) uses BatchClock, Board, tasks {
  claim before perform(index, _) { (old self).ph_allows(index, ph) }
  claim if (old @schedule).should_begin(:reading(ph)) {
    perform((old self).done_count()) called or was_held_back()
  }

  claim @has_caught_up()

  @advance(:reading(ph))
}

// Feeds in the probe's reading if a step is waiting for one, and otherwise ticks. A controller can
// call just this, every second or so.
pub fn Batch.poll(edit self) uses BatchClock, Board, Clock, Probe, tasks {
  // A pH step fires only on a whole reading that this call took, and such a reading isn't missed.
  claim before perform(index, _) {
    (old self).ph_allows(index, none)
      or last read_probe returned :ph(ph) and (old self).ph_allows(index, ph)
  }

  claim (Probe.measure called) == ((old @schedule).step_waiting_for_ph() is not none)
  claim after read_probe returned answer {
    if answer is :ph(ph) and (old @schedule).should_begin(:reading(ph)) {
      @done_count() > (old self).done_count()
        or @schedule.activity is :failed(_) | :in_doubt(_)
        or was_held_back()
    }
  }

  claim @has_caught_up()

  // A probe that hangs mustn't delay a timed step.
  step = @schedule.step_waiting_for_ph() else return @tick()

  match read_probe() {
    :ph(ph) => {
      @silence_reported_for = none
      @feed_ph(ph)
    }
    :abandoned => @tick()
    :silent => {
      if @silence_reported_for != step { Board.alert(:probe_silent(step)) }
      @silence_reported_for = step
      @tick()
    }
  }
}

pub fn Batch.is_finished(self) -> Bool {
  claim result == (@done_count() == @schedule.steps.size)

  @schedule.is_finished()
}

// Runs steps until it comes to one that isn't ready.
fn Batch.advance(edit self, first_cue: Cue) {
  proved require if first_cue is :retry(_) { @schedule.should_begin(first_cue) }
  spec first = old @schedule.completed_at.size

  // An action runs only when the schedule has just begun its step.
  claim before perform(index, _) { last Schedule.begin returned some(begun) and begun == index }

  // An action that has failed or is in doubt runs only for a retry.
  claim before perform(_, _) { old @schedule.activity is :waiting or first_cue is :retry(_) }

  // The schedule is given the clock's times, and the cue counts only for the first step.
  claim before Schedule.set_time(_, given) {
    any BatchClock.now returned time { time == given }
  }

  claim before perform(index, _) {
    (old self).ph_allows(index, none)
      or index == first and match first_cue {
        :tick => false
        :reading(ph) => (old self).ph_allows(index, ph)
        :retry(_) => true
      }
  }

  // A step that's ready is run, and the call doesn't end while a timed step is due.
  claim if (old @schedule).should_begin(first_cue) { perform(first) called or was_held_back() }
  claim @has_caught_up()

  // The maker sees the revised plan before each action, which may take minutes.
  claim before perform(index, _) {
    if Board.show called {
      last Board.show(shown) returned _ and shows_running(shown, index)
    } else {
      shows_running(old @plan, index)
    }
  }

  var cue = first_cue
  @schedule.set_time(BatchClock.now())
  @save_if_owed()
  while @saving.try_save_before_step(@schedule, cue) and @schedule.begin(cue) is some(index) {
    invariant if perform called {
      cue is :tick
    } else {
      cue == first_cue
        and @schedule.activity == old @schedule.activity
        and @schedule.completed_at.size == first
    }

    invariant if perform called { old @schedule.activity is :waiting or first_cue is :retry(_) }
    invariant every perform(earlier, _) returned outcome {
      has_outcome(@schedule, earlier, outcome)
    }

    // The prover can find these by itself, but only after a long search.
    invariant is_on_board(@plan, old @plan)
    invariant if perform called {
      perform(first) called
    } else {
      @schedule.now >= old @schedule.now
    }

    // Each pass completes a step, or leaves one failed or in doubt.
    decreases @schedule.steps.size
      - @schedule.completed_at.size
      + if @schedule.should_begin(cue) or @schedule.activity is :waiting | :running { 1 } else { 0 }

    @show_plan()
    outcome = perform(index, @actions, @schedule.now)
    @schedule.set_time(BatchClock.now())
    @schedule.end(outcome)
    report(@schedule)
    @saving.mark_owed()
    @save_if_owed()
    cue = :tick
  }

  @show_plan()
}

fn perform(index: Size, actions: StepActions, began: Moment) -> Outcome {
  require index < actions.size()

  // It runs that step's action once, and says truly how it ended.
  claim StepActions.run.calls.size == 1
  claim before StepActions.run(_, step) { step == index }
  claim match result {
    :succeeded => StepActions.run returned :finished
    :in_doubt(since) => StepActions.run returned :maybe_cut_short and since == began
    :failed(reason) => any StepActions.run failed failure { failure.reason == reason }
  }

  work = actions.run(index) catch failure { return :failed(failure.reason) }
  match work {
    :finished => :succeeded
    :maybe_cut_short => :in_doubt(began)
  }
}
