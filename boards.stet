// How the maker is kept informed.

part of cheesemake

// What the maker watches. Its operations can't wait, so that a display can't hold up a step.
pub port Board {
  // Called when a batch starts or resumes, and whenever its plan changes.
  show(plan: Plan)

  // Called when the batch can't go on without someone's help.
  alert(alert: Alert)
}

pub type Alert =
  | action_failed(step: Text, reason: Text)
  | probe_silent(step: Text)
  | save_failed(reason: Text)
  | step_in_doubt(step: Text, began: Moment, batch_started: Moment)

Alert is Shown {
  fn text(self) -> Text {
    match self {
      :action_failed(step, reason) => "\"{step}\" failed: {reason}"
      :probe_silent(step) => "\"{step}\" is waiting for a pH, but the probe gives no reading"
      :save_failed(reason) => "no step will begin until the batch can be saved: {reason}"
      :step_in_doubt(step, began, batch_started) => {
        at = plans.hours_and_minutes(began - batch_started)
        "\"{step}\" is in doubt: it began at {at}, and may not have finished"
      }
    }
  }
}

// Tells the maker if the current step has failed or is in doubt.
fn report(schedule: Schedule) {
  step = schedule.current_step() else return
  match schedule.activity {
    :failed(reason) => Board.alert(:action_failed(step.name, reason))
    :in_doubt(began) => Board.alert(:step_in_doubt(step.name, began, schedule.started))
    :waiting | :running => {}
  }
}
