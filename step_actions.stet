// Holds the controller's actions. A claim can't name a call of a stored function, so the actions
// are private to this module, and the batch's claims are about `StepActions.run`. Nothing else
// here may call one, and no proof would notice if it did.

import tasks
import ./cleanups
import ./recipes { Step }

// Does a step's work. The step is done when its action returns, with two exceptions. It has failed
// if a cancel or a deadline cut one of the action's waits short. Otherwise, it's in doubt if the
// action returned 5 seconds or more after one.
pub type Action = later fn() fails ActionFailed
pub data ActionFailed { reason: Text }

// The controller's actions, by the name of their step. One set can serve many recipes and batches,
// but each action uses the ports from where it was written, so it always drives the same vat.
pub type Actions { by_step: Map<Text, Action> }

pub type BadActions = already_registered(step: Text) | missing(step: Text)

BadActions is Shown {
  fn text(self) -> Text {
    match self {
      :already_registered(step) => "the step \"{step}\" already has an action"
      :missing(step) => "the step \"{step}\" has no action"
    }
  }
}

pub fn Actions.new() -> Actions {
  claim every step: Text { not result.has(step) }

  Actions { by_step: Map() }
}

pub spec fn Actions.has(self, step: Str) -> Bool { @by_step.has(step) }

pub fn Actions.register(edit self, step: Str, take action: Action) fails BadActions uses nothing {
  claim fails == (old @by_step).has(step)
  claim if succeeds { @by_step.has(step) and identical(@by_step[step], action) }

  // No action is replaced or lost.
  claim every name, earlier in old @by_step {
    @by_step.has(name) and identical(@by_step[name], earlier)
  }

  // No other step gains one.
  claim every name, _ in @by_step { name == step or (old @by_step).has(name) }

  if @by_step.has(step) { fail :already_registered(step) }
  @by_step[step] = action
}

// One batch's actions, in the order of its steps.
pub type StepActions { in_order: List<Action> }

pub fn StepActions.new(steps: [Step], actions: Actions) -> StepActions fails BadActions {
  claim succeeds == every step in steps { actions.has(step.name) }
  claim if succeeds { result.size() == steps.size }

  // Each step gets the action that was registered under its name.
  claim if succeeds {
    every index, step in steps {
      identical(result.in_order[index], actions.by_step[step.name])
    }
  }

  var in_order = List<Action>()
  for step in steps {
    action = actions.by_step.get(step.name) else fail :missing(step.name)
    in_order.push(action)
  }

  StepActions { in_order }
}

pub fn StepActions.size(self) -> Size { @in_order.size }

pub type Work = finished | maybe_cut_short

// The proofs stop here. They take a call of this to be one run of the action, which is `:finished`
// only if the work was done. So keep it to that one call.
pub fn StepActions.run(self, index: Size) -> Work fails ActionFailed {
  require index < @size()

  // A cancel or a deadline only ends the action's waits early, so it may return with work undone.
  if tasks.within(forever, () => @in_order[index]()) is :cut_short(_) {
    fail ActionFailed { reason: "it was interrupted" }
  }

  if cleanups.are_out_of_time() { :maybe_cut_short } else { :finished }
}
