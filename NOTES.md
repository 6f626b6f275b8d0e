# Notes

## Open questions
- **Is a retry a second run?** SPEC.md says that an action runs at most once per batch, and also that a failed one can be retried. Here an action that has succeeded never runs again, and one that has failed runs again only when the controller asks, once for each request. An action that fails halfway may have done part of its work, so a person should look before retrying.
- **Does pH only fall?** A target counts as reached by one reading at or below it, since curd acidifies during a make. There's no step for a rising pH, and no filter for a noisy probe.
- **Should a batch survive a restart?** SPEC.md doesn't ask for it, so a batch lives in memory. A controller that restarts can only begin a new batch, from the first step.
- **Is a panic in an action a failed action?** Here it's a bug in the controller: it passes up through the call, and the batch is lost with it. The package could instead isolate each action and offer a retry, but the controller would then carry on after a bug.

## Rules that must always hold
1. Nothing is done to my batch twice. A step's action runs once, and again only if it failed and I ask for a retry.
2. No step's action runs before the step ahead of it has completed.
3. No step fires early. A timed step waits its whole gap, and a pH step waits for its target.
4. When a pH step finishes early or late, every later timed step keeps the gap that the recipe gives it from the step before.
5. A step whose action failed, or was cut short, is never marked done, and I'm told that it failed.
6. The plan that I see is the current one.

## Other rules
- The first step's gap counts from `Batch.start`, which runs no action itself.
- A gap counts from when the action before it returned, so a slow action, a retry or a late tick also moves the later steps.
- A pH step never times out. While a step is overdue, running or failed, the plan has it at the present time, and the later steps slide with it.
- A reading counts only for the step that's waiting when it's fed in, so one reading never fires two pH steps.
- A retry runs at once, and needs no new reading. Retrying any step but the failed one is refused.
- A call that has been canceled still starts the steps that are due. An action counts as interrupted once a wait of its own is cut short, or it's told of the cancel by asking. One that finishes inside `tasks.uncanceled` is done.
- A failed step can't be skipped. If it was done by hand, its action has to return on a retry.
- A probe that gives no reading within 5 seconds is reported once for each outage and step. `feed_ph` still works, for a reading taken by hand.
- A reading that's interrupted fires nothing. The probe is reported as silent, unless the controller's task was canceled, or its deadline had passed before the probe was asked.
- If the clock goes back, the batch's time stands still until the clock has caught up.
- A recipe needs at least one step. A pH is from 0 to 14, with at most two decimal places, and a gap needs its unit (unless it's 0) and can't be negative.
- A recipe's lines may end with any of Unicode's line breaks, and any kind of space around a name or a value is ignored.
- A second action for the same step is refused. Actions for steps that a recipe doesn't have are ignored.
- A printed plan gives hours and minutes since the batch started, and calls a shift of under a minute "on time".
