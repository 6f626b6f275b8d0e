# Notes

## Open questions
There are none.

## Rules that must always hold
1. Nothing is done to my batch twice, wherever and however often the controller dies. A step's action runs once, and again only if it failed or is in doubt, and I ask for a retry.
2. No step's action runs before the step ahead of it has completed, even across restarts.
3. No step fires early, even across restarts. A timed step waits its whole gap, and a pH step waits for its target.
4. When a pH step finishes early or late, every later timed step keeps the gap that the recipe gives it from the step before.
5. A step is done only if its action succeeded, or it was in doubt and I confirmed it. One whose action was cut short is never done unless I confirm it, and one that has failed can't be confirmed. Either way, I'm told.
6. The plan that I see is the current one.
7. A correction calls no action, and a step that was done stays done.
8. A correction that's refused changes nothing.
9. A correction that has been saved survives a restart.
10. A reading that took over 5 seconds, or was cut short, fires no step, however the probe's driver waits.
11. While the computer's time is right, no restart shortens a gap, even if the computer has slept.

## Other rules
- The first step's gap counts from `Batch.start`, which runs no action itself.
- A gap counts from when the action before it returned, so a slow action, a retry or a late tick also moves the later steps.
- A pH step never times out. While a step is overdue, running, failed or in doubt, the plan has it at the present time, and the later steps slide with it.
- One reading at or below a target is enough. Filtering a noisy probe is the controller's job.
- A reading counts only for the step that's waiting when it's fed in, so one reading never fires two pH steps.
- A retry runs at once, and needs no new reading. Retrying any step but the one that failed or is in doubt is refused.
- A call that has been canceled still starts the steps that are due. An action counts as interrupted once a wait of its own is cut short, or it's told of the cancel by asking. One that returns uninterrupted is done, unless that's 5 seconds or more after the cancel. Then it's in doubt, even if it never waited.
- A failed step can't be skipped or confirmed. If it was done by hand, its action has to return on a retry.
- A probe that gives no reading within 5 seconds is reported once for each outage and step. `feed_ph` still works, for a reading taken by hand.
- After a reading that's late or cut short, the probe is reported as silent, unless the controller's task was canceled, or its deadline had passed before the probe was asked.
- If the clock goes back under a running batch, its time stands still until the clock has caught up.
- A record takes the computer's time at its word, even if that has been set back since the controller started.
- A recipe needs at least one step. A pH is from 0 to 14, with at most two decimal places, and a gap needs its unit (unless it's 0) and can't be negative.
- A recipe's lines may end with any of Unicode's line breaks, and any kind of space around a name or a value is ignored.
- A second action for the same step is refused. Actions for steps that a recipe doesn't have are ignored.
- A printed plan gives hours and minutes since the batch started, and calls a shift of under a minute "on time".
- A batch that has somewhere to save does so at the start, before each action, after it, and after a confirmation or a correction, even if the controller is stopping. Resuming, and calls that only let time pass, save nothing.
- If the first save fails, the batch is refused with the reason, and there's no alert.
- If the save before an action fails, the action isn't called and its step stays as it was. A pH step then needs another reading, and a retry has to be asked for again.
- If the save after an action, a confirmation or a correction fails, the outcome stands, and each later tick, reading or poll tries the save again, even once the batch has finished.
- Failed saves raise one alert, and no more until a save has worked. A save that's interrupted counts as failed, unless that was inside `as_cleanup`.
- A save that fails may still have been written. So after a restart, a step can be in doubt although its action was never called.
- Resuming shows the plan, reports a step that has failed or is in doubt, and runs no action. Time spent down counts toward a gap.
- Resuming is refused if the record isn't exactly the text that was saved, if any step has no action, even one that's done, or if the clock is earlier than when the record was saved, by any amount. The reason is the first of those that applies.
- A step whose action had begun, with no saved outcome, is in doubt on resuming, as after a panic in that action. Its alert says when it began, in the plan's hours and minutes.
- A confirmed step finished at the time that I give, from when it last began up to the batch's present time, or else now. The next gap counts from then.
- I can correct any step that's done, as often as I like, to a time from the one that the plan has for it up to the batch's present time. The next gap counts from then, and the first planned times stay. A step that's due waits for the next tick, reading or poll.
- Once the next step has begun, a correction has to leave it its whole gap, or for a pH step, leave the two in order. That's measured to the next step's time in the plan (when it finished, or now if it has failed), or to when it began if it's in doubt. One that doesn't is refused, even if it's the true time.
- A correction to the time that a step already has is accepted and saved like any other. The board gets a plan only if that has changed.
