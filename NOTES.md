# Notes

## Open questions
There are none.

## Rules that must always hold
1. Nothing is done to my batch twice, wherever and however often the controller dies. A step's action runs once, and again only if it failed or is in doubt, and I ask for a retry.
2. No step's action runs before the step ahead of it has completed, even across restarts.
3. No step fires early, even across restarts. A pH step waits for its target, and a timed step waits its whole gap. While the computer's time is right, no restart shortens a gap, even if the computer has slept.
4. When a pH step finishes early or late, every later timed step keeps the gap that the recipe gives it from the step before.
5. A step is done only if its action succeeded, or it was in doubt and I confirmed it. One whose action was cut short is never done unless I confirm it, and one that has failed can't be confirmed. Either way, I'm told.
6. The plan that I see is the current one.
7. A correction calls no action, and a step that was done stays done. One that's refused changes nothing, and one that has been saved survives a restart.
8. A reading that took over 5 seconds, or was cut short, fires no step, however the probe's driver waits.

## Other rules
- A pH is from 0 to 14, with at most two decimal places, and a gap needs its unit (unless it's 0) and can't be negative.
- A recipe's lines may end with any of Unicode's line breaks, and any kind of space around a name or a value there is ignored. Otherwise names have to match exactly, including their capitals.
- A second action for the same step is refused. Actions for steps that a recipe doesn't have are ignored.
- A reading counts only for the step that's waiting when it's fed in, so one reading never fires two pH steps.
- While a step is overdue, running, failed or in doubt, the plan has it at the present time, and the later steps slide with it. A printed plan calls a shift of under a minute "on time".
- Retrying any step but the one that has failed or is in doubt is refused. A failed step can't be skipped, so if it was done by hand, its action has to return on a retry.
- A call that has been canceled still starts the steps that are due. An action that learns of the cancel by asking counts as interrupted, as if a wait had been cut short.
- A silent probe is reported once for each outage and step. That alert and the one for failed saves are raised again after a restart, if the trouble goes on.
- If the clock goes back under a running batch, its time stands still until the clock has caught up.
- A record takes the computer's time at its word, even if that has been set back since the controller started. So does a record from before `BatchClock` had `wall`, which can cut its gap short if it was saved after a sleep.
- If the first save fails, there's no alert. If the save before an action fails, its step stays as it was, so a pH step needs another reading, and a retry has to be asked for again.
- A save that fails may still have been written. So after a restart, a step can be in doubt although its action was never called.
- Resuming needs exactly the text that was saved, and an action for every step, even one that's done. If there are several reasons to refuse, it gives a damaged record first, then a missing action, and then a clock that's behind.
- The alert for a step in doubt says when it last began, in the plan's hours and minutes.
- A correction to the time that a step already has is accepted and saved like any other. The board gets a plan only if that has changed.
