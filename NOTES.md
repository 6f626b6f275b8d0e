# Notes

## Open questions
- **Is a retry a second run?** SPEC.md says that an action runs at most once per batch, and also that a failed one can be retried. Here an action that has succeeded never runs again, and one that has failed runs again only when the controller asks, once for each request. An action that fails halfway may have done part of its work, so a person should look before retrying.
- **Does pH only fall?** A target counts as reached by one reading at or below it, since curd acidifies during a make. There's no step for a rising pH, and no filter for a noisy probe.
- **Should a batch survive a restart?** SPEC.md doesn't ask for it, so a batch lives in memory. A controller that restarts can only begin a new batch, from the first step.

## Rules that must always hold
1. Nothing is done to my batch twice. A step's action runs once, and again only if it failed and I ask for a retry.
2. No step's action runs before the step ahead of it has completed.
3. No step fires early. A timed step waits its whole gap, and a pH step waits for its target.
4. When a pH step finishes early or late, every later timed step keeps the gap that the recipe gives it from the step before.
5. A step whose action failed is never marked done, and I'm told that it failed.
6. The plan that I see is the current one.
