# Reviews

## 2027-01-07, of afc768f
I found one bug. Times such as 0:50 are since the batch started, with the recipe in tests/vat.tests.

### Bug: an action that's cut short inside `as_cleanup` is marked done, and the next step runs
A controller may well put a machine's work in `as_cleanup`, so that it goes on during a shutdown. That lets it wait only until 5 s after the cancel.

Input, inside `runs.keeping`:

```stet
var actions = Actions.new()
actions.register("drain", () => { _ = as_cleanup(() => tasks.sleep(20s)) })
actions.register("turn", () => Console.print("Please turn the moulds."))
var batch = Batch.start(Recipe.parse("drain: after 0s\nturn: after 0s"), actions)
tasks.cancel_when(() => batch.tick(), () => { _ = tasks.sleep(2s) })
```

- **The right answer:** drain fails with "it was interrupted", the board gets an alert, and turn isn't called. That's what happens without the `as_cleanup`. README.md says that an action "counts as failed if a cancel or a deadline of your task's cut one of its waits short, even though it returned", and rule 5 in NOTES.md says that it's never marked done.
- **What it did:** the sleep ended with `:canceled` after 7 of its 20 seconds. Drain was marked done, turn was called, and the board got no alert. A batch that saves recorded both as done, and resumed so. The only sign was the runtime's "cleanup failed" line in the log. I saw this in a test and in a built program. A deadline from `tasks.limit_waits` also leaves the step done.
- **A save does the same.** Take one that waits 20 s inside `as_cleanup`, and writes only if that wait ends with `:woke`. After the same cancel, it counted as having worked: the action was called with no record that it had begun, `needs_saving` was false and there was no alert. Such a save breaks README.md's limit on when `save` may return, but NOTES.md says that one that's interrupted counts as failed, as it does without the `as_cleanup`.

### For the owner to decide
Each of these is a gap that README.md or NOTES.md names. I tried them, and they could hurt a maker.

1. **A refused correction can leave the curd cut too soon.** This bears on the open question in NOTES.md. Rennet is told at 0:50 and goes in at 0:58, and the cutter jams at 1:30. At 1:31, correcting rennet to 0:58 is refused as `too_close`. A retry at 1:32 then cuts after 34 real minutes, which is the harm that the ticket set out to stop. And once the next step has run on time, even a correction of one minute is refused, although it's in the ticket's range. With cut at 1:30 and stir at 1:35, cut can't be corrected to 1:31 unless stir is first given a later time.
2. **A slow action hides a short gap.** If cut's action runs from 1:30 to 1:40, correcting rennet to 0:58 is accepted. The plan then has them 42 minutes apart, though the cutter started after 32.
3. **A mistyped correction can't be undone.** At 1:25, rennet is corrected to 1:25 by mistake. Correcting it to 0:58 is refused, so cut can't run until 2:05, which is 27 minutes too late.
4. **A correction whose save failed is lost in a restart.** The maker gets the alert for the save, but resuming puts cut back from 1:38 to 1:30 with no further word.
5. **A resume on a clock that's ahead can't be put right.** Resuming at a real 0:55, on a clock an hour ahead, cuts at the first tick. After another restart on the right clock, stir still waits until 2:00.
6. **One stray reading fires a step.** A probe that reads 0 at the start adds the rennet at 0:00.
7. **Two batches resumed from one record both run the remaining actions,** so cut ran twice.
8. **A step whose action failed can be confirmed as done,** if the save of its failure also failed and the controller restarted. The alert on resuming says only that it's in doubt.

### What else I tried, and found right
- Actions that wait inside `isolated`, `race`, `map`, `within`, `limit_waits`, `cancel_when` and `uncanceled`, each left alone, canceled, given a deadline and started after one, with a save that takes 7 s.
- 45 odd recipes, such as `1h30`, `1:30`, `1,5h`, `5M`, `6.500`, ranges, comments after a step and invisible characters. None gave a wrong time or target.
- Saving and resuming with control characters in a name, a 4 MB reason for a failure, times to the microsecond and an endless gap.
- README.md's examples, by test/importer.sh, and 10,000 corrections in a row on the real clock.
- Running a batch that saves takes time by the square of its steps, but only 0.5 s for 2,000.

### What's called proved
I made slips in a copy, and ran `stet prove` on each. Two that README.md's proved rules ruled out left every claim true, so I've corrected it:
- `Batch.confirm` refuses every confirmation that gives a time, before it calls `Schedule.confirm`.
- `Batch.resume` refuses every record that isn't empty, before it calls `records.read`.

The same slip in `Batch.correct` is caught.
