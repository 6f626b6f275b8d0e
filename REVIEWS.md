# Reviews

## 2027-01-07, of afc768f
I found one bug. Times such as 0:50 are since the batch started, with the recipe in tests/vat.tests.

### Bug: an action that's cut short inside `as_cleanup` is marked done, and the next step runs
A controller may well put a machine's work in `as_cleanup`, so that it goes on during a shutdown. That lets it wait only until 5 s after the cancel.

Input, inside `runs.keeping`:

```stet
var actions = Actions.new()
actions.register("drain", () => { _ = as_cleanup(() => tasks.sleep(20s)) })
actions.register("turn", () => Console.print("Please turn the moulds."))
var batch = Batch.start(Recipe.parse("drain: after 0s\nturn: after 0s"), actions)
tasks.cancel_when(() => batch.tick(), () => { _ = tasks.sleep(2s) })
```

- **The right answer:** drain fails with "it was interrupted", the board gets an alert, and turn isn't called. That's what happens without the `as_cleanup`. README.md says that an action "counts as failed if a cancel or a deadline of your task's cut one of its waits short, even though it returned", and rule 5 in NOTES.md says that it's never marked done.
- **What it did:** the sleep ended with `:canceled` after 7 of its 20 seconds. Drain was marked done, turn was called, and the board got no alert. A batch that saves recorded both as done, and resumed so. The only sign was the runtime's "cleanup failed" line in the log. I saw this in a test and in a built program. A deadline from `tasks.limit_waits` also leaves the step done.
- **A save does the same.** Take one that waits 20 s inside `as_cleanup`, and writes only if that wait ends with `:woke`. After the same cancel, it counted as having worked: the action was called with no record that it had begun, `needs_saving` was false and there was no alert. Such a save breaks README.md's limit on when `save` may return, but NOTES.md says that one that's interrupted counts as failed, as it does without the `as_cleanup`.

### For the owner to decide
Each of these is a gap that README.md or NOTES.md names. I tried them, and they could hurt a maker.

1. **A refused correction can leave the curd cut too soon.** This bears on the open question in NOTES.md. Rennet is told at 0:50 and goes in at 0:58, and the cutter jams at 1:30. At 1:31, correcting rennet to 0:58 is refused as `too_close`. A retry at 1:32 then cuts after 34 real minutes, which is the harm that the ticket set out to stop. And once the next step has run on time, even a correction of one minute is refused, although it's in the ticket's range. With cut at 1:30 and stir at 1:35, cut can't be corrected to 1:31 unless stir is first given a later time.
2. **A slow action hides a short gap.** If cut's action runs from 1:30 to 1:40, correcting rennet to 0:58 is accepted. The plan then has them 42 minutes apart, though the cutter started after 32.
3. **A mistyped correction can't be undone.** At 1:25, rennet is corrected to 1:25 by mistake. Correcting it to 0:58 is refused, so cut can't run until 2:05, which is 27 minutes too late.
4. **A correction whose save failed is lost in a restart.** The maker gets the alert for the save, but resuming puts cut back from 1:38 to 1:30 with no further word.
5. **A resume on a clock that's ahead can't be put right.** Resuming at a real 0:55, on a clock an hour ahead, cuts at the first tick. After another restart on the right clock, stir still waits until 2:00.
6. **One stray reading fires a step.** A probe that reads 0 at the start adds the rennet at 0:00.
7. **Two batches resumed from one record both run the remaining actions,** so cut ran twice.
8. **A step whose action failed can be confirmed as done,** if the save of its failure also failed and the controller restarted. The alert on resuming says only that it's in doubt.

### What else I tried, and found right
- Actions that wait inside `isolated`, `race`, `map`, `within`, `limit_waits`, `cancel_when` and `uncanceled`, each left alone, canceled, given a deadline and started after one, with a save that takes 7 s.
- 45 odd recipes, such as `1h30`, `1:30`, `1,5h`, `5M`, `6.500`, ranges, comments after a step and invisible characters. None gave a wrong time or target.
- Saving and resuming with control characters in a name, a 4 MB reason for a failure, times to the microsecond and an endless gap.
- README.md's examples, by test/importer.sh, and 10,000 corrections in a row on the real clock.
- Running a batch that saves takes time by the square of its steps, but only 0.5 s for 2,000.

### What's called proved
I made slips in a copy, and ran `stet prove` on each. Two that README.md's proved rules ruled out left every claim true, so I've corrected it:
- `Batch.confirm` refuses every confirmation that gives a time, before it calls `Schedule.confirm`.
- `Batch.resume` refuses every record that isn't empty, before it calls `records.read`.

The same slip in `Batch.correct` is caught.

## 2027-01-07, of 8cd7054
This second review looked where the first didn't, from a project that imports the package. I found two more bugs. The code hasn't changed since the first review, so its bug is still open.

### Bug 1: once the computer has been asleep, a restart cuts a gap short
Say a controller is left running, and its computer sleeps overnight. The next day it starts a batch, and is restarted during a gap. The computer's time is right throughout, and the controller keeps to all four of README.md's limits.

Input, inside `runs.keeping`, in a test `with cheesemake` and `Clock = FakeClock.new()`:

```stet
var actions = Actions.new()
for step in ["rennet", "cut"] { actions.register(step, () => trace("{step} {Clock.now()}")) }
recipe = Recipe.parse("rennet: after 0s\ncut: after 40m")

Clock.jump_after(1m, 8h)  // The computer sleeps for 8 hours, before the batch starts.
with BatchClock = SteadyClock.new() {
  _ = tasks.sleep(5m)
  var batch = Batch.start_saving(recipe, actions, Records.save)
  batch.tick()
}

_ = tasks.sleep(2m)  // The controller is restarted.
with BatchClock = SteadyClock.new() {
  var batch = Batch.resume(Records.saved.last() else "", actions, Records.save)
  batch.tick()
}
```

- **The right answer:** the rennet goes in at 17:05, so cut waits until 17:45. Rule 3 in NOTES.md says that no step fires early, even across restarts. Without the jump, cut waits its whole gap.
- **What it did:** cut ran at 17:07, after 2 of its 40 minutes, with no alert. The plan called it "442 min late".
- **The same sleep does harm with no restart.** At 17:06, `batch.correct("rennet", Clock.now())` is refused with "can't have finished later than now". And if the computer sleeps for 25 minutes during the gap, cut runs 65 minutes after the rennet, while the plan says "on time".
- I saw this in tests only, since I can't put this computer to sleep. `stet doc FakeClock.jump_after` gives that call as the way to simulate it.

### Bug 2: a reading that's cut short inside `as_cleanup` fires the step
A probe's driver may put its exchange in `as_cleanup`, so that a shutdown doesn't leave it half done. This is like the first review's bug, but that review and README.md name only actions and saves, and this one needs no cancel or deadline of the controller's. A probe that hangs is enough.

Input: one `batch.poll()`, with the recipe `drain: at pH 6.2, expected after 1h` and this probe. The curd is at 6.6, and the driver is left with 0 if no answer comes.

```stet
Meter is Probe {
  fn measure(self) -> Probe.measure {
    :ph(if as_cleanup(() => tasks.sleep(20s)) is :woke { 6.6 } else { 0 })
  }
}
```

- **The right answer:** drain goes on waiting, and the board is told that the probe is silent. That's what this same driver gets without the `as_cleanup`. NOTES.md says that "a reading that's interrupted fires nothing", and that a probe with no reading within 5 seconds is reported. README.md says, under what's proved, that "a reading that was cut short doesn't count".
- **What it did:** the wait ended with `:timed_out` after 10 s, and drain ran and was marked done, with no alert. The only sign was the runtime's "cleanup failed" line in the log. I saw this in a test and in a built program.
- **The 5 seconds don't hold inside `tasks.uncanceled` either.** A probe that waited 60 s there held up the poll for all that time, with no alert, and its reading counted.

### For the owner to decide
These go on from the first review's list.

9. **A resume on a clock that's behind can cut a gap short too.** README.md says only that it "holds the batch up". Resume on a clock that says 1970, as a board with no battery may after a power cut, and let a reading add the rennet at a real 0:50. It's recorded at 0:00. After a restart on the right clock at 0:52, the first tick cuts, 2 minutes after the rennet, with no alert.
10. **README.md's controller starts the batch again if it can't find the record.** I made batch-17.record a link into a folder, ran the batch to its end, and put an empty folder in that one's place, as when a disk isn't mounted. The next run added the rennet and cut again, with no warning. The record's path is also relative to wherever the controller is started.
11. **A second outage of the disk can drop a reading with no alert.** The save before a pH step fails once, and the maker is told. The disk is mended, but nothing needs saving, so no save works. Two hours later it fails for another reason, and a reading by hand that's below the target does nothing. The board still says "waiting for pH 6.20".
12. **A step that's numbered with # is left out without a word.** `#1 turn: after 5m` is a comment, while `// salt: after 1m` is a step. The second is caught at the start, since it has no action. The first isn't, since actions for steps that a recipe lacks are ignored.

### What else I tried, and found right
- A built controller with 300 steps and a record on a real disk, stopped at random by SIGKILL or SIGTERM over 174 runs, with 49 steps confirmed. No step ran twice, out of order or early.
- README.md's saving controller with SIGTERM, a full standard output, and a record that's a link, a link into a missing folder, a folder or empty.
- Actions that wait on a `Notify`, a queue, a pool of workers, a child process, `cores.compute`, `clock.sleep_until` or a file, in a built program. Each was canceled or given a deadline, before it began and while it ran. None was marked done with its work unfinished.
- An action and a save that hold off a cancel for more than 5 s with `tasks.uncanceled`, now that the package is an imported one.
- A probe that has its own time limit and answers `:canceled`, which is reported as silent.
- An action that reads the probe, and runs another batch inside itself.
- 33 more recipes, such as `3 months`, `P1M`, `1 1/2h`, `00:40:00` and a byte-order mark on a blank line. None gave a wrong time or target. A no-break space inside a gap, as between `40` and `min`, is refused.
- A failure's reason with a line break and a terminal escape, which doesn't break the printed plan.
- 20 million readings for one overdue step, which took 1.2 s and under 15 MB.
