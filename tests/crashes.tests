// Kills a controller in its saves and actions, which also fail, and judges it by what happened in
// the creamery. A save that fails may still have been written.

import cheesemake { ActionFailed, Actions, Batch, BatchClock, Recipe, Records, SaveFailed }
import runs
import sim
import tasks

with cheesemake

const recipe = "0: at pH 6.5, expected after 1m\n1: after 2m\n2: after 0s\n3: after 1m"
const gaps = [0m, 2m, 0m, 1m]

type Event = began | succeeded | retry_asked | confirmed | corrected
data Entry { step: Text, event: Event, at: Moment }

port Journal {
  note(step: Str, event: Event)
}

shared type FakeJournal { entries: List<Entry> = [] }

FakeJournal is Journal {
  fn note(edit self, step: Str, event: Event) {
    @entries.push(Entry { step, event, at: Clock.now() })
  }
}

with Journal = FakeJournal {}

// What happens to a save or an action, before or after it has done its work.
type Mishap = fine | dies_before | dies_after | fails_before | fails_after

// Each death is a panic, and a test can allow only 1,000 of those.
type Mishaps = List<Mishap> where it.size <= 100

port Fate {
  next() -> Mishap
}

shared type FakeFate { mishaps: List<Mishap> = [] }

FakeFate is Fate {
  fn next(edit self) -> Mishap { @mishaps.pop() else :fine }
}

with Fate = FakeFate {}

// Does a save or an action's work, and returns whether it seemed to succeed.
fn risk(work: fn()) -> Bool {
  mishap = Fate.next()
  if mishap is :dies_before { panic("the power is cut") }
  if mishap is :fails_before { return false }
  work()
  if mishap is :dies_after { panic("the power is cut") }
  mishap is :fine
}

fn save(record: Str) {
  if not risk(() => Records.save(record)) { fail SaveFailed { reason: "disk error" } }
}

fn act(step: Str) {
  Journal.note(step, :began)
  if not risk(() => { _ = tasks.sleep(30s) }) { fail ActionFailed { reason: "jammed" } }
  Journal.note(step, :succeeded)
}

fn open_batch(record: Text?) -> Batch {
  var actions = Actions.new()
  for step in 0..gaps.size { actions.register("{step}", () => act("{step}")) }
  if record is some(saved) { return Batch.resume(saved, actions, save) }
  Batch.start_saving(Recipe.parse(recipe), actions, save)
}

fn control(record: Text?, confirms: Bool, corrects: Bool) {
  var batch = open_batch(record)
  while not batch.is_finished() or batch.needs_saving() {
    _ = tasks.sleep(20s)
    if corrects { correct_a_step(edit batch) }
    batch.feed_ph(6.5)
    if confirms and batch.step_in_doubt() is some(step) {
      Journal.note(step, :confirmed)
      batch.confirm(step)
    } else if (batch.failed_step() else batch.step_in_doubt()) is some(step) {
      Journal.note(step, :retry_asked)
      batch.retry(step)
    }

    for row in batch.plan.rows {
      if row.status is :done { expect ended(Journal.entries, row.step.name) is not none }
      if corrected(Journal.entries, row.step.name) is some(at) {
        expect row.status is :done and row.at == at
      }
    }
  }
}

// Says that the latest step to be done has only just finished, until that's known to be saved.
fn correct_a_step(edit batch: Batch) {
  step = batch.plan.rows.last_where(row => row.status is :done)?.step.name else return
  if corrected(Journal.entries, step) is not none { return }
  batch.correct(step, Clock.now()) catch :too_close(_, _) { return }
  if not batch.needs_saving() { Journal.note(step, :corrected) }
}

fn corrected(entries: [Entry], step: Str) -> Moment? {
  entries.last_where(entry => entry.step == step and entry.event is :corrected)?.at
}

// When the step last succeeded, or was confirmed or corrected.
fn ended(entries: [Entry], step: Str) -> Moment? {
  entries.last_where(
    entry => entry.step == step and entry.event is :succeeded | :confirmed | :corrected
  )?.at
}

test "however the controller dies, steps run once, in order and with their gaps" (
  mishaps: Mishaps,
  confirmations: u8,
  corrections: u8,
) {
  sim.allow_panics(1000)
  Fate.mishaps = mishaps + mishaps
  var lives = 0
  loop {
    (record, confirms) = (Records.saved.last(), (confirmations >> (lives % 8)) % 2 == 1)
    corrects = (corrections >> (lives % 8)) % 2 == 1
    lives += 1
    tasks.isolated(() => {
      with BatchClock = cheesemake.SteadyClock.new() {
        runs.keeping(() => control(record, confirms, corrects))
      }
    }) catch stop {
      expect stop is tasks.StopReport(_) | SaveFailed(_)
      continue
    }

    break
  }

  entries = Journal.entries
  for index, entry in entries {
    if entry.event is not :began { continue }
    earlier = entries[..index]
    step = entry.step.to_int() else panic("steps are numbered")

    last = earlier.last_where(other => other.step == entry.step)
    expect last is none or last?.event == :retry_asked
    expect earlier.all(other => other.step <= entry.step)
    if step > 0 {
      expect ended(earlier, "{step - 1}") is some(at) and entry.at - at >= gaps[step]
    }
  }

  expect every step in 0..gaps.size { ended(entries, "{step}") is not none }
}
