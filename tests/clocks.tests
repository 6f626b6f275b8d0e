// Resuming on a clock that's behind.

import cheesemake { Batch, BatchClock, Board, ClockBehind, Recipe, Records }
import runs
import ./vat { FakeMachines, Machines, actions_except, minute, tick_at }

with cheesemake, Machines = FakeMachines {}

const recipe = "rennet: at pH 6.5, expected after 1h\ncut: after 40m"

fn start() -> Batch {
  Batch.start_saving(Recipe.parse(recipe), actions_except(), Records.save)
}

fn resume() -> Batch {
  Batch.resume(Records.saved.last() else panic("nothing was saved"), actions_except(), Records.save)
}

test "resuming is refused on a clock that's earlier than the save, by any amount" {
  runs.keeping(() => {
    BatchClock.time = minute(0)
    var batch = start()
    BatchClock.time = minute(50)
    batch.feed_ph(6.5)
    Board.plans.clear()

    for wrong in [Moment.epoch(), minute(50) - 1s, minute(50) - 1us] {
      BatchClock.time = wrong
      expect resume() fails ClockBehind { clock: wrong, saved: minute(50) }
    }

    expect Board.plans == [] and Board.alerts == [] and Records.saved.size == 3

    BatchClock.time = minute(each(50, 52))
    batch = resume()
    BatchClock.time = minute(90) - 1us
    batch.tick()
    expect Machines.operated == ["rennet"]
    tick_at(edit batch, 90)
    expect Machines.operated == ["rennet", "cut"]
  })
}

test "a record has the time of its own save, even if the one before was slow" {
  runs.keeping(() => {
    BatchClock.time = minute(0)
    both_due = Recipe.parse("rennet: after 0s\ncut: after 0s")
    var batch = Batch.start_saving(both_due, actions_except(), record => {
      Records.save(record)
      BatchClock.advance(1m)
    })

    batch.tick()
    expect Records.saved.size == 5
    for index, record in Records.saved {
      BatchClock.time = minute(index) - 1us
      expect Batch.resume(record, actions_except(), Records.save) fails ClockBehind { .. }
      BatchClock.time = minute(index)
      expect Batch.resume(record, actions_except(), Records.save) succeeds
    }
  })
}

test "a refusal for a clock that's behind gives both times" {
  expect "{ClockBehind { clock: Moment.epoch(), saved: minute(50) }}"
    == "the clock says 1970-01-01T00:00:00.000Z, but the batch was saved later, at "
      + "2027-01-15T08:50:00.000Z"
}
