// Batches on the real clock, whose computer sleeps or has its time set. Its day begins at 9:00.

import cheesemake { Batch, BatchClock, Board, Recipe, Records, SteadyClock }
import clock { FakeClock }
import random
import runs
import sim
import tasks
import ./vat { FakeMachines, Machines, actions_except, resume }

with cheesemake, Machines = FakeMachines {}, Clock = FakeClock.new()

const recipe = "rennet: at pH 6.5, expected after 1h\ncut: after 40m"

fn at(hour: Int, minute: Int) -> Moment {
  Moment.from_ms(FakeClock.new().ms) + (hour - 9) * 1h + minute * 1m
}

// Waits until the computer says that time.
fn wait_until(hour: Int, minute: Int) {
  sim.set_max_delay(0ms)
  while Clock.now() < at(hour, minute) { _ = tasks.sleep(1m) }
}

// The vat's own ways to start set the fake clock, which isn't in force here.
fn start_now(text: Str = recipe) -> Batch {
  Batch.start_saving(Recipe.parse(text), actions_except(), Records.save)
}

// Returns whether the curd has been cut after a tick at that time.
fn is_cut_at(edit batch: Batch, hour: Int, minute: Int) -> Bool {
  wait_until(hour, minute)
  batch.tick()
  Machines.operated.has("cut")
}

test "the real clock ignores a change to the computer's time" {
  Clock.jump_after(1m, each(3h, -3h))
  with BatchClock = SteadyClock.new() {
    before = BatchClock.now()
    expect -1s < Clock.now() - before < 1s
    _ = tasks.sleep(10m)
    expect 10m <= BatchClock.now() - before < 10m + 1s
  }
}

test "a restart keeps a gap, if the computer slept before the batch" {
  Clock.jump_after(1m, 8h)
  with BatchClock = SteadyClock.new() {
    wait_until(17, 5)
    runs.keeping(() => {
      var batch = start_now()
      batch.feed_ph(6.5)
    })
  }

  wait_until(17, 7)
  with BatchClock = SteadyClock.new() {
    runs.keeping(() => {
      var batch = resume()
      expect not is_cut_at(edit batch, 17, 7) and not is_cut_at(edit batch, 17, 44)
      expect is_cut_at(edit batch, 17, 46)
    })
  }

  expect Machines.operated == ["rennet", "cut"] and Board.alerts == []
}

test "two restarts keep a gap, if the computer slept during the batch" {
  Clock.jump_after(10m, 25m)
  with BatchClock = SteadyClock.new() {
    runs.keeping(() => {
      var batch = start_now()
      wait_until(9, 50)
      batch.feed_ph(6.5)
    })
  }

  wait_until(9, 52)
  with BatchClock = SteadyClock.new() {
    runs.keeping(() => {
      var batch = resume()
      expect not is_cut_at(edit batch, 9, 52)
    })
  }

  wait_until(10, 10)
  with BatchClock = SteadyClock.new() {
    runs.keeping(() => {
      var batch = resume()
      expect not is_cut_at(edit batch, 10, 10) and not is_cut_at(edit batch, 10, 29)
      expect is_cut_at(edit batch, 10, 31)
    })
  }
}

test "a correction after a sleep is on the plan's clock, and a restart keeps it" {
  corrected = """
    0:33  rennet  27 min early  done
    1:13  cut     27 min early  waiting
    2:13  drain   27 min early  upcoming, at pH 6.10
    """

  Clock.jump_after(10m, 25m)
  with BatchClock = SteadyClock.new() {
    runs.keeping(() => {
      var batch = start_now(vat.recipe_without_stir)
      wait_until(9, 50)
      batch.feed_ph(6.5)
      expect "{batch.plan}".starts_with("0:25  rennet")

      wait_until(10, 0)
      batch.correct("rennet", batch.plan.rows[0].at + 8m)
      expect "{batch.plan}" == corrected
    })
  }

  wait_until(10, 2)
  with BatchClock = SteadyClock.new() {
    runs.keeping(() => {
      var batch = resume()
      expect "{batch.plan}" == corrected
      expect not is_cut_at(edit batch, 10, 37) and is_cut_at(edit batch, 10, 39)
    })
  }
}

test "setting the time forward doesn't count toward a gap, while the controller runs" {
  Clock.jump_after(1h, 3h)
  with BatchClock = SteadyClock.new() {
    runs.keeping(() => {
      var batch = start_now()
      wait_until(9, 50)
      batch.feed_ph(6.5)

      // These are 10:00, 10:29 and 10:30 on the wall.
      expect not is_cut_at(edit batch, 13, 0) and not is_cut_at(edit batch, 13, 29)
      expect is_cut_at(edit batch, 13, 30)
    })
  }
}

test "a restart keeps a gap, if the computer's time was ahead and has been put right" {
  Clock.jump_after(0s, 3h)
  _ = tasks.sleep(0s)
  with BatchClock = SteadyClock.new() {
    Clock.jump_after(0s, -3h)
    runs.keeping(() => {
      var batch = start_now()
      wait_until(9, 50)
      batch.feed_ph(6.5)
      expect batch.plan.rows[0].at == at(12, 50)
    })
  }

  wait_until(9, 52)
  with BatchClock = SteadyClock.new() {
    runs.keeping(() => {
      var batch = resume()
      expect not is_cut_at(edit batch, 10, 29) and is_cut_at(edit batch, 10, 30)
    })
  }
}

test "after a sleep, a step in doubt and a clock that's behind are judged by the wall" {
  Clock.jump_after(10m, 25m)
  with BatchClock = SteadyClock.new() {
    runs.keeping(() => {
      var batch = start_now()
      wait_until(9, 50)
      vat.die_in_action(() => batch.feed_ph(6.5))
    })
  }

  runs.keeping(() => {
    BatchClock.time = at(9, 49)
    expect resume() fails cheesemake.ClockBehind { clock: at(9, 49), saved: at(9, 50) }

    BatchClock.time = at(9, 52)
    var batch = resume()
    expect Board.alerts == [:step_in_doubt("rennet", at(9, 50), at(9, 25))]
    expect batch.confirm("rennet", at(9, 49)) fails :too_early("rennet")
  })
}

test "a record that an earlier version saved resumes with its gap" {
  record = `236:b96090a1 {"steps":[{"name":"rennet","trigger":{"at_ph":[6.50,3600]}},`
    + `{"name":"cut","trigger":{"after":2400}}],"started":"2027-03-01T09:00:00.000Z",`
    + `"now":"2027-03-01T09:50:00.000Z","completed_at":["2027-03-01T09:50:00.000Z"],`
    + `"activity":"waiting"}`

  Records.saved.push(record)
  wait_until(9, 52)
  with BatchClock = SteadyClock.new() {
    runs.keeping(() => {
      var batch = resume()
      expect batch.plan.rows.map(row => row.at) == [at(9, 50), at(10, 30)]
      expect not is_cut_at(edit batch, 10, 29) and is_cut_at(edit batch, 10, 30)
    })
  }
}

// With `resume`, the controller takes up the record again and keeps its clock, as after a panic.
type Event = wait | sleep | tick | correct | resume | restart

// When the present gap began, by the wall and by the time that the computer has been awake.
data GapStart { wall: Moment, awake: MonotonicTime, has_resumed: Bool = false }

fn gap_start() -> GapStart { GapStart { wall: Clock.now(), awake: Clock.monotonic() } }

const timed_recipe = "rennet: after 7m\ncut: after 7m\nstir: after 7m\ndrain: after 7m"
const gap = 7m

// Lets a minute or two pass, in which the computer may also sleep for a while.
fn pass_time(edit rng: random.Rng, sleeps: Bool) {
  if sleeps { Clock.jump_after(1s, (1 + rng.below(9)) * 1m) }
  _ = tasks.sleep((1 + rng.below(2)) * 1m)
}

// Runs a batch until it has finished, or the controller is restarted.
fn control(edit batch: Batch, edit since: GapStart, edit rng: random.Rng) {
  while not batch.is_finished() {
    match Event.all[rng.below(Event.all.size)] {
      :wait => pass_time(edit rng, false)
      :sleep => pass_time(edit rng, true)
      :tick => {
        done = Machines.operated.size
        batch.tick()
        awake = Clock.monotonic() - since.awake
        if Machines.operated.size > done {
          expect Clock.now() - since.wall >= gap
          expect awake >= gap or since.has_resumed
          since = gap_start()
        } else {
          expect awake < gap
        }
      }
      :correct => if Machines.operated.last() is some(step) {
        batch.correct(step, BatchClock.now())
        since = gap_start()
      }
      :resume => {
        batch = resume()
        since.has_resumed = true
      }
      :restart => return
    }
  }
}

test "whenever the computer sleeps and the controller restarts, each gap is whole" (seed: u64) {
  sim.set_max_delay(0ms)
  var rng = random.new(seed), since = gap_start()
  while not Machines.operated.has("drain") {
    with BatchClock = SteadyClock.new() {
      pass_time(edit rng, rng.below(2) == 0)
      runs.keeping(() => {
        since = if Records.saved.is_empty() {
          gap_start()
        } else {
          GapStart { ..since, has_resumed: true }
        }

        var batch = if Records.saved.is_empty() { start_now(timed_recipe) } else { resume() }
        control(edit batch, edit since, edit rng)
      })
    }
  }

  expect Machines.operated == ["rennet", "cut", "stir", "drain"] and Board.alerts == []
}
