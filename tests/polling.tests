// Reading the probe, which may be silent or slow. Readings during a stop are in
// interruptions.tests.

import cheesemake { Alert, BatchClock, Board, Probe }
import runs
import ./vat { FakeMachines, Machines, minutes, start, statuses }
import ./waiting { WaitingProbe }

with cheesemake, Machines = FakeMachines {}

test "polling reads the probe only while a step waits for it" {
  runs.keeping(() => {
    var batch = start("stir: after 5m\ndrain: at pH 6.2, expected after 1h")
    Probe.ph = 6.3
    batch.poll()
    BatchClock.advance(5m)
    batch.poll()
    expect Machines.operated == ["stir"] and Probe.measure never called

    batch.poll()
    expect Machines.operated == ["stir"]
    Probe.ph = 6.2
    batch.poll()
    batch.poll()
    expect batch.is_finished() and Probe.measure.calls.size == 2
  })
}

test "a silent probe fires nothing, and each outage is reported once" {
  runs.keeping(() => {
    var batch = start("drain: at pH 6.2, expected after 1h")
    BatchClock.advance(2h)
    Probe.measure.answer_next(each(:no_reading, :timed_out, :malformed, :cut_short(:ph(5.0))))
    batch.poll()
    expect Board.alerts == [:probe_silent("drain")] and minutes(batch.plan) == [120]
    batch.poll()
    expect Board.alerts.size == 1

    Probe.ph = 6.4
    batch.poll()
    Probe.ph = none
    batch.poll()
    expect Board.alerts.size == 2 and Machines.operated == []
  })
}

test "a silent probe is reported again for the next step, after a reading by hand" {
  runs.keeping(() => {
    var batch = start("drain: at pH 6.2, expected after 1h\nmill: at pH 5.4, expected after 2h")
    batch.poll()
    batch.feed_ph(6.2)
    batch.poll()
    expect Board.alerts == [:probe_silent("drain"), :probe_silent("mill")]
  })
}

test "a probe has 5 seconds to answer" {
  takes = each(4900ms, 5100ms, forever)
  with Probe = WaitingProbe { takes, if_interrupted: each(:canceled, :ph(6.0)) } {
    runs.keeping(() => {
      var batch = start("drain: at pH 6.2, expected after 1h")
      before = Clock.monotonic()
      batch.poll()
      expect Clock.monotonic() - before < 5100ms
      if takes < 5s {
        expect Machines.operated == ["drain"] and Board.alerts == []
      } else {
        expect Machines.operated == [] and Board.alerts == [:probe_silent("drain")]
      }
    })
  }
}

test "a reading that's cut short as cleanup work fires nothing" {
  // The driver is left with 0 if its wait is cut short.
  with Probe = WaitingProbe {
    takes: 20s,
    manner: :as_cleanup,
    answer: :ph(6.6),
    if_interrupted: :ph(0),
  } {
    runs.keeping(() => {
      var batch = start("drain: at pH 6.2, expected after 1h")
      batch.poll()
      expect Machines.operated == [] and statuses(batch.plan) == [:waiting]
      expect Board.alerts == [:probe_silent("drain")]
    })
  }
}

test "a probe that holds off its time limit still has only 5 seconds" {
  takes = each(4s, 7s, 60s)
  with Probe = WaitingProbe {
    takes,
    manner: :held_off,
    answer: :ph(6.1),
    if_interrupted: :ph(6.1),
  } {
    runs.keeping(() => {
      var batch = start("drain: at pH 6.2, expected after 1h")
      batch.poll()
      if takes < 5s {
        expect Machines.operated == ["drain"] and Board.alerts == []
      } else {
        expect Machines.operated == [] and statuses(batch.plan) == [:waiting]
        expect Board.alerts == [:probe_silent("drain")]
      }
    })
  }
}

test "the alert for a silent probe names its step" {
  expect "{Alert.probe_silent("mill")}"
    == `"mill" is waiting for a pH, but the probe gives no reading`
}
