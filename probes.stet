// The pH probe, and which of its readings can be trusted.

part of cheesemake

const probe_limit = 5s

// The pH probe in a batch's vat. One that's unplugged or out of the curd must say :no_reading,
// since a made-up low number would fire a step.
pub port Probe {
  measure() within probe_limit -> ph(Ph) | no_reading
}

// A driver can outlast its limit, or be cut short as cleanup work, and still seem to have answered.
fn read_probe() -> Probe.measure {
  // A reading is the probe's own, and is dropped only if it was late or may have been cut short.
  claim if result is :ph(ph) { last Probe.measure returned :ph(ph) }
  claim last Probe.measure returned answer and result == answer
    or cleanups.are_out_of_time returned true
    or any Clock.monotonic returned start {
      any Clock.monotonic returned end { end - start > 5s }
    }

  asked = Clock.monotonic()
  answer = Probe.measure()
  if Clock.monotonic() - asked <= probe_limit and not cleanups.are_out_of_time() { return answer }
  match answer {
    :ph(ph) => :cut_short(:ph(ph))
    :no_reading => :cut_short(:no_reading)
    :cut_short(_) | :timed_out | :canceled | :malformed => answer
  }
}

// A deadline doesn't count, or one that's shorter than the probe's limit would hide a hung probe.
fn is_stopping() -> Bool {
  tasks.cancel_reason() is some(reason) and reason is not :timed_out
}
