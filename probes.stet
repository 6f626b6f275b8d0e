// The pH probe, and which of its readings can be trusted.

part of cheesemake

const probe_limit = 5s

// The pH probe in a batch's vat. One that's unplugged or out of the curd must say :no_reading,
// since a made-up low number would fire a step.
pub port Probe {
  measure() within probe_limit -> ph(Ph) | no_reading
}

// What came of asking the probe. It's `abandoned` if the controller stopped waiting for it, so that
// the probe isn't at fault.
type ProbeResult = ph(Ph) | silent | abandoned

fn read_probe() -> ProbeResult {
  // A reading is the probe's own, and is dropped only if it was late or may have been cut short.
  claim if result is :ph(ph) { last Probe.measure returned :ph(ph) }
  claim last Probe.measure returned answer and is_result_of(result, answer)
    or cleanups.are_out_of_time returned true
    or any Clock.monotonic returned start {
      any Clock.monotonic returned end { end - start > 5s }
    }

  asked = Clock.monotonic()
  answer = Probe.measure()

  // A driver can outlast its limit, or be cut short as cleanup work, and still seem to have
  // answered.
  is_in_time = Clock.monotonic() - asked <= probe_limit and not cleanups.are_out_of_time()
  match answer {
    :ph(ph) if is_in_time => :ph(ph)
    :no_reading if is_in_time => :silent
    :ph(_) | :no_reading | :cut_short(_) => if is_stopping() { :abandoned } else { :silent }
    :timed_out | :malformed => :silent
    :canceled => :abandoned
  }
}

// A deadline doesn't count, or one that's shorter than the probe's limit would hide a hung probe.
fn is_stopping() -> Bool {
  tasks.cancel_reason() is some(reason) and reason is not :timed_out
}
