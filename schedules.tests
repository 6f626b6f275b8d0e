pub fn minute(n: Int) -> Moment { Moment.epoch() + n * 1m }

pub fn started(recipe: Str) -> Schedule { Schedule.new(Recipe.parse(recipe), minute(0)) }

fn Schedule.begin_at(edit self, now: Moment, cue: Cue) -> Size? {
  @set_time(now)
  @begin(cue)
}

test "a gap counts from when the step before completed" {
  var schedule = started("cut: after 40m\nstir: after 5m")
  expect schedule.begin_at(minute(40) - 1us, :tick) is none
  expect schedule.begin_at(minute(40), :tick) == 0

  // The cutter is slow, and nothing else begins while it runs.
  expect schedule.begin_at(minute(50), :tick) is none
  schedule.end(:succeeded)
  expect schedule.begin_at(minute(54), :tick) is none
  expect schedule.begin_at(minute(55), :tick) == 1
  schedule.end(:succeeded)
  expect schedule.is_finished() and schedule.begin_at(minute(999), :tick) is none
}

test "a pH step waits for its target, however long that takes" {
  var schedule = started("drain: at pH 6.2, expected after 1h")
  expect schedule.begin_at(minute(600), :tick) is none
  expect schedule.begin(:reading(6.21)) is none
  expect schedule.begin(:reading(each(6.2, 5.0))) == 0
}

test "a low reading doesn't skip a timed step, and isn't kept for later" {
  var schedule = started("stir: after 5m\ndrain: at pH 6.2, expected after 1h")
  expect schedule.begin(:reading(5.0)) is none
  expect schedule.begin_at(minute(5), :reading(5.0)) == 0
  schedule.end(:succeeded)
  expect schedule.begin(:tick) is none
}

test "only a retry by name begins a failed step again" {
  var schedule = started("cut: after 0s\nstir: after 0s")
  expect schedule.begin(:retry("cut")) is none
  expect schedule.begin(:tick) == 0
  schedule.end(:failed("jammed"))
  expect schedule.completed_at.is_empty()
  expect schedule.begin_at(minute(60), each(:tick, :reading(4.0), :retry("stir"))) is none
  expect schedule.begin(:retry("cut")) == 0
}

test "a clock that goes back doesn't shorten a gap" {
  var schedule = started("cut: after 40m\nstir: after 5m")
  expect schedule.begin_at(minute(40), :tick) == 0
  schedule.set_time(minute(10))
  schedule.end(:succeeded)
  expect schedule.begin_at(minute(44), :tick) is none
}

test "a gap that ends after the last time there is never fires" {
  var schedule = started("age: after 30000y")
  expect schedule.begin_at(minute(0) + forever, :tick) is none
}
