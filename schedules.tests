pub fn minute(n: Int) -> Moment { Moment.epoch() + n * 1m }

pub fn started(recipe: Str) -> Schedule { Schedule.new(Recipe.parse(recipe), minute(0)) }

fn Schedule.begin_at(edit self, now: Moment, cue: Cue) -> Size? {
  @set_time(now)
  @begin(cue)
}

test "a gap counts from when the step before completed" {
  var schedule = started("cut: after 40m\nstir: after 5m")
  expect schedule.begin_at(minute(40) - 1us, :tick) is none
  expect schedule.begin_at(minute(40), :tick) == 0

  // The cutter is slow, and nothing else begins while it runs.
  expect schedule.begin_at(minute(50), :tick) is none
  schedule.end(:succeeded)
  expect schedule.begin_at(minute(54), :tick) is none
  expect schedule.begin_at(minute(55), :tick) == 1
  schedule.end(:succeeded)
  expect schedule.is_finished() and schedule.begin_at(minute(999), :tick) is none
}

test "a pH step waits for its target, however long that takes" {
  var schedule = started("drain: at pH 6.2, expected after 1h")
  expect schedule.begin_at(minute(600), :tick) is none
  expect schedule.begin(:reading(6.21)) is none
  expect schedule.begin(:reading(each(6.2, 5.0))) == 0
}

test "a low reading doesn't skip a timed step, and isn't kept for later" {
  var schedule = started("stir: after 5m\ndrain: at pH 6.2, expected after 1h")
  expect schedule.begin(:reading(5.0)) is none
  expect schedule.begin_at(minute(5), :reading(5.0)) == 0
  schedule.end(:succeeded)
  expect schedule.begin(:tick) is none
}

test "only a retry by name begins a failed step again" {
  var schedule = started("cut: after 0s\nstir: after 0s")
  expect schedule.begin(:retry("cut")) is none
  expect schedule.begin(:tick) == 0
  schedule.end(:failed("jammed"))
  expect schedule.completed_at.is_empty()
  expect schedule.begin_at(minute(60), each(:tick, :reading(4.0), :retry("stir"))) is none
  expect schedule.begin(:retry("cut")) == 0
}

test "a clock that goes back doesn't shorten a gap" {
  var schedule = started("cut: after 40m\nstir: after 5m")
  expect schedule.begin_at(minute(40), :tick) == 0
  schedule.set_time(minute(10))
  schedule.end(:succeeded)
  expect schedule.begin_at(minute(44), :tick) is none
}

test "a gap that ends after the last time there is never fires" {
  var schedule = started("age: after 30000y")
  expect schedule.begin_at(minute(0) + forever, :tick) is none
}

// The rennet is done at 0:50, and the step after it has this trigger.
fn after_rennet(next: Str) -> Schedule {
  var schedule = started("rennet: after 50m\nnext: {next}")
  _ = schedule.begin_at(minute(50), :tick)
  schedule.end(:succeeded)
  schedule
}

test "a step is corrected to a time from its own up to now, and the next gap counts from then" {
  var schedule = after_rennet("after 40m")
  now = minute(60)
  expect schedule.correct("rennet", minute(50) - 1us, now) fails :too_early("rennet")
  expect schedule.correct("rennet", now + 1us, now) fails :too_late("rennet")
  for step in ["next", "salt", ""] {
    expect schedule.correct(step, now, now) fails :not_done(step)
  }

  expect schedule == after_rennet("after 40m")

  finished = minute(each(50, 58, 60))
  schedule.correct("rennet", finished, now)
  expect schedule.completed_at == [finished] and schedule.now == now
  expect schedule.begin_at(finished + 40m - 1us, :tick) is none
  expect schedule.begin_at(finished + 40m, :tick) == 1
}

test "a correction leaves a step that has begun its gap, or a pH step its place" {
  (trigger, gap) = each(("after 40m", 40m), ("after 0s", 0m), ("at pH 6, expected after 1h", 0m))
  var schedule = after_rennet(trigger)
  expect schedule.begin_at(minute(100), :reading(6)) == 1
  if each(true, false) { schedule.end(:succeeded) } else { schedule.resume(minute(110)) }

  (latest, before) = (minute(100) - gap, copy schedule)
  expect schedule.correct("rennet", latest + 1us, minute(200)) fails :too_close("rennet", "next")
  expect schedule == before
  schedule.correct("rennet", latest, minute(200))
  expect schedule.completed_at[0] == latest and schedule.activity == before.activity
}

test "a correction leaves a failed step its gap by now, when it may be retried" {
  var schedule = after_rennet("after 40m")
  expect schedule.begin_at(minute(90), :tick) == 1
  schedule.end(:failed("jammed"))
  expect schedule.correct("rennet", minute(58), minute(98) - 1us) fails :too_close("rennet", "next")
  schedule.correct("rennet", minute(58), minute(98))
  expect schedule.begin(:retry("next")) == 1
}

test "a refused correction says why" {
  expect "{BadCorrection.not_done("cut")}" == `"cut" isn't a step that's done`
  expect "{BadCorrection.too_early("cut")}"
    == `"cut" can't be corrected to earlier than the plan has it`
  expect "{BadCorrection.too_late("cut")}" == `"cut" can't have finished later than now`
  expect "{BadCorrection.too_close("cut", "stir")}"
    == `"stir" has begun, and would be too soon after "cut"`
}
