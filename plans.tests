import ./recipes { Recipe }
import ./schedules { minute, started }

const recipe = "drain: at pH 6.2, expected after 1h\nturn: after 15m\nturn again: after 30m"

fn minutes(plan: Plan) -> List<Int> { plan.rows.map(row => (row.at - plan.started) / 1m) }

test "the first plan is the recipe's" {
  plan = of(started(recipe))
  expect minutes(plan) == [60, 75, 105]
  expect plan.rows.map(row => row.status) == [:waiting, :upcoming, :upcoming]
  expect plan.rows.all(row => row.shift() == 0s)
}

test "later steps move with a pH target, as soon as it's reached" {
  arrival = each(0, 45, 60, 80)
  var schedule = started(recipe)
  schedule.set_time(minute(arrival))
  expect schedule.begin(:reading(6.2)) == 0
  expect minutes(of(schedule)) == [arrival, arrival + 15, arrival + 45]

  schedule.end(:succeeded)
  schedule.set_time(minute(arrival + 10))
  expect minutes(of(schedule)) == [arrival, arrival + 15, arrival + 45]
  expect of(schedule).rows.all(row => row.shift() == (arrival - 60) * 1m)
}

test "an overdue target pushes the later steps back while it waits" {
  var schedule = started(recipe)
  schedule.set_time(minute(70))
  expect minutes(of(schedule)) == [70, 85, 115]
}

test "a plan prints as a table" {
  var schedule = started(recipe)
  schedule.set_time(minute(45))
  _ = schedule.begin(:reading(6.1))
  schedule.end(:succeeded)
  schedule.set_time(minute(80))
  _ = schedule.begin(:tick)
  schedule.end(:failed("nobody answered"))
  expect "{of(schedule)}" == """
    0:45  drain       15 min early  done
    1:20  turn        5 min late    FAILED: nobody answered
    1:50  turn again  5 min late    upcoming
    """
}

test "a plan prints its hours past a day, and counts them from the start" {
  aged = Recipe.parse("press: after 23h59m59s\nbrine: after 1s\nage: after 4d5m")
  plan = of(Schedule.new(aged, minute(600)))
  expect "{plan}"
    == " 23:59  press  on time  waiting\n"
      + " 24:00  brine  on time  upcoming\n"
      + "120:05  age    on time  upcoming"
}

test "a plan prints each pH target that's still to come" {
  var schedule = started("drain: at pH 6.2, expected after 1h\nmill: at pH 5.35, expected after 2h")
  expect "{of(schedule)}" == """
    1:00  drain  on time  waiting for pH 6.20
    3:00  mill   on time  upcoming, at pH 5.35
    """

  schedule.set_time(minute(60) - 59s)
  _ = schedule.begin(:reading(6.2))
  expect "{of(schedule)}" == """
    0:59  drain  on time  running
    2:59  mill   on time  upcoming, at pH 5.35
    """
}

test shift_text {
  0s       => "on time"
  1m - 1us => "on time"
  1us - 1m => "on time"
  1m       => "1 min late"
  -1m      => "1 min early"
  119s     => "1 min late"
  -119s    => "1 min early"
  25h      => "1500 min late"
}
