import ./schedules { minute, started }

const recipe = "drain: at pH 6.2, expected after 1h\nturn: after 15m\nturn again: after 30m"

fn minutes(plan: Plan) -> List<Int> { plan.rows.map(row => (row.at - plan.started) / 1m) }

test "the first plan is the recipe's" {
  plan = of(started(recipe))
  expect minutes(plan) == [60, 75, 105]
  expect plan.rows.map(row => row.status) == [:waiting, :upcoming, :upcoming]
  expect plan.rows.all(row => row.shift() == 0s)
}

test "later steps move with a pH target, as soon as it's reached" {
  arrival = each(0, 45, 60, 80)
  var schedule = started(recipe)
  schedule.set_time(minute(arrival))
  expect schedule.begin(:reading(6.2)) == 0
  expect minutes(of(schedule)) == [arrival, arrival + 15, arrival + 45]

  schedule.end(:succeeded)
  schedule.set_time(minute(arrival + 10))
  expect minutes(of(schedule)) == [arrival, arrival + 15, arrival + 45]
  expect of(schedule).rows.all(row => row.shift() == (arrival - 60) * 1m)
}

test "an overdue target pushes the later steps back while it waits" {
  var schedule = started(recipe)
  schedule.set_time(minute(70))
  expect minutes(of(schedule)) == [70, 85, 115]
}

test "a plan prints as a table" {
  var schedule = started(recipe)
  schedule.set_time(minute(45))
  _ = schedule.begin(:reading(6.1))
  schedule.end(:succeeded)
  schedule.set_time(minute(80))
  _ = schedule.begin(:tick)
  schedule.end(:failed("nobody answered"))
  expect "{of(schedule)}" == """
    0:45  drain       15 min early  done
    1:20  turn        5 min late    FAILED: nobody answered
    1:50  turn again  5 min late    upcoming
    """
}
