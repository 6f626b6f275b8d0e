import ./recipes { Recipe, Step, Trigger }
import ./schedules { minute, started }

// It has every kind of value, and characters of each width.
fn sample() -> Schedule {
  var schedule = started("présure: at pH 6.5, expected after 1h\ncut: after 40m0.5s")
  schedule.set_time(minute(50))
  _ = schedule.begin(:reading(6.5))
  schedule.end(:succeeded)
  schedule.set_time(minute(91))
  _ = schedule.begin(:tick)
  schedule.end(:failed("a \"jam\"\n€ 🧀"))
  schedule
}

test "any schedule reads back" (schedule: Schedule) { expect read(write(schedule)) == schedule }

test "any name, gap, time and reason reads back" (name: Text, trigger: Trigger, reason: Text) {
  start = Moment.epoch() + each(0s, 1us, -1us, forever, 0s - forever)
  gap = each(0s, 1us, forever - 1us, forever)
  steps = [
    Step { name: "first {name}", trigger: :at_ph(14, gap) },
    Step { name: "second", trigger },
  ].list()

  var schedule = Schedule.new(Recipe.new(steps), start)
  expect schedule.begin(:reading(0)) == 0
  schedule.end(:failed(reason))
  expect read(write(schedule)) == schedule
}

test "a record that's empty, cut short or added to is refused" {
  record = write(sample())
  expect read("") fails DamagedRecord { reason: "it's empty" }
  for size in 1..record.size {
    expect read(record.first_bytes(size)) fails DamagedRecord { .. }
  }

  expect read(record + each(" ", "\n", record)) fails DamagedRecord { .. }
}

test "a record with any one character changed is refused" {
  record = write(sample())
  others = List.filled_by(128, code => "{Char(u8(code))}") + ["é", "è", "€", "🧀", "🥛", ""]
  var at = 0
  for char in record.chars {
    end = at + char.utf8_size()
    for other in others {
      if other == record[at..end] { continue }
      expect read("{record[..at]}{other}{record[end..]}") fails DamagedRecord {
        reason: "it was cut short or changed",
      }
    }

    at = end
  }
}

test "a record whose checksum is right is refused if no batch could have got there" {
  body = json.encode(sample())
  (from, to) = each(("2400.5", "9000"), ("00:50", "02:50"), ("\"now\"", "\"later\":1,\"now\""))
  wrong = body.replace(from, to)
  expect read("{seal_of(wrong)} {wrong}") fails DamagedRecord { .. }
}

// Controllers have these on their disks, so a later version still has to read this one.
test "a record of the first format is read" {
  record = `263:f2670fb1 {"steps":[{"name":"présure","trigger":{"at_ph":[6.50,3600]}},`
    + `{"name":"cut","trigger":{"after":2400.5}}],"started":"1970-01-01T00:00:00.000Z",`
    + `"now":"1970-01-01T01:31:00.000Z","completed_at":["1970-01-01T00:50:00.000Z"],`
    + `"activity":{"failed":"a \"jam\"\n€ 🧀"}}`

  expect read(record) == sample()
}
