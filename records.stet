// A batch's record: its schedule as one line of JSON, after a size and a checksum.

import crc
import json
import ./schedules { Schedule }

pub data DamagedRecord { reason: Text }

DamagedRecord is Shown {
  fn text(self) -> Text { "the batch's record is damaged: {@reason}" }
}

pub fn write(schedule: Schedule) -> Text {
  body = json.encode(schedule)
  "{seal_of(body)} {body}"
}

pub fn read(record: Str) -> Schedule fails DamagedRecord {
  if record.is_empty() { fail DamagedRecord { reason: "it's empty" } }

  (seal, rest) = record.cut(' ')
  body = rest else fail DamagedRecord { reason: "it was cut short or changed" }
  if seal != seal_of(body) { fail DamagedRecord { reason: "it was cut short or changed" } }
  json.decode_saved<Schedule>(body) catch problem { fail DamagedRecord { reason: "{problem}" } }
}

pub proof fn reads_back(schedule: Schedule) {
  claim read(write(schedule)) succeeds and read(write(schedule)) == schedule
}

// A CRC-32 is only sure to notice a change within four bytes in a row. The size gives away a record
// that was cut short, or in which a character became a wider or a narrower one.
fn seal_of(body: Str) -> Text { "{body.size}:{crc.crc32(0, body).hex(8)}" }
