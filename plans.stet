// What the maker sees: when each step completed, or is now expected to.

import unicode
import ./recipes { Step }
import ./schedules { Schedule }

// One step at most is waiting, running, failed or in doubt. Those before it are done, and the rest
// upcoming.
pub type Status = done | waiting | running | failed(reason: Text) | in_doubt | upcoming

pub data Row {
  step: Step,
  status: Status,
  at: Moment,             // When the step completed, or is now expected.
  first_planned: Moment,  // When the recipe alone would have had it.
}

// How far the step has moved since the batch started. It's negative if the step is early.
pub fn Row.shift(self) -> Duration { @at - @first_planned }

pub data Plan { started: Moment, rows: List<Row> }

pub fn of(schedule: Schedule) -> Plan {
  claim result.started == schedule.started and result.rows.size == schedule.steps.size
  claim every index in 0..result.rows.size { is_right(result.rows, index, schedule) }

  // Nobody is told to do a step in the past, or ahead of the one before it.
  claim every index in schedule.completed_at.size..result.rows.size {
    result.rows[index].at >= schedule.now
      and (index == 0 or result.rows[index].at >= result.rows[index - 1].at)
  }

  var rows = List<Row>(), at = schedule.started, first_planned = schedule.started
  for index, step in schedule.steps {
    invariant at == if index == 0 { schedule.started } else { rows[index - 1].at }
    invariant first_planned
      == if index == 0 { schedule.started } else { rows[index - 1].first_planned }

    status = status_of(schedule, index)
    at = match status {
      :done => schedule.completed_at[index]
      :running | :failed(_) | :in_doubt => schedule.now
      // An overdue step can't happen sooner than now, so it pushes the later ones back as it waits.
      :waiting => max(at + step.trigger.gap(), schedule.now)
      :upcoming => at + step.trigger.gap()
    }

    first_planned += step.trigger.gap()
    rows.push(Row { step, status, at, first_planned })
  }

  Plan { started: schedule.started, rows }
}

fn status_of(schedule: Schedule, index: Size) -> Status {
  current = schedule.current_index()
  if index < current { return :done }
  if index > current { return :upcoming }
  match schedule.activity {
    :waiting => :waiting
    :running => :running
    :failed(reason) => :failed(reason)
    :in_doubt(_) => :in_doubt
  }
}

spec fn is_right(rows: [Row], index: Int, schedule: Schedule) -> Bool {
  row = rows[index]
  current = schedule.completed_at.size
  before = if index == 0 { schedule.started } else { rows[index - 1].at }
  planned_before = if index == 0 { schedule.started } else { rows[index - 1].first_planned }
  gap = match row.step.trigger {
    :after(gap) => gap
    :at_ph(_, expected) => expected
  }

  row.step == schedule.steps[index]
    and row.first_planned == planned_before + gap
    and if index < current {
      row.status is :done and row.at == schedule.completed_at[index]
    } else if index > current {
      row.status is :upcoming and row.at == before + gap
    } else {
      match schedule.activity {
        :waiting => row.status is :waiting and row.at == max(before + gap, schedule.now)
        :running => row.status is :running and row.at == schedule.now
        :failed(reason) => row.status == :failed(reason) and row.at == schedule.now
        :in_doubt(_) => row.status is :in_doubt and row.at == schedule.now
      }
    }
}

// A table, with times in hours and minutes since the batch started.
Plan is Shown {
  fn text(self) -> Text {
    lines = @rows.map(
      row => [
        hours_and_minutes(row.at - @started),
        row.step.name,
        shift_text(row.shift()),
        status_text(row),
      ].list()
    )

    unicode.format_table(lines, [:right]).trim_suffix("\n")
  }
}

pub fn hours_and_minutes(time: Duration) -> Text { "{time / 1h}:{(time % 1h / 1m).zero_pad(2)}" }

fn shift_text(shift: Duration) -> Text {
  minutes = shift / 1m
  if minutes == 0 { return "on time" }
  "{minutes.abs()} min {if minutes < 0 { "early" } else { "late" }}"
}

fn status_text(row: Row) -> Text {
  match (row.status, row.step.trigger) {
    (:done, _) => "done"
    (:running, _) => "running"
    (:failed(reason), _) => "FAILED: {reason}"
    (:in_doubt, _) => "IN DOUBT"
    (:waiting, :after(_)) => "waiting"
    (:waiting, :at_ph(target, _)) => "waiting for pH {target}"
    (:upcoming, :after(_)) => "upcoming"
    (:upcoming, :at_ph(target, _)) => "upcoming, at pH {target}"
  }
}
