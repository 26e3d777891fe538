// What's typed into the dialogs, and how it's checked.
import time
import unicode
import ./days { DryingDays, WorkDays }
import ./plans { Effect, Job, Name, Room }

// `field` is the name of the input that needs mending.
pub data Mistake { field: Text, message: Text }

// Each effect is a position in `Effect.all`.
pub data JobForm {
  name: Text = "",
  trade: Text = "",
  work_days: Text = "",
  drying_days: Text = "",
  sink: Size = 0,
  shower: Size = 0,
}

pub fn JobForm.of(job: Job) -> JobForm {
  JobForm {
    name: job.name,
    trade: job.trade,
    work_days: "{job.work_days}",
    drying_days: "{job.drying_days}",
    sink: Int(job.sink),
    shower: Int(job.shower),
  }
}

pub fn JobForm.job(self) -> Job {
  Job {
    name: Name.of(unicode.trim(@name))
      else fail Mistake { field: "name", message: "The job needs a name." },
    trade: Name.of(plans.trade_name(@trade))
      else fail Mistake { field: "trade", message: "Which trade does it?" },
    work_days: WorkDays.of(day_count("work", @work_days, if_blank: 1))
      else fail Mistake { field: "work", message: "A job takes at least one day." },
    drying_days: DryingDays(day_count("drying", @drying_days, if_blank: 0)),
    sink: Effect.all[@sink],
    shower: Effect.all[@shower],
  }
}

fn day_count(field: Str, typed: Str, if_blank: Int) -> Int {
  if typed.is_blank() { return if_blank }
  count = typed.trim().parse_digits(10)
    else fail Mistake { field, message: "Type a whole number of days." }
  if count > days.last_day {
    fail Mistake { field, message: "That's longer than the calendar." }
  }

  count
}

pub data RoomForm { name: Text = "", has_sink: Bool = false, has_shower: Bool = false }

pub fn RoomForm.of(room: Room) -> RoomForm {
  RoomForm { name: room.name, has_sink: room.has_sink, has_shower: room.has_shower }
}

// The room has no jobs.
pub fn RoomForm.room(self) -> Room {
  name = Name.of(unicode.trim(@name))
    else fail Mistake { field: "name", message: "The room needs a name." }
  Room { name, has_sink: @has_sink, has_shower: @has_shower }
}

// The plan's start, or a booking's first day.
pub fn parse_date(typed: Str) -> time.Date {
  time.Date.parse(typed.trim())
    else fail Mistake { field: "date", message: "Type a date such as 2027-03-01." }
}
