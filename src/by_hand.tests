// What the owner should read, worked out slowly from a schedule's dates. None of this calls the
// program's own code for days, outages or wording, so that a slip there isn't repeated here.
import time
import ./plans { Facility, Place }
import ./schedules { Schedule }

pub fn is_weekday(day: Int) -> Bool { time.Date.from_day_number(day).weekday() <= 5 }

pub fn year_of(day: Int) -> Int { time.Date.from_day_number(day).year }

// As in "Mon 11 Jan".
pub fn day_text(day: Int) -> Text {
  date = time.Date.from_day_number(day)
  weekday = "Mon Tue Wed Thu Fri Sat Sun".words().list()[date.weekday() - 1]
  month = "Jan Feb Mar Apr May Jun Jul Aug Sep Oct Nov Dec".words().list()[date.month - 1]
  "{weekday} {date.day} {month}"
}

pub fn days_text(first: Int, last: Int) -> Text {
  if first == last { day_text(first) } else { "{day_text(first)} – {day_text(last)}" }
}

pub fn dates_with_years(first: Int, last: Int) -> Text {
  if year_of(first) == year_of(last) { return "{days_text(first, last)} {year_of(last)}" }
  "{day_text(first)} {year_of(first)} – {day_text(last)} {year_of(last)}"
}

pub fn counted(count: Int, noun: Str) -> Text {
  "{count} {noun}{if count == 1 { "" } else { "s" }}"
}

pub fn visit_number(schedule: Schedule, place: Place) -> Int {
  1 + (schedule.visits.find_where(visit => visit.places.has(place)) else panic("it has no visit"))
}

// The last day of any work or drying, or the start if there's none.
pub fn done_day(schedule: Schedule) -> Int {
  var done: Int = schedule.plan.start.day_number()
  for room, lane in schedule.plan.rooms {
    for step, job in lane.jobs {
      done = max(done, schedule.dates[room][step].last + job.drying_days)
    }
  }

  done
}

// Lives through the work a day at a time, from the start to that day.
pub fn days_without(schedule: Schedule, facility: Facility, until: Int) -> List<Int> {
  rooms = schedule.plan.rooms
  var working = rooms.map(room => if facility is :sink { room.has_sink } else { room.has_shower })
  var found = List<Int>()
  for day in Int(schedule.plan.start.day_number())..=until {
    for room, lane in rooms {
      for step, job in lane.jobs {
        effect = if facility is :sink { job.sink } else { job.shower }
        span = schedule.dates[room][step]
        if effect is :fits | :swaps and day == span.last + job.drying_days + 1 {
          working[room] = true
        }

        if effect is :removes | :swaps and day == span.first { working[room] = false }
      }
    }

    if not working.has(true) { found.push(day) }
  }

  found
}

// How many of its sink and shower a room has working before anyone starts work on that day.
pub fn working_at_dawn(schedule: Schedule, room: Size, day: Int) -> Int {
  lane = schedule.plan.rooms[room]
  var working = [lane.has_sink, lane.has_shower]
  for step, job in lane.jobs {
    span = schedule.dates[room][step]
    for index, effect in [job.sink, job.shower] {
      if effect is :removes | :swaps and span.first < day { working[index] = false }
      if effect is :fits | :swaps and span.last + job.drying_days < day { working[index] = true }
    }
  }

  working.count(works => works)
}

// Whatever is still out on the day after the work is done is out for good.
pub fn stretches_without(schedule: Schedule, facility: Facility) -> List<Text> {
  afterward = done_day(schedule) + 1
  without = Set.of(days_without(schedule, facility, afterward))
  without.keys().filter(day => not without.has(day - 1)).map(first => {
    var last = first
    while without.has(last + 1) { last += 1 }
    if last == afterward { return "from {day_text(first)}, with none to come" }
    "{days_text(first, last)} ({counted(last - first + 1, "day")})"
  })
}

// The dates of the jobs in each visit that has a booked one.
pub fn booked_visits(schedule: Schedule) -> List<List<(Place, Int, Int)>> {
  schedule.visits
    .filter(visit => visit.places.any(place => schedule.plan.job(place).booked is not none))
    .map(visit => visit.places.map(place => {
      span = schedule.dates[place.room][place.step]
      (place, Int(span.first), Int(span.last))
    }))
    .sorted_by(jobs => (jobs[0].0.room, jobs[0].0.step))
}
