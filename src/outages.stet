// The days on which the house has no working sink, or no working shower.
import ./days { Day, Span }
import ./plans { Facility, Room }
import ./schedules { Schedule }

// A room's facility works if it was there or has been fitted, and every removal that has begun has
// a replacement that's finished and dry. `dates` may cover just the first jobs of the lane.
spec fn works_in(room: Room, dates: [Span], facility: Facility, day: Int) -> Bool {
  (room.starts_with(facility) or is_fitted_since(room, dates, facility, 0, day))
    and every step in 0..min(dates.size, room.jobs.size) {
      if room.jobs[step].effect_on(facility).takes_out and dates[step].first <= day {
        is_fitted_since(room, dates, facility, step, day)
      }
    }
}

spec fn is_fitted_since(
  room: Room,
  dates: [Span],
  facility: Facility,
  from: Size,
  day: Int,
) -> Bool {
  any step in from..min(dates.size, room.jobs.size) {
    room.jobs[step].effect_on(facility).puts_in
      and dates[step].last + room.jobs[step].drying_days < day
  }
}

spec fn works_anywhere(schedule: Schedule, facility: Facility, day: Int) -> Bool {
  any room in 0..schedule.plan.rooms.size {
    works_in(schedule.plan.rooms[room], schedule.dates[room], facility, day)
  }
}

// How many days from the plan's start, and before `end`, have no working one in any room.
spec fn days_without_before(schedule: Schedule, facility: Facility, end: Int) -> Int {
  range_list(schedule.plan.start.day_number(), end)
    .count(day => not works_anywhere(schedule, facility, day))
}

pub spec fn days_without(schedule: Schedule, facility: Facility) -> Int {
  days_without_before(schedule, facility, days.last_day + 1)
}

pub spec fn adds_no_day_without(before: Schedule, after: Schedule) -> Bool {
  days_without(after, :sink) <= days_without(before, :sink)
    and days_without(after, :shower) <= days_without(before, :shower)
}

// Whether something works on some day, and a day until which that's sure not to change.
data Status { works: Bool, until: Day }

fn room_status(room: Room, dates: [Span], facility: Facility, from: Day) -> Status {
  require dates.size == room.jobs.size
  claim result.until >= from
  claim every day in from..=result.until { result.works == works_in(room, dates, facility, day) }

  var works = room.starts_with(facility), until: Day = days.last_day
  for step, job in room.jobs {
    // Going by the jobs so far, the answer is the same on every day up to `until`.
    invariant every day in from..=until { works == works_in(room, dates[..step], facility, day) }

    if job.effect_on(facility).takes_out {
      if dates[step].first <= from {
        works = false
      } else {
        until = min(until, dates[step].first - 1)
      }
    }

    if job.effect_on(facility).puts_in {
      finish = dates[step].last + job.drying_days
      if finish < from { works = true } else { until = min(until, finish) }
    }
  }

  Status { works, until }
}

fn house_status(schedule: Schedule, facility: Facility, from: Day) -> Status {
  claim result.until >= from
  claim every day in from..=result.until { result.works == works_anywhere(schedule, facility, day) }

  var until: Day = days.last_day
  for index, room in schedule.plan.rooms {
    status = room_status(room, schedule.dates[index], facility, from)
    if status.works { return status }
    until = min(until, status.until)
  }

  Status { works: false, until }
}

// Returns the stretches without it from the plan's start on, in order. If it never comes back, the
// last of them runs to the end of the calendar.
pub fn gaps(schedule: Schedule, facility: Facility) -> List<Span> {
  claim every day in schedule.plan.start.day_number()..=days.last_day {
    result.any(gap => gap.has(day)) == not works_anywhere(schedule, facility, day)
  }

  // No stretch is empty, begins before the plan does, or touches the next.
  claim every gap in result { schedule.plan.start.day_number() <= gap.first <= gap.last }
  claim are_apart(result)
  claim result.sum(gap => gap.size()) == days_without(schedule, facility)

  var found = List<Span>(), from: Int = schedule.plan.start.day_number()
  while from <= days.last_day {
    invariant every gap in found {
      schedule.plan.start.day_number() <= gap.first <= gap.last < from
    }

    invariant are_apart(found)

    // The gaps so far account for every day without before `from`.
    invariant found.sum(gap => gap.size()) == days_without_before(schedule, facility, from)

    status = house_status(schedule, facility, from)

    // Up to `until`, either every day adds to the count or none does.
    prove every end in from..=status.until + 1 {
      days_without_before(schedule, facility, end)
        == days_without_before(schedule, facility, from) + if status.works { 0 } else { end - from }
    }

    if not status.works {
      add_gap(edit found, Span { first: from, last: status.until })
    }

    from = status.until + 1
  }

  found
}

spec fn are_apart(spans: [Span]) -> Bool {
  every i in 1..spans.size { spans[i - 1].last + 1 < spans[i].first }
}

// A gap that directly follows the last one is joined to it.
fn add_gap(edit found: List<Span>, added: Span) {
  proved require added.first <= added.last and found.all(gap => gap.first <= gap.last < added.first)
  claim found.all(gap => gap.first <= gap.last <= added.last)
  claim if are_apart(old found) { are_apart(found) }
  claim found.sum(gap => gap.size()) == (old found).sum(gap => gap.size()) + added.size()
  claim every day: Int {
    found.any(gap => gap.has(day)) == ((old found).any(gap => gap.has(day)) or added.has(day))
  }

  if found.last() is some(previous) and previous.last + 1 == added.first {
    found[found.size - 1].last = added.last
  } else {
    found.push(added)
  }
}

// How many days the family goes without each.
pub data Hardship { sink: Int, shower: Int }

pub fn Hardship.of(schedule: Schedule) -> Hardship {
  claim result.sink == days_without(schedule, :sink)
  claim result.shower == days_without(schedule, :shower)

  Hardship {
    sink: gaps(schedule, :sink).sum(gap => gap.size()),
    shower: gaps(schedule, :shower).sum(gap => gap.size()),
  }
}

pub fn Hardship.total(self) -> Int { @sink + @shower }

// Fewer days without one don't make up for more days without the other.
pub fn Hardship.is_within(self, limit: Hardship) -> Bool {
  @sink <= limit.sink and @shower <= limit.shower
}

// As in "Mon 11 Jan – Wed 13 Jan (3 days)".
pub fn gap_text(gap: Span) -> Text {
  if gap.last == days.last_day {
    return "from {days.short_text(gap.first)}, with none to come"
  }

  "{gap.short_text()} ({days.count_text(gap.size())})"
}
