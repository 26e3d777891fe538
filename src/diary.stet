// Gives jobs their dates, one at a time. The rules about dates hold in whatever order the rooms are
// served, so choosing that order is left to the schedule.
part diary_proof

import ./days { Day, Span }
import ./plans { Job, Place, Plan }

// `dates` has a list for each room, with the days on which its first so many jobs are worked.
pub type Diary { pub readonly dates: List<List<Span>>, last_busy: Map<Text, Day> }

pub data PastCalendar {}

// The days on which a job is worked, or none if it has no dates.
pub spec fn span_in(dates: [List<Span>], place: Place) -> Span? {
  if place.room < dates.size and place.step < dates[place.room].size {
    dates[place.room][place.step]
  } else {
    none
  }
}

// The job gets its full number of weekdays, and no earlier than the plan's start.
pub spec fn is_worked_in_full(plan: Plan, job: Job, span: Span) -> Bool {
  days.is_work(span, job.work_days)
    and span.first >= plan.start.day_number()
    and span.last + job.drying_days <= days.last_day
}

// Each job is worked in full, after the one before it has had all of its drying days.
pub spec fn keeps_lanes(plan: Plan, dates: [List<Span>]) -> Bool {
  dates.size == plan.rooms.size and every room in 0..dates.size {
    dates[room].size <= plan.rooms[room].jobs.size and every step in 0..dates[room].size {
      is_worked_in_full(plan, plan.rooms[room].jobs[step], dates[room][step])
        and (step == 0
          or dates[room][step].first
            > dates[room][step - 1].last + plan.rooms[room].jobs[step - 1].drying_days)
    }
  }
}

// No two jobs of one trade share a day.
pub spec fn keeps_trades_apart(plan: Plan, dates: [List<Span>]) -> Bool {
  every a in 0..min(dates.size, plan.rooms.size) {
    every i in 0..min(dates[a].size, plan.rooms[a].jobs.size) {
      every b in 0..min(dates.size, plan.rooms.size) {
        every j in 0..min(dates[b].size, plan.rooms[b].jobs.size) {
          (a == b and i == j)
            or plan.rooms[a].jobs[i].trade != plan.rooms[b].jobs[j].trade
            or dates[a][i].last < dates[b][j].first
            or dates[b][j].last < dates[a][i].first
        }
      }
    }
  }
}

pub spec fn Diary.is_sound(self, plan: Plan) -> Bool {
  keeps_lanes(plan, @dates) and keeps_trades_apart(plan, @dates) and every room in 0..@dates.size {
    every step in 0..@dates[room].size {
      @last_busy.get(plan.rooms[room].jobs[step].trade) is some(last)
        and @dates[room][step].last <= last
    }
  }
}

// The last day on which the trade has work.
pub spec fn Diary.busy_until(self, trade: Text) -> Day? { @last_busy.get(trade) }

pub spec fn Diary.is_free_from(self, trade: Text, day: Int) -> Bool {
  if @busy_until(trade) is some(last) { last < day } else { true }
}

// The most days that a job can take: its work, a weekend for each week of that, and its drying.
spec fn longest_time(job: Job) -> Int {
  job.work_days + 2 * job.work_days.ceil_div(5) + job.drying_days
}

// The plan's start, or its last booked date if that's later.
pub spec fn last_fixed_day(plan: Plan) -> Int {
  claim result >= plan.start.day_number()
  claim every place: Place {
    if plan.booking_of(place) is some(day) { day <= result }
  }

  last_booked_in(plan, plan.rooms.size, 0)
}

// The same for the rooms before this one, and its first so many jobs.
spec fn last_booked_in(plan: Plan, room: Size, steps: Size) -> Int {
  claim result >= plan.start.day_number()
  claim every place: Place {
    if (place.room < room or (place.room == room and place.step < steps))
        and plan.booking_of(place) is some(day) {
      day <= result
    }
  }

  decreases (room, steps)

  start: Int = plan.start.day_number()
  if steps > 0 {
    return max(
      last_booked_in(plan, room, steps - 1),
      plan.booking_of(Place { room, step: steps - 1 }) else start,
    )
  }

  if room == 0 { return start }
  last_booked_in(
    plan,
    room - 1,
    if room <= plan.rooms.size { plan.rooms[room - 1].jobs.size } else { 0 },
  )
}

// From then, the calendar would be long enough even if no two jobs overlapped, not even while
// drying.
pub spec fn fits_end_to_end(plan: Plan) -> Bool {
  last_fixed_day(plan) + plan.rooms.sum(room => room.jobs.sum(job => longest_time(job)))
    <= days.last_day
}

pub fn Diary.new(plan: Plan) -> Diary {
  claim result.is_sound(plan)
  claim every place: Place { span_in(result.dates, place) is none }
  claim every trade: Text { result.busy_until(trade) is none }

  Diary { dates: List.filled(plan.rooms.size, List<Span>()), last_busy: Map() }
}

// The position of the first job in that room that has no dates yet.
pub fn Diary.next_step(self, room: Size) -> Size { @dates[room].size }

spec fn Diary.has_next_job(self, plan: Plan, room: Size) -> Bool {
  room < @dates.size and plan.has_job(Place { room, step: @dates[room].size })
}

// The first weekday on which both the room and the trade are free for the room's next job.
pub fn Diary.earliest_start(self, plan: Plan, room: Size) -> Int {
  proved require @has_next_job(plan, room)

  jobs = plan.rooms[room].jobs
  step = @next_step(room)
  var earliest: Int = plan.start.day_number()
  if step > 0 {
    earliest = @dates[room][step - 1].last + jobs[step - 1].drying_days + 1
  }

  if @last_busy.get(jobs[step].trade) is some(last) { earliest = max(earliest, last + 1) }
  days.work_day_from(earliest)
}

// Dates the room's next job as early as it can be done, but not before that day.
pub fn Diary.date_next(edit self, plan: Plan, room: Size, not_before: Int) -> Span {
  proved require @is_sound(plan) and @has_next_job(plan, room) and not days.is_weekend(not_before)
  claim @is_sound(plan)

  // That job alone gets dates, and its trade alone is busy for longer.
  spec next = Place { room, step: (old self).next_step(room) }
  claim if succeeds {
    plan.has_job(next) and days.is_work(result, plan.job(next).work_days)
  }

  claim if succeeds {
    every place: Place {
      span_in(@dates, place)
        == if place == next { some(result) } else { span_in(old @dates, place) }
    }
  }

  claim if succeeds {
    every trade: Text {
      @busy_until(trade)
        == if trade == plan.job(next).trade {
          some(result.last)
        } else {
          (old self).busy_until(trade)
        }
    }
  }

  claim if succeeds {
    result.first == days.work_day_from(max(not_before, (old self).earliest_start(plan, room)))
  }

  claim if (old self).can_wait_until(plan, not_before) {
    succeeds and @can_wait_until(plan, not_before)
  }

  job = plan.rooms[room].jobs[@next_step(room)]
  proof next_job_fits(plan, self, room)
  earliest = max(not_before, @earliest_start(plan, room))
  prove if @can_wait_until(plan, not_before) {
    @is_free_from(job.trade, @horizon(plan))
      and @earliest_start(plan, room) <= days.work_day_from(@horizon(plan))
  } by {
    prove if plan.job_above(next) is some(above) {
      span_in(@dates, above) is some(before)
        and before.last + plan.job(above).drying_days < @horizon(plan)
    }
  }

  prove if @can_wait_until(plan, not_before) { earliest <= days.work_day_from(@horizon(plan)) }
  prove if @can_wait_until(plan, not_before) {
    days.work_span(earliest, job.work_days) is some(found)
      and found.last + job.drying_days < @horizon(plan) + longest_time(job)
  } by {
    days.work_takes_a_weekend_a_week(earliest, @horizon(plan), job.work_days)
  }

  span = days.work_span(earliest, job.work_days) else fail PastCalendar {}
  if span.last + job.drying_days > days.last_day { fail PastCalendar {} }

  @dates[room].push(span)
  @last_busy[job.trade] = span.last
  proof horizon_moves_on(plan, old self, self, room)
  span
}
