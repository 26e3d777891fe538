// Why a plan that fits end to end never runs out of calendar.
part of diary

spec fn time_dated(plan: Plan, dates: [List<Span>], room: Int) -> Int {
  claim result >= 0

  if not 0 <= room < min(dates.size, plan.rooms.size) { return 0 }
  jobs = plan.rooms[room].jobs
  jobs[..min(dates[room].size, jobs.size)].sum(job => longest_time(job))
}

// The day by which the jobs that have dates would be over, if they were laid end to end.
pub spec fn Diary.horizon(self, plan: Plan) -> Int {
  claim result >= last_fixed_day(plan)

  last_fixed_day(plan) + range_list(0, plan.rooms.size).sum(room => time_dated(plan, @dates, room))
}

// The work is no slower than that.
pub spec fn Diary.keeps_pace(self, plan: Plan) -> Bool {
  (every trade: Text { @is_free_from(trade, @horizon(plan)) }) and every place: Place {
    if plan.has_job(place) and span_in(@dates, place) is some(span) {
      span.last + plan.job(place).drying_days < @horizon(plan)
    }
  }
}

// A job that's put off until that day still keeps pace, and so is sure to fit in the calendar.
pub spec fn Diary.can_wait_until(self, plan: Plan, first_day: Int) -> Bool {
  fits_end_to_end(plan) and @keeps_pace(plan) and every day: Day {
    if @horizon(plan) <= day < first_day { days.is_weekend(day) }
  }
}

proof fn next_job_fits(plan: Plan, dated: Diary, room: Size) {
  require keeps_lanes(plan, dated.dates), room < plan.rooms.size
  require dated.dates[room].size < plan.rooms[room].jobs.size

  spec needed = longest_time(plan.rooms[room].jobs[dated.dates[room].size])
  claim if fits_end_to_end(plan) { dated.horizon(plan) + needed <= days.last_day }

  rooms = range_list(0, plan.rooms.size)
  prove every other in rooms {
    time_dated(plan, dated.dates, other) + (if other == room { needed } else { 0 })
      <= plan.rooms[other].jobs.sum(job => longest_time(job))
  }
}

proof fn horizon_moves_on(plan: Plan, before: Diary, after: Diary, room: Size) {
  require before.dates.size == plan.rooms.size,
    after.dates.size == plan.rooms.size,
    room < plan.rooms.size
  require before.dates[room].size < plan.rooms[room].jobs.size
  require every other, lane in after.dates {
    lane.size == before.dates[other].size + Int(other == room)
  }

  claim after.horizon(plan)
    == before.horizon(plan) + longest_time(plan.rooms[room].jobs[before.dates[room].size])

  sum_differs_at(
    range_list(0, plan.rooms.size),
    room,
    other => time_dated(plan, before.dates, other),
    other => time_dated(plan, after.dates, other),
  )
}
