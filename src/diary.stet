// Gives jobs their dates, one at a time. The rules about dates hold in whatever order the rooms are
// served, so choosing that order is left to the schedule.
import ./days { Day, Span }
import ./plans { Job, Place, Plan }

// `dates` has a list for each room, with the days on which its first so many jobs are worked.
pub type Diary { pub readonly dates: List<List<Span>>, last_booked: Map<Text, Day> }

pub data PastCalendar {}

// The days on which a job is worked, or none if it has no dates.
pub spec fn span_in(dates: [List<Span>], place: Place) -> Span? {
  if place.room < dates.size and place.step < dates[place.room].size {
    dates[place.room][place.step]
  } else {
    none
  }
}

// The job gets its full number of weekdays, and no earlier than the plan's start.
pub spec fn is_worked_in_full(plan: Plan, job: Job, span: Span) -> Bool {
  days.is_work(span, job.work_days)
    and span.first >= plan.start.day_number()
    and span.last + job.drying_days <= days.last_day
}

// Each job is worked in full, after the one before it has had all of its drying days.
pub spec fn keeps_lanes(plan: Plan, dates: [List<Span>]) -> Bool {
  dates.size == plan.rooms.size and every room in 0..dates.size {
    dates[room].size <= plan.rooms[room].jobs.size and every step in 0..dates[room].size {
      is_worked_in_full(plan, plan.rooms[room].jobs[step], dates[room][step])
        and (step == 0
          or dates[room][step].first
            > dates[room][step - 1].last + plan.rooms[room].jobs[step - 1].drying_days)
    }
  }
}

// No two jobs of one trade share a day.
pub spec fn keeps_trades_apart(plan: Plan, dates: [List<Span>]) -> Bool {
  every a in 0..min(dates.size, plan.rooms.size) {
    every i in 0..min(dates[a].size, plan.rooms[a].jobs.size) {
      every b in 0..min(dates.size, plan.rooms.size) {
        every j in 0..min(dates[b].size, plan.rooms[b].jobs.size) {
          (a == b and i == j)
            or plan.rooms[a].jobs[i].trade != plan.rooms[b].jobs[j].trade
            or dates[a][i].last < dates[b][j].first
            or dates[b][j].last < dates[a][i].first
        }
      }
    }
  }
}

pub spec fn Diary.is_sound(self, plan: Plan) -> Bool {
  keeps_lanes(plan, @dates) and keeps_trades_apart(plan, @dates) and every room in 0..@dates.size {
    every step in 0..@dates[room].size {
      @last_booked.get(plan.rooms[room].jobs[step].trade) is some(last)
        and @dates[room][step].last <= last
    }
  }
}

// The last day on which the trade has work.
pub spec fn Diary.booked_until(self, trade: Text) -> Day? { @last_booked.get(trade) }

pub spec fn Diary.is_free_from(self, trade: Text, day: Int) -> Bool {
  if @booked_until(trade) is some(last) { last < day } else { true }
}

pub fn Diary.new(plan: Plan) -> Diary {
  claim result.is_sound(plan)
  claim every place: Place { span_in(result.dates, place) is none }
  claim every trade: Text { result.booked_until(trade) is none }

  Diary { dates: List.filled(plan.rooms.size, List<Span>()), last_booked: Map() }
}

// The position of the first job in that room that has no dates yet.
pub fn Diary.next_step(self, room: Size) -> Size { @dates[room].size }

// The first weekday on which both the room and the trade are free for the room's next job.
pub fn Diary.earliest_start(self, plan: Plan, room: Size) -> Int {
  jobs = plan.rooms[room].jobs
  step = @next_step(room)
  var earliest: Int = plan.start.day_number()
  if step > 0 {
    earliest = @dates[room][step - 1].last + jobs[step - 1].drying_days + 1
  }

  if @last_booked.get(jobs[step].trade) is some(last) { earliest = max(earliest, last + 1) }
  days.work_day_from(earliest)
}

// Dates the room's next job as early as it can be done, but not before that day.
pub fn Diary.book_next(edit self, plan: Plan, room: Size, not_before: Int) -> Span {
  proved require @is_sound(plan)
  claim @is_sound(plan)

  // That job alone gets dates, and its trade alone is booked further.
  spec next = Place { room, step: (old self).next_step(room) }
  claim if succeeds {
    plan.has_job(next) and days.is_work(result, plan.job(next).work_days)
  }

  claim if succeeds {
    every place: Place {
      span_in(@dates, place)
        == if place == next { some(result) } else { span_in(old @dates, place) }
    }
  }

  claim if succeeds {
    every trade: Text {
      @booked_until(trade)
        == if trade == plan.job(next).trade {
          some(result.last)
        } else {
          (old self).booked_until(trade)
        }
    }
  }

  claim if succeeds {
    result.first == days.work_day_from(max(not_before, (old self).earliest_start(plan, room)))
  }

  job = plan.rooms[room].jobs[@next_step(room)]
  earliest = max(not_before, @earliest_start(plan, room))
  span = days.work_span(earliest, job.work_days) else fail PastCalendar {}
  if span.last + job.drying_days > days.last_day { fail PastCalendar {} }

  @dates[room].push(span)
  @last_booked[job.trade] = span.last
  span
}
