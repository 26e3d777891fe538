// Dates a plan's visits. A Schedule only exists for a plan that can be carried out, so whatever
// holds one needn't check the plan again.
import ./days { Day, Span }
import ./diary { Diary, PastCalendar }
import ./plans { Place, Plan }
import ./visits { Circle, MixedTrades, Visits }

// One call-out. Its jobs are done one after another, in this order.
pub data Visit { trade: Text, places: List<Place>, span: Span }

// `dates` has the shape of the lanes. The visits are in order of their first days.
pub type Schedule {
  pub readonly plan: Plan,
  pub readonly dates: List<List<Span>>,
  pub readonly visits: List<Visit>,
}
  claim diary.keeps_lanes(@plan, @dates)
  claim diary.keeps_trades_apart(@plan, @dates)
  // No job is left without dates.
  claim every room in 0..@dates.size { @dates[room].size == @plan.rooms[room].jobs.size }

pub type Refusal = circle(Circle) | mixed_trades(MixedTrades) | past_calendar

// Books the visit that can start soonest, again and again. The room further left wins a draw.
pub fn Schedule.of(take plan: Plan) -> Schedule fails Refusal {
  claim if succeeds { result.plan == old plan }

  grouped = Visits.of(plan) catch mixed { fail Refusal.mixed_trades(mixed) }
  var booked = Diary.new(plan), visits = List<Visit>()
  loop {
    done: List<Size> = booked.dates.map(lane => lane.size)
    unfinished = first_unfinished(plan, done) else break
    (places, first_day) = soonest_visit(plan, grouped, booked, done)
      else fail Refusal.circle(grouped.circle_from(plan, done, unfinished))
    visit = book_visit(edit booked, plan, places, first_day) catch PastCalendar(_) {
      fail Refusal.past_calendar
    }

    visits.push(visit)
  }

  Schedule { plan, dates: booked.dates, visits }
}

fn first_unfinished(plan: Plan, done: [Size]) -> Size? {
  for room, lane in plan.rooms {
    if done[room] < lane.jobs.size { return room }
  }

  none
}

// Returns the jobs and the first day of the soonest visit that isn't held up.
fn soonest_visit(plan: Plan, grouped: Visits, booked: Diary, done: [Size]) -> (List<Place>, Int)? {
  var soonest: (Place, Int)? = none
  for room, lane in plan.rooms {
    if done[room] == lane.jobs.size or grouped.hold_up(plan, done, room) is not none { continue }
    next = Place { room, step: done[room] }
    var first_day = booked.earliest_start(plan, room)
    for place in grouped.with_job(next) {
      first_day = max(first_day, booked.earliest_start(plan, place.room))
    }

    if soonest is some((_, day)) and day <= first_day { continue }
    soonest = (next, first_day)
  }

  (place, day) = try soonest
  (copy grouped.with_job(place), day)
}

fn book_visit(edit booked: Diary, plan: Plan, places: [Place], first_day: Int) -> Visit {
  proved require booked.is_sound(plan)
  claim booked.is_sound(plan)

  var span = booked.book_next(plan, places[0].room, first_day)
  for place in places[1..] {
    span.last = booked.book_next(plan, place.room, first_day).last
  }

  Visit { trade: plan.job(places[0]).trade, places, span }
}

// The days from a job's first day of work to its last.
pub fn Schedule.span(self, place: Place) -> Span { @dates[place.room][place.step] }

// The last day of a job's work or drying.
pub fn Schedule.finish_day(self, place: Place) -> Day {
  @span(place).last + @plan.job(place).drying_days
}

// The day on which everything is done and dry, or none if there are no jobs.
pub fn Schedule.last_day(self) -> Day? { @plan.places().map(place => @finish_day(place)).max() }

// The position in `visits` of the one that has this job.
pub fn Schedule.visit_index(self, place: Place) -> Size {
  @visits.find_where(visit => visit.places.has(place)) else panic("every job is in a visit")
}
