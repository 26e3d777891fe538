// What booked visits mean for dating a plan, and why one can't be kept.
import ./days { Day, Span }
import ./plans { Place, Plan }
import ./schedules { Refusal, Visit }
import ./visits { Visits }

// The visit of this job is booked to start on that day.
pub data Booking { place: Place, day: Day }

// The visit of these jobs can't start on the day that it's booked for.
pub data Unkept { places: List<Place>, day: Day, obstacle: Obstacle }

pub type Obstacle =
  | weekend
  | before_start
  | booked_unalike(Place)  // A job in the same visit has another date, or none.
  | other_visit(Visit)     // It has the trade.
  | unfinished(Place)
  | drying(Place, until: Day)

// Returns a booking for each booked job, room by room. It refuses those that no dates could keep.
pub fn bookings_in(plan: Plan, grouped: Visits) -> List<Booking> fails Refusal {
  var bookings = List<Booking>()
  for room, lane in plan.rooms {
    for step, job in lane.jobs {
      day = job.booked_day() else continue
      place = Place { room, step }
      places = grouped.with_job(place)
      if fault_in(plan, places, day) is some(obstacle) {
        fail Refusal.unkept(Unkept { places, day, obstacle })
      }

      bookings.push(Booking { place, day })
    }
  }

  bookings
}

fn fault_in(plan: Plan, places: [Place], day: Day) -> Obstacle? {
  if days.is_weekend(day) { return :weekend }
  if day < plan.start.day_number() { return :before_start }
  :booked_unalike(try places.first_where(place => plan.job(place).booked_day() != day))
}

// `done` says how many jobs in each lane have their dates.
fn Booking.is_waiting(self, done: [Size]) -> Bool { @place.step >= done[@place.room] }

// The earliest booking that has no dates yet. The room further left wins a draw.
pub fn next_due(bookings: [Booking], done: [Size]) -> Booking? {
  var due: Booking? = none
  for booking in bookings {
    if not booking.is_waiting(done) or (due is some(found) and found.day <= booking.day) {
      continue
    }

    due = booking
  }

  due
}

// The day on which a visit starts, if its rooms and its trade are free from `earliest`. That's none
// if it's too late for its own booking, or has to let a booked visit go first.
pub fn first_day(
  plan: Plan,
  bookings: [Booking],
  done: [Size],
  places: [Place],
  earliest: Int,
) -> Int? {
  job = plan.job(places[0])
  if job.booked_day() is some(day) {
    return if earliest <= day { day } else { none }
  }

  length = places.sum(place => i128(plan.job(place).work_days))
  is_blocked = bookings.any(booking => {
    booking.is_waiting(done)
      and days.work_days_between(earliest, booking.day) < length
      and plan.job(booking.place).trade == job.trade
  })

  if is_blocked { none } else { earliest }
}

// What keeps a visit from starting on that day, given the dates and the visits so far.
pub fn obstacle_to(
  plan: Plan,
  dates: [List<Span>],
  listed: [Visit],
  places: [Place],
  day: Day,
) -> Obstacle {
  trade = plan.job(places[0]).trade
  if listed.last_where(visit => visit.trade == trade and visit.span.last >= day) is some(visit) {
    return :other_visit(visit)
  }

  for place in places {
    if place.step == 0 { continue }
    above = Place { ..place, step: place.step - 1 }
    drying_days = plan.job(above).drying_days
    if drying_days == 0 and places.has(above) { continue }
    span = dates[above.room].get(above.step) else return :unfinished(above)
    if span.last >= day { return :unfinished(above) }
    if span.last + drying_days >= day { return :drying(above, span.last + drying_days) }
  }

  panic("either its trade or one of its rooms isn't free")
}
