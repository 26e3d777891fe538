// What booked visits mean for dating a plan, and why one can't be kept.
import ./days { Day, Span }
import ./diary { span_in }
import ./plans { Place, Plan }
import ./schedules { Refusal, Visit }
import ./visit_rules as rules
import ./visits { Visits, is_tied_set_of_one_trade }

// The visit of this job is booked to start on that day.
pub data Booking { place: Place, day: Day }

// The visit of these jobs can't start on the day that it's booked for.
pub data Unkept { places: List<Place>, day: Day, obstacle: Obstacle }

pub type Obstacle =
  | weekend
  | before_start
  | booked_unalike(Place)  // A job in the same visit has another date, or none.
  | other_visit(Visit)     // It has the trade.
  | unfinished(Place)
  | drying(Place, until: Day)

// It's a whole visit that's booked for that day. Of the reasons, those that don't depend on the
// dates of other visits are true.
pub spec fn Unkept.is_real(self, plan: Plan) -> Bool {
  is_tied_set_of_one_trade(plan, @places)
    and (any place in @places { plan.booking_of(place) == @day })
    and match @obstacle {
      :weekend => days.is_weekend(@day)
      :before_start => @day < plan.start.day_number()
      :booked_unalike(place) => @places.has(place) and plan.booking_of(place) != @day
      :other_visit(visit) => visit.trade == plan.job(@places[0]).trade
      :unfinished(above) | :drying(above, _) => any place in @places {
        plan.job_above(place) == above
      }
    }
}

// Every booking is for a working day of the plan, and for a whole visit.
pub spec fn are_well_formed(plan: Plan) -> Bool {
  every place: Place { is_well_formed(plan, place) }
}

spec fn is_well_formed(plan: Plan, place: Place) -> Bool {
  day = plan.booking_of(place) else return true
  day >= plan.start.day_number() and not days.is_weekend(day) and every other: Place {
    if plan.shares_visit(place, other) { plan.booking_of(other) == day }
  }
}

pub spec fn are_all_in(plan: Plan, bookings: [Booking]) -> Bool {
  (every booking in bookings { plan.booking_of(booking.place) == booking.day })
    and every place: Place {
      if plan.booking_of(place) is some(day) { bookings.has(Booking { place, day }) }
    }
}

// No booking that's still without dates is for an earlier day.
pub spec fn misses_none(plan: Plan, dates: [List<Span>], day: Int) -> Bool {
  every place: Place {
    if span_in(dates, place) is none and plan.booking_of(place) is some(due) { day <= due }
  }
}

// It's the day that this job's visit is booked for. If it has none, it would end before any booking
// of its trade that's still without dates.
pub spec fn allow(plan: Plan, dates: [List<Span>], place: Place, length: Int, day: Int) -> Bool {
  if plan.booking_of(place) is some(due) { return day == due }
  plan.has_job(place) and every other: Place {
    if span_in(dates, other) is none
        and plan.booking_of(other) is some(due)
        and plan.job(other).trade == plan.job(place).trade {
      days.work_days_before(day) + length <= days.work_days_before(due)
    }
  }
}

// Returns a booking for each booked job, room by room. It refuses those that no dates could keep.
pub fn bookings_in(plan: Plan, gathered: Visits) -> List<Booking> fails Refusal {
  proved require gathered.are_tied_sets_of_one_trade(plan)
  claim if succeeds { are_all_in(plan, result) and are_well_formed(plan) }
  claim if fails refusal { refusal is :unkept(unkept) and unkept.is_real(plan) }

  var bookings = List<Booking>()
  for room, lane in plan.rooms {
    invariant every seen: Place {
      if seen.room < room and plan.booking_of(seen) is some(day) {
        is_well_formed(plan, seen) and bookings.has(Booking { place: seen, day })
      }
    }

    for step, job in lane.jobs {
      invariant every booking in bookings { plan.booking_of(booking.place) == booking.day }
      invariant every seen: Place {
        if (seen.room < room or (seen.room == room and seen.step < step))
            and plan.booking_of(seen) is some(day) {
          is_well_formed(plan, seen) and bookings.has(Booking { place: seen, day })
        }
      }

      day = job.booked_day() else continue
      place = Place { room, step }
      places = gathered.with_job(place)
      if fault_in(plan, places, day) is some(obstacle) {
        fail Refusal.unkept(Unkept { places, day, obstacle })
      }

      bookings.push(Booking { place, day })
    }
  }

  bookings
}

fn fault_in(plan: Plan, places: [Place], day: Day) -> Obstacle? {
  if days.is_weekend(day) { return :weekend }
  if day < plan.start.day_number() { return :before_start }
  :booked_unalike(try places.first_where(place => plan.job(place).booked_day() != day))
}

fn Booking.is_undated(self, dates: [List<Span>]) -> Bool { @place.step >= dates[@place.room].size }

// The earliest booking that has no dates yet. The room further left wins a draw.
pub fn next_due(bookings: [Booking], dates: [List<Span>]) -> Booking? {
  proved require every booking in bookings { booking.place.room < dates.size }
  claim if result is some(due) { bookings.has(due) and span_in(dates, due.place) is none }
  claim every booking in bookings {
    if span_in(dates, booking.place) is none { result is some(due) and due.day <= booking.day }
  }

  var due: Booking? = none
  for booking in bookings {
    if not booking.is_undated(dates) or (due is some(found) and found.day <= booking.day) {
      continue
    }

    due = booking
  }

  due
}

// The day on which a visit starts, if its rooms and its trade are free from `earliest`. That's none
// if it's too late for its own booking, or has to let a booked visit go first.
pub fn first_day(
  plan: Plan,
  bookings: [Booking],
  dates: [List<Span>],
  places: [Place],
  earliest: Int,
) -> Int? {
  proved require are_all_in(plan, bookings) and is_tied_set_of_one_trade(plan, places)
  proved require dates.size == plan.rooms.size and earliest >= plan.start.day_number()
  spec length = plan.work_days_in(places)
  claim if result is some(day) {
    allow(plan, dates, places[0], length, day)
      and day >= earliest
      and (day == earliest or plan.booking_of(places[0]) == day)
  }

  claim every day: Day {
    if earliest <= day and allow(plan, dates, places[0], length, day) {
      result is some(found) and found <= day
    }
  }

  job = plan.job(places[0])
  if job.booked_day() is some(day) {
    return if earliest <= day { day } else { none }
  }

  work_days = places.sum(place => i128(plan.job(place).work_days))
  is_blocked = bookings.any(booking => {
    booking.is_undated(dates)
      and days.work_days_between(earliest, booking.day) < work_days
      and plan.job(booking.place).trade == job.trade
  })

  if is_blocked { none } else { earliest }
}

// What keeps a visit from starting on that day, given the dates and the visits so far.
pub fn obstacle_to(
  plan: Plan,
  dates: [List<Span>],
  listed: [Visit],
  places: [Place],
  day: Day,
) -> Obstacle {
  proved require is_tied_set_of_one_trade(plan, places) and diary.keeps_lanes(plan, dates)
  proved require (any visit in listed {
    visit.trade == plan.job(places[0]).trade and visit.span.last >= day
  }) or any place in places { not rules.is_room_ready(plan, dates, place, day) }

  claim if plan.booking_of(places[0]) == day {
    Unkept { places, day, obstacle: result }.is_real(plan)
  }

  trade = plan.job(places[0]).trade
  if listed.last_where(visit => visit.trade == trade and visit.span.last >= day) is some(visit) {
    return :other_visit(visit)
  }

  for place in places {
    if place.step == 0 { continue }
    above = Place { ..place, step: place.step - 1 }
    drying_days = plan.job(above).drying_days
    if drying_days == 0 and places.has(above) { continue }
    span = dates[above.room].get(above.step) else return :unfinished(above)
    if span.last >= day { return :unfinished(above) }
    if span.last + drying_days >= day { return :drying(above, span.last + drying_days) }
  }

  panic("either its trade or one of its rooms isn't free")
}
