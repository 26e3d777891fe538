// The terms in which a Schedule's claims describe its visits. Only proofs use them. `dates` has the
// shape of the lanes, and may cover just the first jobs of each.
import ./days { Day, Span }
import ./diary { span_in }
import ./plans { Place, Plan }
import ./schedules { Visit }
import ./visits

// Each job that has dates is in exactly one visit, and no other job is in any.
pub spec fn lists_each_job_once(dates: [List<Span>], listed: [Visit]) -> Bool {
  every place: Place {
    listed.count(visit => visit.places.has(place))
      == if span_in(dates, place) is none { 0 } else { 1 }
  }
}

// It has a job and all that are tied to it, and nothing else, and they're all for its trade.
pub spec fn keeps_ties(plan: Plan, visit: Visit) -> Bool {
  visits.is_tied_set_of_one_trade(plan, visit.places)
    and visit.trade == plan.job(visit.places[0]).trade
}

// It runs from the start of its first job to the end of its last, and nothing but a weekend comes
// between one job and the next.
pub spec fn is_unbroken(dates: [List<Span>], places: [Place], whole: Span) -> Bool {
  every index, place in places {
    span_in(dates, place) is some(span)
      and whole.first <= span.first <= span.last <= whole.last
      and (index < places.size - 1 or span.last == whole.last)
      and if index == 0 {
        span.first == whole.first
      } else {
        span_in(dates, places[index - 1]) is some(previous)
          and days.is_next_work_day(previous.last, span.first)
      }
  }
}

// The job above this one is finished and dry by that day, unless this follows straight on from it.
pub spec fn is_room_ready(plan: Plan, dates: [List<Span>], place: Place, day: Int) -> Bool {
  above = plan.job_above(place) else return true
  visits.follows_on(plan, place)
    or (span_in(dates, above) is some(span) and span.last + plan.job(above).drying_days < day)
}

// It's a working day, and every room in this job's visit is ready.
pub spec fn is_ready(plan: Plan, dates: [List<Span>], place: Place, day: Int) -> Bool {
  day >= plan.start.day_number() and not days.is_weekend(day) and every other: Place {
    if plan.shares_visit(place, other) { is_room_ready(plan, dates, other, day) }
  }
}

pub spec fn is_busy(listed: [Visit], trade: Text, day: Day) -> Bool {
  any visit in listed {
    visit.trade == trade and visit.span.first <= day <= visit.span.last
  }
}

// Work of that length from that day would run into a visit that the trade is booked for.
pub spec fn meets_booking(plan: Plan, trade: Text, day: Day, length: Int) -> Bool {
  any other: Place {
    plan.booking_of(other) is some(due)
      and plan.job(other).trade == trade
      and day <= due
      and days.work_days_before(due) < days.work_days_before(day) + length
  }
}

// On every earlier day on which this job's visit was ready, its trade was at another one, or was
// booked for another before this could end. A booked visit just waits for its date.
pub spec fn has_to_wait_until(
  plan: Plan,
  dates: [List<Span>],
  listed: [Visit],
  place: Place,
  length: Int,
  first_day: Int,
) -> Bool {
  if plan.booking_of(place) is some(due) { return first_day <= due }
  every day: Day {
    if plan.has_job(place) and day < first_day and is_ready(plan, dates, place, day) {
      is_busy(listed, plan.job(place).trade, day)
        or meets_booking(plan, plan.job(place).trade, day, length)
    }
  }
}

// Its rooms are ready when it starts. Unless it's booked, that's the very first working day on
// which they are and its trade is free for the whole of it.
pub spec fn starts_on_time(plan: Plan, dates: [List<Span>], listed: [Visit], visit: Visit) -> Bool {
  every place in visit.places {
    is_ready(plan, dates, place, visit.span.first)
      and has_to_wait_until(
        plan,
        dates,
        listed,
        place,
        plan.work_days_in(visit.places),
        visit.span.first,
      )
  }
}

// Either none of its jobs is booked, or they're all booked for the day on which it starts.
pub spec fn is_as_booked(plan: Plan, visit: Visit) -> Bool {
  (every place in visit.places { plan.booking_of(place) is none })
    or every place in visit.places { plan.booking_of(place) == visit.span.first }
}

pub spec fn is_in_date_order(listed: [Visit]) -> Bool {
  every j in 0..listed.size {
    every i in 0..j { listed[i].span.first <= listed[j].span.first }
  }
}
