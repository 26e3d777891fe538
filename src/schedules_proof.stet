// Why dating the soonest visit, again and again, keeps a Schedule's claims.
part of schedules

// This job's visit has no dates yet, and its rooms and its trade would let it start on that day.
spec fn can_start(plan: Plan, dated: Diary, place: Place, day: Int) -> Bool {
  plan.has_job(place)
    and (every other: Place {
      if plan.shares_visit(place, other) { span_in(dated.dates, other) is none }
    })
    and rules.is_ready(plan, dated.dates, place, day)
    and dated.is_free_from(plan.job(place).trade, day)
}

// The bookings would let it, too.
spec fn may_start(plan: Plan, gathered: Visits, dated: Diary, place: Place, day: Int) -> Bool {
  can_start(plan, dated, place, day)
    and booked_visits.allow(plan, dated.dates, place, gathered.length_of(plan, place), day)
}

spec fn has_no_booking_left(plan: Plan, dated: Diary) -> Bool {
  every place: Place {
    plan.booking_of(place) is none or span_in(dated.dates, place) is not none
  }
}

spec fn has_nothing_before(plan: Plan, gathered: Visits, dated: Diary, first_day: Int) -> Bool {
  every place: Place {
    every day: Day {
      if may_start(plan, gathered, dated, place, day) { first_day <= day }
    }
  }
}

// The visit's jobs get their dates, and its trade is busy until it ends. Nothing else changes.
spec fn adds_visit(plan: Plan, before: Diary, after: Diary, visit: Visit) -> Bool {
  rules.keeps_ties(plan, visit)
    and can_start(plan, before, visit.places[0], visit.span.first)
    and rules.is_unbroken(after.dates, visit.places, visit.span)
    and (every place: Place {
      visit.places.has(place) or span_in(after.dates, place) == span_in(before.dates, place)
    })
    and every trade: Text {
      after.busy_until(trade)
        == if trade == visit.trade { some(visit.span.last) } else { before.busy_until(trade) }
    }
}

spec fn has_whole_visits(plan: Plan, dates: [List<Span>], listed: [Visit]) -> Bool {
  rules.lists_each_job_once(dates, listed)
    and (every visit in listed {
      rules.keeps_ties(plan, visit) and rules.is_unbroken(dates, visit.places, visit.span)
    })
    and every one: Place {
      every other: Place {
        if plan.shares_visit(one, other) {
          (span_in(dates, one) is none) == (span_in(dates, other) is none)
        }
      }
    }
}

// The visits so far start on time, and none that's left could have started before any of them.
spec fn has_lost_no_time(plan: Plan, gathered: Visits, dated: Diary, listed: [Visit]) -> Bool {
  rules.is_in_date_order(listed)
    and (every visit in listed { rules.is_as_booked(plan, visit) })
    and (every visit in listed { rules.starts_on_time(plan, dated.dates, listed, visit) })
    and (every visit in listed {
      the_rest_wait_until(plan, gathered, dated.dates, listed, visit.span.first)
    })
    and (every visit in listed {
      dated.busy_until(visit.trade) is some(last) and visit.span.last <= last
    })
    and every trade: Text {
      if dated.busy_until(trade) is some(last) {
        any visit in listed { visit.trade == trade and visit.span.last == last }
      }
    }
}

spec fn the_rest_wait_until(
  plan: Plan,
  gathered: Visits,
  dates: [List<Span>],
  listed: [Visit],
  day: Day,
) -> Bool {
  every place: Place {
    if span_in(dates, place) is none {
      rules.has_to_wait_until(plan, dates, listed, place, gathered.length_of(plan, place), day)
    }
  }
}

// A visit that isn't held up has the next job of each of its rooms.
proof fn has_next_job(plan: Plan, dated: Diary, places: [Place], place: Place) {
  require dated.is_sound(plan), is_tied_set_of_one_trade(plan, places), places.has(place)
  require every other in places {
    other.step == dated.dates[other.room].size
      or (other.step > dated.dates[other.room].size and follows_on(plan, other))
  }

  claim places.has(Place { ..place, step: dated.next_step(place.room) })
  decreases place.step

  if place.step > dated.next_step(place.room) and plan.job_above(place) is some(above) {
    has_next_job(plan, dated, places, above)
  }
}

proof fn visits_stay_whole(plan: Plan, before: Diary, after: Diary, listed: [Visit], visit: Visit) {
  require has_whole_visits(plan, before.dates, listed), adds_visit(plan, before, after, visit)
  claim has_whole_visits(plan, after.dates, listed + [visit])
}

// A visit that's ready and can't start is waiting for the end of its trade's latest visit, or for
// a booking.
proof fn nothing_is_passed_over(
  plan: Plan,
  gathered: Visits,
  dated: Diary,
  listed: [Visit],
  first_day: Day,
) {
  require has_whole_visits(plan, dated.dates, listed),
    has_lost_no_time(plan, gathered, dated, listed)
  require has_nothing_before(plan, gathered, dated, first_day)
  require booked_visits.misses_none(plan, dated.dates, first_day)
  claim the_rest_wait_until(plan, gathered, dated.dates, listed, first_day)
}

// A booked visit that can't start on its day lacks either its trade or a room.
proof fn something_is_in_the_way(
  plan: Plan,
  gathered: Visits,
  dated: Diary,
  listed: [Visit],
  place: Place,
  day: Day,
) {
  require has_whole_visits(plan, dated.dates, listed),
    has_lost_no_time(plan, gathered, dated, listed)
  require booked_visits.are_well_formed(plan), plan.booking_of(place) == day
  require span_in(dated.dates, place) is none, not may_start(plan, gathered, dated, place, day)
  claim (any visit in listed {
    visit.trade == plan.job(place).trade and visit.span.last >= day
  })
    or any other: Place {
      plan.shares_visit(place, other) and not rules.is_room_ready(plan, dated.dates, other, day)
    }
}

proof fn no_time_is_lost(
  plan: Plan,
  gathered: Visits,
  before: Diary,
  after: Diary,
  listed: [Visit],
  visit: Visit,
) {
  require has_lost_no_time(plan, gathered, before, listed), adds_visit(plan, before, after, visit)
  require has_whole_visits(plan, before.dates, listed), booked_visits.are_well_formed(plan)
  require has_nothing_before(plan, gathered, before, visit.span.first)
  require may_start(plan, gathered, before, visit.places[0], visit.span.first)
  require booked_visits.misses_none(plan, before.dates, visit.span.first)
  require every place in visit.places {
    gathered.length_of(plan, place) == plan.work_days_in(visit.places)
  }

  claim has_lost_no_time(plan, gathered, after, listed + [visit])

  first_day = visit.span.first
  prove every place in visit.places {
    span_in(before.dates, place) is none
      and span_in(after.dates, place) is some(span)
      and span.last >= first_day
  }

  // The new dates make nothing ready until the visit has begun.
  prove every place: Place {
    every day: Day {
      if day <= first_day {
        rules.is_room_ready(plan, after.dates, place, day)
          == rules.is_room_ready(plan, before.dates, place, day)
      }
    }
  }

  prove every place: Place {
    every day: Day {
      if day <= first_day {
        rules.is_ready(plan, after.dates, place, day)
          == rules.is_ready(plan, before.dates, place, day)
      }
    }
  }

  // If it were sooner than an earlier visit, it would have been left waiting with its trade free.
  prove not rules.is_busy(listed, visit.trade, first_day)
  length = plan.work_days_in(visit.places)
  prove plan.booking_of(visit.places[0]) is not none
    or not rules.meets_booking(plan, visit.trade, first_day, length)
  prove every earlier in listed { earlier.span.first <= first_day }

  nothing_is_passed_over(plan, gathered, before, listed, first_day)

  now_listed = listed + [visit]
  prove rules.starts_on_time(plan, after.dates, now_listed, visit)
  prove every earlier in listed { rules.starts_on_time(plan, after.dates, now_listed, earlier) }
  prove the_rest_wait_until(plan, gathered, after.dates, now_listed, first_day)
}

spec fn undated_count(dated: Diary, jobs: [Place]) -> Int {
  jobs.count(place => span_in(dated.dates, place) is none)
}

proof fn fewer_are_left(plan: Plan, before: Diary, after: Diary, visit: Visit, jobs: [Place]) {
  require adds_visit(plan, before, after, visit), jobs.has(visit.places[0])
  claim undated_count(after, jobs) < undated_count(before, jobs)
}

// Any visit that isn't held up could start once all the work so far is over and dry.
proof fn soonest_keeps_pace(
  plan: Plan,
  gathered: Visits,
  dated: Diary,
  place: Place,
  first_day: Int,
) {
  require dated.is_sound(plan)
  require can_start(plan, dated, place, first_day),
    has_nothing_before(plan, gathered, dated, first_day)
  require booked_visits.misses_none(plan, dated.dates, first_day)
  claim if diary.fits_end_to_end(plan) and dated.keeps_pace(plan) {
    dated.can_wait_until(plan, first_day)
  }
}

spec fn visit_position(schedule: Schedule, place: Place) -> Int {
  schedule.visits.find_where(visit => visit.places.has(place)) else 0
}

proof fn visits_are_apart(schedule: Schedule, i: Int, j: Int) {
  require 0 <= i < j < schedule.visits.size
  claim not schedule.plan.shares_visit(schedule.visits[i].places[0], schedule.visits[j].places[0])
}

// Each visit afterward can be matched with a different one from before, and none with the second.
pub proof fn joining_saves_a_visit(before: Schedule, after: Schedule, first: Size, second: Size) {
  require first < second < before.visits.size
  require after.plan.joins(
    before.plan,
    before.visits[first].places[0],
    before.visits[second].places[0],
  )
  claim after.visits.size < before.visits.size

  sources = after.visits.map(visit => {
    position = visit_position(before, visit.places[0])
    if position == second { first } else { position }
  })

  prove every i, source in sources {
    0 <= source < before.visits.size
      and source != second
      and after.plan.shares_visit(after.visits[i].places[0], before.visits[source].places[0])
  } by {
    place = after.visits[i].places[0]
    prove before.plan.has_job(place)
    prove before.visits.any(visit => visit.places.has(place))
    prove before.plan.shares_visit(place, before.visits[visit_position(before, place)].places[0])
  }

  prove every j in 0..sources.size {
    every i in 0..j { sources[i] != sources[j] }
  } by {
    visits_are_apart(after, i, j)
  }

  pigeonhole_in_range(sources + [second], source => source, 0, before.visits.size)
}

// However else the same work is tied, nothing joins a booked visit. It would have to be booked for
// the same trade and day already.
pub proof fn nothing_joins_a_booking(before: Schedule, after: Schedule, one: Place, other: Place) {
  require after.plan.has_same_work(before.plan), before.plan.booking_of(one) is not none
  require after.plan.shares_visit(one, other)
  claim before.plan.shares_visit(one, other)

  prove after.visits.any(visit => visit.places.has(one))

  joined = after.visits[visit_position(after, one)]
  prove joined.places.has(one) and joined.places.has(other)
  prove after.plan.booking_of(other) == after.plan.booking_of(one)
  prove after.plan.booking_of(one) == before.plan.booking_of(one)
  prove before.plan.booking_of(other) == before.plan.booking_of(one)
  prove before.plan.job(other).trade == before.plan.job(one).trade
  prove before.visits.any(visit => visit.places.has(one))
  prove before.visits.any(visit => visit.places.has(other))
  first = before.visits[visit_position(before, one)].places[0]
  second = before.visits[visit_position(before, other)].places[0]
  prove before.plan.shares_visit(first, one) and before.plan.shares_visit(second, other)
  prove first == second
}
