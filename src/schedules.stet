// Dates a plan's visits. A Schedule only exists for a plan that can be carried out, so whatever
// holds one needn't check the plan again.
part schedules_proof

import ./booked_visits { Booking, Unkept }
import ./circles { Circle, has_circle, is_stuck, splits_no_visit }
import ./days { Day, Span }
import ./diary { Diary, PastCalendar, span_in }
import ./mixed_trades { MixedTrades }
import ./plans { Place, Plan }
import ./visit_rules as rules
import ./visits { Visits, follows_on, is_tied_set_of_one_trade }

// One call-out. Its jobs are done one after another, in this order.
pub data Visit { trade: Text, places: List<Place>, span: Span }

// `dates` has the shape of the lanes. The visits are in order of their first days.
pub type Schedule {
  pub readonly plan: Plan,
  pub readonly dates: List<List<Span>>,
  pub readonly visits: List<Visit>,
}
  claim diary.keeps_lanes(@plan, @dates)
  claim diary.keeps_trades_apart(@plan, @dates)
  // No job is left without dates.
  claim every room in 0..@dates.size { @dates[room].size == @plan.rooms[room].jobs.size }
  claim rules.lists_each_job_once(@dates, @visits)
  claim every visit in @visits { rules.keeps_ties(@plan, visit) }
  claim every visit in @visits { rules.is_unbroken(@dates, visit.places, visit.span) }
  claim every visit in @visits { rules.starts_on_time(@plan, @dates, @visits, visit) }
  claim every visit in @visits { rules.is_as_booked(@plan, visit) }
  claim rules.is_in_date_order(@visits)

pub type Refusal = circle(Circle) | mixed_trades(MixedTrades) | past_calendar | unkept(Unkept)

// It has a circle, ties two trades together, or might outlast the calendar.
pub spec fn has_fault(plan: Plan) -> Bool {
  has_circle(plan)
    or (any mixed: MixedTrades { mixed.is_real(plan) })
    or not diary.fits_end_to_end(plan)
}

pub fn Schedule.of(take plan: Plan) -> Schedule fails Refusal {
  claim if succeeds { result.plan == old plan }

  // A plan is only refused for a reason that's true of it.
  claim if fails :circle(circle) { circle.is_real(old plan) }
  claim if fails :mixed_trades(mixed) { mixed.is_real(old plan) }
  claim if fails :past_calendar { not diary.fits_end_to_end(old plan) }
  claim if fails :unkept(unkept) { unkept.is_real(old plan) }

  // If it has a circle, that's the reason, whatever else is wrong with it.
  claim if has_circle(old plan) { fails :circle(_) }

  // It doesn't give up in any other way.
  claim never panics
  claim terminates

  gathered = Visits.of(plan)
  if circles.find(plan, gathered) is some(circle) { fail Refusal.circle(circle) }
  if mixed_trades.find(plan, gathered) is some(mixed) { fail Refusal.mixed_trades(mixed) }
  date_visits(plan, gathered)
}

// Dates the visit that can start soonest, again and again. The room further left wins a draw.
// Since that goes forward in time, the first booking that's missed is the earliest that can't be
// kept.
fn date_visits(take plan: Plan, gathered: Visits) -> Schedule fails Refusal {
  proved require gathered.are_tied_sets_of_one_trade(plan)
    and not has_circle(plan)
    and plan.places() returns _
  claim if succeeds { result.plan == old plan }
  claim if fails refusal {
    match refusal {
      :past_calendar => not diary.fits_end_to_end(old plan)
      :unkept(unkept) => unkept.is_real(old plan)
      :circle(_) | :mixed_trades(_) => false
    }
  }

  claim never panics
  claim terminates

  bookings = booked_visits.bookings_in(plan, gathered)
  var dated = Diary.new(plan), visits = List<Visit>()
  spec jobs = plan.places()
  loop {
    // Once every job has its dates, these three give a Schedule's claims.
    invariant dated.is_sound(plan)
    invariant has_whole_visits(plan, dated.dates, visits)
    invariant has_lost_no_time(plan, gathered, dated, visits)

    invariant if diary.fits_end_to_end(plan) { dated.keeps_pace(plan) }
    decreases undated_count(dated, jobs)

    done: List<Size> = dated.dates.map(lane => lane.size)
    unfinished = circles.first_unfinished(plan, done) else break
    soonest = soonest_visit(plan, gathered, bookings, dated, done)
    if booked_visits.next_due(bookings, dated.dates) is some(due)
        and not (soonest is some((_, day)) and day <= due.day) {
      late = gathered.with_job(due.place)
      proof something_is_in_the_way(plan, gathered, dated, visits, due.place, due.day)
      obstacle = booked_visits.obstacle_to(plan, dated.dates, visits, late, due.day)
      fail Refusal.unkept(Unkept { places: late, day: due.day, obstacle })
    }

    proof circles.only_a_circle_stops_every_room(plan, gathered, done, unfinished)
    (places, first_day) = soonest else panic("only a circle holds up every visit")
    spec before = dated
    proof soonest_keeps_pace(plan, gathered, dated, places[0], first_day)
    visit = date_visit(edit dated, plan, places, first_day) catch PastCalendar(_) {
      fail Refusal.past_calendar
    }

    proof visits_stay_whole(plan, before, dated, visits, visit)
    proof no_time_is_lost(plan, gathered, before, dated, visits, visit)
    proof fewer_are_left(plan, before, dated, visit, jobs)
    visits.push(visit)
  }

  Schedule { plan, dates: dated.dates, visits }
}

// Returns the jobs and the first day of the soonest visit that isn't held up.
fn soonest_visit(
  plan: Plan,
  gathered: Visits,
  bookings: [Booking],
  dated: Diary,
  done: [Size],
) -> (List<Place>, Int)? {
  proved require gathered.are_tied_sets_of_one_trade(plan)
    and dated.is_sound(plan)
    and splits_no_visit(plan, done)
  proved require every room, count in done { count == dated.dates[room].size }
  proved require booked_visits.are_all_in(plan, bookings) and booked_visits.are_well_formed(plan)
  claim if result is some((places, day)) {
    is_tied_set_of_one_trade(plan, places)
      and may_start(plan, gathered, dated, places[0], day)
      and every place in places { gathered.length_of(plan, place) == plan.work_days_in(places) }
  }

  claim if result is some((_, day)) { has_nothing_before(plan, gathered, dated, day) }
  claim if result is none { has_nothing_before(plan, gathered, dated, days.last_day + 1) }
  claim if result is none and has_no_booking_left(plan, dated) {
    every room in 0..done.size { is_stuck(plan, done, room) }
  }

  var soonest: (Place, Int)? = none
  for room, lane in plan.rooms {
    invariant if soonest is some((place, day)) { may_start(plan, gathered, dated, place, day) }
    invariant if soonest is none and has_no_booking_left(plan, dated) {
      every passed in 0..room { is_stuck(plan, done, passed) }
    }

    invariant every place: Place {
      every day: Day {
        if may_start(plan, gathered, dated, place, day)
            and place.room < room
            and place.step == done[place.room] {
          soonest is some((_, found)) and found <= day
        }
      }
    }

    if done[room] == lane.jobs.size or circles.hold_up(plan, gathered, done, room) is not none {
      continue
    }

    next = Place { room, step: done[room] }
    places = gathered.with_job(next)
    earliest = earliest_start(plan, dated, places)

    // Most visits are ruled out here, which saves looking through the bookings.
    if soonest is some((_, day)) and day <= earliest { continue }
    first_day = booked_visits.first_day(plan, bookings, dated.dates, places, earliest) else continue
    prove may_start(plan, gathered, dated, next, first_day)
    if soonest is some((_, day)) and day <= first_day { continue }
    soonest = (next, first_day)
  }

  prove every other: Place {
    every when: Day {
      if may_start(plan, gathered, dated, other, when) { soonest is some((_, day)) and day <= when }
    }
  } by {
    leader = gathered.with_job(other)[0]
    prove plan.shares_visit(leader, other) and not follows_on(plan, leader)
    prove may_start(plan, gathered, dated, leader, when) and leader.step == done[leader.room]
  }

  (place, day) = try soonest
  (copy gathered.with_job(place), day)
}

// The first day for a visit that isn't held up.
fn earliest_start(plan: Plan, dated: Diary, places: [Place]) -> Int {
  proved require dated.is_sound(plan) and is_tied_set_of_one_trade(plan, places)
  proved require every place in places {
    place.step == dated.dates[place.room].size
      or (place.step > dated.dates[place.room].size and follows_on(plan, place))
  }

  claim can_start(plan, dated, places[0], result)
  claim every day: Day {
    if can_start(plan, dated, places[0], day) { result <= day }
  }

  prove not follows_on(plan, places[0])
  var first_day = dated.earliest_start(plan, places[0].room)
  for index in 1..places.size {
    invariant first_day >= plan.start.day_number() and not days.is_weekend(first_day)
    invariant dated.is_free_from(plan.job(places[0]).trade, first_day)
    invariant every i in 0..index { rules.is_room_ready(plan, dated.dates, places[i], first_day) }

    invariant every day: Day {
      if can_start(plan, dated, places[0], day) { first_day <= day }
    }

    proof has_next_job(plan, dated, places, places[index])
    first_day = max(first_day, dated.earliest_start(plan, places[index].room))
  }

  first_day
}

fn date_visit(edit dated: Diary, plan: Plan, places: [Place], first_day: Int) -> Visit {
  proved require dated.is_sound(plan)
  proved require is_tied_set_of_one_trade(plan, places)
    and can_start(plan, dated, places[0], first_day)
  claim dated.is_sound(plan)
  claim if succeeds { result.places == places and result.span.first == first_day }
  claim if succeeds { adds_visit(plan, old dated, dated, result) }
  claim if (old dated).can_wait_until(plan, first_day) { succeeds and dated.keeps_pace(plan) }

  prove not follows_on(plan, places[0])
  prove rules.is_room_ready(plan, dated.dates, places[0], first_day)
  prove places[0].step == dated.dates[places[0].room].size
  var span = dated.date_next(plan, places[0].room, first_day)
  for index in 1..places.size {
    invariant dated.is_sound(plan) and span.first == first_day and span.first <= span.last
    invariant if (old dated).can_wait_until(plan, first_day) {
      dated.can_wait_until(plan, first_day)
    }

    invariant rules.is_unbroken(dated.dates, places[..index], span)
    invariant every place: Place {
      places[..index].has(place) or span_in(dated.dates, place) == span_in(old dated.dates, place)
    }

    invariant every trade: Text {
      dated.busy_until(trade)
        == if trade == plan.job(places[0]).trade {
          some(span.last)
        } else {
          (old dated).busy_until(trade)
        }
    }

    place = places[index]
    prove not places[..index].has(place)
    prove span_in(dated.dates, place) is none
    prove rules.is_room_ready(plan, old dated.dates, place, first_day)
    prove if follows_on(plan, place) and plan.job_above(place) is some(above) {
      places[..index].has(above)
    }

    prove if plan.job_above(place) is some(above) {
      span_in(dated.dates, above) is some(before)
        and before.last + plan.job(above).drying_days <= span.last
    }

    prove place.step == dated.dates[place.room].size
    spec previous = span.last
    prove dated.earliest_start(plan, place.room) == days.work_day_from(previous + 1)
    span.last = dated.date_next(plan, place.room, first_day).last
    prove span_in(dated.dates, place) is some(added)
      and days.is_next_work_day(previous, added.first)
      and added.first <= added.last
      and added.last == span.last
  }

  Visit { trade: plan.job(places[0]).trade, places, span }
}

// The days from a job's first day of work to its last.
pub fn Schedule.span(self, place: Place) -> Span { @dates[place.room][place.step] }

pub fn Schedule.is_booked(self, place: Place) -> Bool { @plan.job(place).booked is not none }

// A visit's jobs are all booked alike.
pub fn Schedule.is_visit_booked(self, visit: Visit) -> Bool { @is_booked(visit.places[0]) }

// The last day of a job's work or drying.
pub fn Schedule.finish_day(self, place: Place) -> Day {
  @span(place).last + @plan.job(place).drying_days
}

// The day on which everything is done and dry, or none if there are no jobs.
pub fn Schedule.last_day(self) -> Day? {
  claim every place: Place {
    if @plan.has_job(place) {
      result is some(day) and @span(place).last + @plan.job(place).drying_days <= day
    }
  }

  claim if result is some(day) {
    any place: Place {
      @plan.has_job(place) and @span(place).last + @plan.job(place).drying_days == day
    }
  }

  @plan.places().map(place => @finish_day(place)).max()
}

// The position in `visits` of the one that has this job.
pub fn Schedule.visit_index(self, place: Place) -> Size {
  @visits.find_where(visit => visit.places.has(place)) else panic("every job is in a visit")
}
