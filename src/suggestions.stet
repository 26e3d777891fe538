// Ties that would save a call-out without costing the family a day of their sink or shower,
// and without touching a booked visit.
import ./booked_visits { Unkept }
import ./circles
import ./days { Day }
import ./diary
import ./outages { Hardship }
import ./plans { Place, Plan }
import ./schedules { Schedule }

// A tie between the visits of these two jobs, and how the plan would stand after it.
pub data Suggestion { one: Place, other: Place, hardship: Hardship, last_day: Day }

spec fn may_be_refused(plan: Plan) -> Bool {
  not diary.fits_end_to_end(plan)
    or circles.has_circle(plan)
    or any unkept: Unkept { unkept.is_real(plan) }
}

// Returns the schedule with these two jobs of one trade tied, or none if that can't be carried out
// or would break a booking.
pub fn with_tie(schedule: Schedule, one: Place, other: Place) -> Schedule? {
  require schedule.plan.job(one).trade == schedule.plan.job(other).trade
  claim if result is some(tied) { tied.plan.joins(schedule.plan, one, other) }
  claim if result is none and not schedule.is_booked(one) and not schedule.is_booked(other) {
    any tied: Plan {
      tied.joins(schedule.plan, one, other) and may_be_refused(tied)
    }
  }

  if schedule.is_booked(one) or schedule.is_booked(other) { return none }
  Schedule.of(schedule.plan.with_tie(one, other)) catch refusal {
    match refusal {
      :circle(_) | :past_calendar | :unkept(_) => none
      :mixed_trades(_) => panic("both jobs have the same trade")
    }
  }
}

// The schedule with these two jobs tied, if that can be done and adds no day without.
spec fn with_harmless_tie(schedule: Schedule, one: Place, other: Place) -> Schedule? {
  plan = schedule.plan
  if not (plan.has_job(one) and plan.has_job(other)) { return none }
  if plan.job(one).trade != plan.job(other).trade { return none }
  tied = with_tie(schedule, one, other) else return none
  if outages.adds_no_day_without(schedule, tied) { tied } else { none }
}

// It adds no day without, saves a visit, and has the figures of the plan that it makes.
pub spec fn Suggestion.is_good_for(self, schedule: Schedule) -> Bool {
  with_harmless_tie(schedule, @one, @other) is some(tied)
    and tied.visits.size < schedule.visits.size
    and @hardship.sink == outages.days_without(tied, :sink)
    and @hardship.shower == outages.days_without(tied, :shower)
}

// The visits at these positions could be tied without harm, and none of the suggestions says so.
spec fn is_missed(schedule: Schedule, found: [Suggestion], first: Int, second: Int) -> Bool {
  if not 0 <= first < second < schedule.visits.size { return false }
  (one, other) = (schedule.visits[first].places[0], schedule.visits[second].places[0])
  with_harmless_tie(schedule, one, other) is not none
    and not found.any(tie => tie.one == one and tie.other == other)
}

pub spec fn misses_no_tie(schedule: Schedule, found: [Suggestion]) -> Bool {
  every i: Size {
    every j: Size { not is_missed(schedule, found, i, j) }
  }
}

pub spec fn has_no_harmless_tie(schedule: Schedule) -> Bool { misses_no_tie(schedule, []) }

// Returns every such tie. Those that leave the fewest days without come first, and then those that
// finish soonest.
pub fn suggest(schedule: Schedule) -> List<Suggestion> {
  claim every tie in result { tie.is_good_for(schedule) }
  claim misses_no_tie(schedule, result)

  limit = Hardship.of(schedule)
  var found = List<Suggestion>()
  for index, first in schedule.visits {
    invariant every i in 0..index {
      every j: Size { not is_missed(schedule, found, i, j) }
    }

    for later in index + 1..schedule.visits.size {
      invariant every tie in found { tie.is_good_for(schedule) }

      invariant every j in 0..later { not is_missed(schedule, found, index, j) }

      second = schedule.visits[later]
      if first.trade != second.trade { continue }
      (one, other) = (first.places[0], second.places[0])
      tied = with_tie(schedule, one, other) else continue
      proof schedules.joining_saves_a_visit(schedule, tied, index, later)
      hardship = Hardship.of(tied)
      last_day = tied.last_day() else panic("it has these two jobs")
      if hardship.is_within(limit) { found.push(Suggestion { one, other, hardship, last_day }) }
    }
  }

  found.sorted_by(tie => (tie.hardship.total(), tie.last_day))
}
