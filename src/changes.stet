// Works out which bookings a change to the plan would break, and the dates without them.
import time
import ./booked_visits { Unkept }
import ./plans { Place, Plan }
import ./schedules { Refusal, Schedule, Visit }
import ./visits { Visits }

// What a change does to the places of the jobs that were there before it.
pub type Shift =
  | unmoved
  | added(Place)
  | removed(Place)
  | swapped(Place, Place)
  | removed_room(Size)

// That's none if the job has gone.
pub fn Shift.new_place(self, place: Place) -> Place? {
  match self {
    :added(at) if place.room == at.room and place.step >= at.step => Place {
      ..place,
      step: place.step + 1,
    }
    :removed(at) if place == at => none
    :removed(at) if place.room == at.room and place.step > at.step => Place {
      ..place,
      step: place.step - 1,
    }
    :swapped(one, other) if place == one => other
    :swapped(one, other) if place == other => one
    :removed_room(room) if place.room == room => none
    :removed_room(room) if place.room > room => Place { ..place, room: place.room - 1 }
    else => place
  }
}

// The changed plan still has the bookings that the change would break. `rebooked` is a job in
// the visit that the owner is booking or releasing.
pub data Change { plan: Plan, shift: Shift = :unmoved, rebooked: Place? = none }

// Books this job's whole visit for that date, or releases it if that's none.
pub fn Change.booking(before: Schedule, place: Place, date: time.Date?) -> Change {
  var plan = copy before.plan
  plan.book(before.visits[before.visit_index(place)].places, date)
  Change { plan, rebooked: place }
}

fn Change.rebooks(self, places: [Place]) -> Bool { @rebooked is some(place) and places.has(place) }

// `broken` has the visits that lose their bookings, as they were before, in order of date.
pub data Outcome { schedule: Schedule, shift: Shift, broken: List<Visit> }

pub fn Outcome.of(before: Schedule, change: Change) -> Outcome fails Refusal {
  grouped = Visits.of(change.plan) catch mixed { fail Refusal.mixed_trades(mixed) }
  booked = before.visits.filter(
    visit => before.is_booked(visit.places[0]) and not change.rebooks(visit.places)
  )
  var plan = copy change.plan
  for visit in booked {
    if change.alters(before.plan, grouped, visit) {
      plan.book(visit.places.filter_map(place => change.shift.new_place(place)), none)
    }
  }

  schedule = change.without_unkept(plan)
  if change.rebooked is some(place) and schedule.is_booked(place) {
    refuse_overlap(schedule.visits[schedule.visit_index(place)], booked)
  }

  // The list is read off the new dates, so nothing can be lost without being on it.
  broken = booked.filter(visit => {
    not visit.places.all(place => is_kept(before, place, schedule, change.shift.new_place(place)))
  })

  Outcome { schedule, shift: change.shift, broken }
}

// Whether the visit would have other jobs or another trade, or share out its days differently.
// `grouped` has the visits of the changed plan.
fn Change.alters(self, before: Plan, grouped: Visits, visit: Visit) -> Bool {
  first = @shift.new_place(visit.places[0]) else return true
  places = grouped.with_job(first)
  places.size != visit.places.size or any index, place in places {
    @shift.new_place(visit.places[index]) != place
      or @plan.job(place).trade != visit.trade
      or @plan.job(place).work_days != before.job(visit.places[index]).work_days
  }
}

// Releases the earliest booking that can't be kept, again and again, until the rest can be. If that
// comes to the one that's being made, it's refused.
fn Change.without_unkept(self, take wanted: Plan) -> Schedule fails Refusal {
  var plan = wanted
  loop {
    return Schedule.of(copy plan) catch :unkept(unkept) {
      if @rebooks(unkept.places) { fail Refusal.unkept(unkept) }
      plan.book(unkept.places, none)
      continue
    }
  }
}

// A new booking never takes another's days, even if that one would be broken anyway.
fn refuse_overlap(visit: Visit, booked: [Visit]) fails Refusal {
  (first, last) = (visit.span.first, visit.span.last)
  for other in booked {
    if other.trade == visit.trade and other.span.first <= last and first <= other.span.last {
      fail Refusal.unkept(Unkept {
        places: visit.places,
        day: first,
        obstacle: :other_visit(other),
      })
    }
  }
}

fn is_kept(before: Schedule, place: Place, after: Schedule, new_place: Place?) -> Bool {
  now = new_place else return false
  after.plan.job(now).booked == before.plan.job(place).booked
    and after.plan.job(now).trade == before.plan.job(place).trade
    and after.span(now) == before.span(place)
}
