// Works out which bookings a change to the plan would break, and the dates without them.
import ./plans { Place, Plan }
import ./schedules { Refusal, Schedule, Visit }
import ./visits { Visits }

// What a change does to the places of the jobs that were there before it.
pub type Shift =
  | unmoved
  | added(Place)
  | removed(Place)
  | swapped(Place, Place)
  | removed_room(Size)

// That's none if the job has gone.
pub fn Shift.new_place(self, place: Place) -> Place? {
  match self {
    :added(at) if place.room == at.room and place.step >= at.step => Place {
      ..place,
      step: place.step + 1,
    }
    :removed(at) if place == at => none
    :removed(at) if place.room == at.room and place.step > at.step => Place {
      ..place,
      step: place.step - 1,
    }
    :swapped(one, other) if place == one => other
    :swapped(one, other) if place == other => one
    :removed_room(room) if place.room == room => none
    :removed_room(room) if place.room > room => Place { ..place, room: place.room - 1 }
    else => place
  }
}

// The changed plan still has the bookings that the change would break.
pub data Change { plan: Plan, shift: Shift = :unmoved }

// `broken` has the visits that lose their bookings, as they were before, in order of date.
pub data Outcome { schedule: Schedule, shift: Shift, broken: List<Visit> }

pub fn Outcome.of(before: Schedule, change: Change) -> Outcome fails Refusal {
  grouped = Visits.of(change.plan) catch mixed { fail Refusal.mixed_trades(mixed) }
  booked = before.visits.filter(visit => before.is_booked(visit.places[0]))
  var plan = copy change.plan
  for visit in booked {
    if change.alters(before.plan, grouped, visit) {
      plan.book(visit.places.filter_map(place => change.shift.new_place(place)), none)
    }
  }

  // The list is read off the new dates, so nothing can be lost without being on it.
  schedule = without_unkept(plan)
  broken = booked.filter(visit => {
    not visit.places.all(place => is_kept(before, place, schedule, change.shift.new_place(place)))
  })

  Outcome { schedule, shift: change.shift, broken }
}

// Whether the visit would have other jobs or another trade, or share out its days differently.
// `grouped` has the visits of the changed plan.
fn Change.alters(self, before: Plan, grouped: Visits, visit: Visit) -> Bool {
  first = @shift.new_place(visit.places[0]) else return true
  places = grouped.with_job(first)
  places.size != visit.places.size or any index, place in places {
    @shift.new_place(visit.places[index]) != place
      or @plan.job(place).trade != visit.trade
      or @plan.job(place).work_days != before.job(visit.places[index]).work_days
  }
}

// Releases the earliest booking that can't be kept, again and again, until the rest can be.
fn without_unkept(take wanted: Plan) -> Schedule fails Refusal {
  var plan = wanted
  loop {
    return Schedule.of(copy plan) catch :unkept(unkept) {
      plan.book(unkept.places, none)
      continue
    }
  }
}

fn is_kept(before: Schedule, place: Place, after: Schedule, new_place: Place?) -> Bool {
  now = new_place else return false
  after.plan.job(now).booked == before.plan.job(place).booked
    and after.plan.job(now).trade == before.plan.job(place).trade
    and after.span(now) == before.span(place)
}
