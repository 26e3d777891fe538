// Works out which bookings a change to the plan would break, and the dates without them.
import ./booked_visits { Unkept }
import ./diary { span_in }
import ./mixed_trades
import ./plans { Place, Plan }
import ./schedules { Refusal, Schedule, Visit }
import ./visits { Visits }

// What a change does to the places of the jobs that were there before it.
pub type Shift =
  | unmoved
  | added(Place)
  | removed(Place)
  | swapped(Place, Place)
  | removed_room(Size)
  | swapped_rooms(Size, Size)

// That's none if the job has gone.
pub fn Shift.new_place(self, place: Place) -> Place? {
  match self {
    :added(at) if place.room == at.room and place.step >= at.step => Place {
      ..place,
      step: place.step + 1,
    }
    :removed(at) if place == at => none
    :removed(at) if place.room == at.room and place.step > at.step => Place {
      ..place,
      step: place.step - 1,
    }
    :swapped(one, other) if place == one => other
    :swapped(one, other) if place == other => one
    :removed_room(room) if place.room == room => none
    :removed_room(room) if place.room > room => Place { ..place, room: place.room - 1 }
    :swapped_rooms(one, other) if place.room == one => Place { ..place, room: other }
    :swapped_rooms(one, other) if place.room == other => Place { ..place, room: one }
    else => place
  }
}

// The changed plan still has the bookings that the change would break. `rebooked` is a job in
// the visit that the owner is booking or releasing.
pub data Change { plan: Plan, shift: Shift = :unmoved, rebooked: Place? = none }

fn Change.rebooks(self, places: [Place]) -> Bool { @rebooked is some(place) and places.has(place) }

// `broken` has the visits that lose their bookings, as they were before, in order of date.
pub data Outcome { schedule: Schedule, shift: Shift, rebooked: Place?, broken: List<Visit> }

// If this job was booked, its trade is still booked for a job on just the same days.
spec fn is_honored(before: Schedule, place: Place, after: Schedule) -> Bool {
  before.plan.booking_of(place) is none or any now: Place {
    after.plan.booking_of(now) == before.plan.booking_of(place)
      and after.plan.job(now).trade == before.plan.job(place).trade
      and span_in(after.dates, now) == span_in(before.dates, place)
  }
}

// Every booking is honored, but for those of the listed visits and of the rebooked job's.
pub spec fn loses_only(
  before: Schedule,
  after: Schedule,
  listed: [Visit],
  rebooked: Place?,
) -> Bool {
  every place: Place {
    is_honored(before, place, after)
      or (any visit in listed { visit.places.has(place) })
      or (rebooked is some(own) and before.plan.shares_visit(own, place))
  }
}

pub spec fn Outcome.names_every_loss(self, before: Schedule) -> Bool {
  loses_only(before, @schedule, @broken, @rebooked)
}

// It's the changed plan less some bookings, and lists each that's lost and only booked visits.
pub spec fn Outcome.comes_of(self, before: Schedule, change: Change) -> Bool {
  @schedule.plan.only_releases(change.plan)
    and @rebooked == change.rebooked
    and @names_every_loss(before)
    and (every visit in @broken {
      before.visits.has(visit) and before.plan.booking_of(visit.places[0]) is not none
    })
    and if @broken.is_empty() and change.only_edits() { is_still_booked(before, @schedule) }
}

pub spec fn Change.only_edits(self) -> Bool { @shift is :unmoved and @rebooked is none }

pub spec fn is_still_booked(before: Schedule, after: Schedule) -> Bool {
  every place: Place {
    before.plan.booking_of(place) is none or after.plan.booking_of(place) is not none
  }
}

// The plan has a fault that has nothing to do with which of its bookings can be kept.
pub spec fn has_fault(wanted: Plan) -> Bool {
  any plan: Plan { plan.only_releases(wanted) and schedules.has_fault(plan) }
}

pub fn Outcome.of(before: Schedule, change: Change) -> Outcome fails Refusal {
  claim if succeeds { result.comes_of(before, change) }

  // Other bookings are never a reason to refuse a change, unless it makes one.
  claim if fails { has_fault(change.plan) or change.rebooked is not none }

  gathered = Visits.of(change.plan)

  // To an owner who ties two trades together, that's more use than any circle that it would make.
  if mixed_trades.find(change.plan, gathered) is some(mixed) { fail Refusal.mixed_trades(mixed) }
  booked = before.visits.filter(
    visit => before.is_visit_booked(visit) and not change.rebooks(visit.places)
  )
  var plan = copy change.plan
  for visit in booked {
    if change.alters(before.plan, gathered, visit) {
      plan.book(visit.places.filter_map(place => change.shift.new_place(place)), none)
    }
  }

  schedule = change.without_unkept(plan)
  if change.rebooked is some(place) and schedule.is_booked(place) {
    refuse_overlap(schedule.visits[schedule.visit_index(place)], booked)
  }

  // The list is read off the new dates, so nothing can be lost without being on it.
  broken = booked.filter(visit => not is_kept(before, visit, schedule, change.shift))
  prove every visit in before.visits {
    every place in visit.places {
      is_honored(before, place, schedule)
        or broken.has(visit)
        or (change.rebooked is some(own) and before.plan.shares_visit(own, place))
    }
  }

  prove every place: Place {
    if before.plan.has_job(place) { before.visits.any(visit => visit.places.has(place)) }
  }

  prove loses_only(before, schedule, broken, change.rebooked)
  Outcome { schedule, shift: change.shift, rebooked: change.rebooked, broken }
}

// Whether the visit would have other jobs or another trade, or share out its days differently.
// `gathered` has the visits of the changed plan.
fn Change.alters(self, before: Plan, gathered: Visits, visit: Visit) -> Bool {
  first = @shift.new_place(visit.places[0]) else return true
  places = gathered.with_job(first)
  places.size != visit.places.size or any index, place in places {
    @shift.new_place(visit.places[index]) != place
      or @plan.job(place).trade != visit.trade
      or @plan.job(place).work_days != before.job(visit.places[index]).work_days
  }
}

// Releases the earliest booking that can't be kept, again and again, until the rest can be. If that
// comes to the one that's being made, it's refused.
fn Change.without_unkept(self, take wanted: Plan) -> Schedule fails Refusal {
  proved require wanted.only_releases(@plan)
  claim if succeeds { result.plan.only_releases(@plan) }
  claim if fails { has_fault(@plan) or @rebooked is not none }

  var plan = wanted
  loop {
    invariant plan.only_releases(@plan)

    return Schedule.of(copy plan) catch :unkept(unkept) {
      if @rebooks(unkept.places) { fail Refusal.unkept(unkept) }
      plan.book(unkept.places, none)
      continue
    }
  }
}

// A new booking never takes another's days, even if that one would be broken anyway.
fn refuse_overlap(visit: Visit, booked: [Visit]) fails Refusal {
  (first, last) = (visit.span.first, visit.span.last)
  for other in booked {
    if other.trade == visit.trade and other.span.first <= last and first <= other.span.last {
      fail Refusal.unkept(Unkept {
        places: visit.places,
        day: first,
        obstacle: :other_visit(other),
      })
    }
  }
}

// Each job of this booked visit still has its booking, its trade and its days.
fn is_kept(before: Schedule, visit: Visit, after: Schedule, shift: Shift) -> Bool {
  claim if result {
    every place in visit.places { is_honored(before, place, after) }
  }

  claim if result and shift is :unmoved {
    every place in visit.places {
      after.plan.booking_of(place) == before.plan.booking_of(place)
    }
  }

  for index, place in visit.places {
    invariant every seen in visit.places[..index] {
      is_honored(before, seen, after)
        and (shift is not :unmoved or after.plan.booking_of(seen) == before.plan.booking_of(seen))
    }

    now = shift.new_place(place) else return false
    (was, job) = (before.plan.job(place), after.plan.job(now))
    if job.booked != was.booked or job.trade != was.trade { return false }
    if after.span(now) != before.span(place) { return false }
    prove after.plan.booking_of(now) == before.plan.booking_of(place)
  }

  true
}

// `after` has ties that the program has chosen. They're made without asking the owner, so this
// checks that they keep every booking.
pub fn Outcome.of_harmless_ties(before: Schedule, take after: Schedule) -> Outcome {
  claim result.schedule == old after and loses_only(before, result.schedule, [], none)

  prove every place: Place {
    if before.plan.has_job(place) { before.visits.any(visit => visit.places.has(place)) }
  }

  keeps_every_booking = before.visits.all(
    visit => not before.is_visit_booked(visit) or is_kept(before, visit, after, :unmoved)
  )
  if not keeps_every_booking { panic("those ties break no booking") }
  Outcome { schedule: after, shift: :unmoved, rebooked: none, broken: [] }
}

// Swapping two rooms that are just alike gives the same plan, but is a move all the same.
pub fn Outcome.is_step_to_undo(self, before: Schedule) -> Bool {
  @schedule.plan != before.plan or @shift is :swapped_rooms(..)
}

// A change of ties that leaves every booked job booked has been made just as it was asked for.
pub proof fn nothing_is_released(before: Schedule, wanted: Plan, after: Schedule) {
  require wanted.has_same_work(before.plan)
  claim if after.plan.only_releases(wanted) and is_still_booked(before, after) {
    after.plan.has_same_work(before.plan) and every a: Place {
      every b: Place { after.plan.shares_visit(a, b) == wanted.shares_visit(a, b) }
    }
  }

  if after.plan.only_releases(wanted) and is_still_booked(before, after) {
    prove every room, lane in wanted.rooms {
      every step, job in lane.jobs { after.plan.rooms[room].jobs[step] == job }
    } by {
      place = Place { room, step }
      prove after.plan.has_job(place) and before.plan.job(place).booked == wanted.job(place).booked
      prove before.plan.booking_of(place) is none or after.plan.booking_of(place) is not none
      prove after.plan.job(place).booked == wanted.job(place).booked
    }
  }
}
