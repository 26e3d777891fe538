// Each edit that the owner can make by hand, as the changed plan and where its jobs have gone.
// Whether that plan can be carried out, and which bookings it keeps, is for `changes` to say.
import time
import ./changes { Change }
import ./plans { Job, Place, Plan, Room }
import ./schedules { Schedule }

pub fn add_job(before: Plan, place: Place, job: Job) -> Change {
  var plan = copy before
  plan.rooms[place.room].jobs.insert(place.step, job)
  Change { plan, shift: :added(place) }
}

pub fn replace_job(before: Plan, place: Place, job: Job) -> Change {
  var plan = copy before
  plan.replace_job(place, job)
  Change { plan }
}

// The job changes places with the one at that step of its lane.
pub fn move_job(before: Plan, place: Place, step: Size) -> Change {
  var plan = copy before
  plan.rooms[place.room].jobs.swap(place.step, step)
  Change { plan, shift: :swapped(place, Place { ..place, step }) }
}

pub fn remove_job(before: Plan, place: Place) -> Change {
  var plan = copy before
  plan.remove_job(place)
  Change { plan, shift: :removed(place) }
}

// It goes to the right of the others.
pub fn add_room(before: Plan, room: Room) -> Change {
  var plan = copy before
  plan.rooms.push(room)
  Change { plan }
}

// The room keeps the jobs that it had.
pub fn replace_room(before: Plan, index: Size, room: Room) -> Change {
  var plan = copy before
  plan.rooms[index] = Room { ..room, jobs: before.rooms[index].jobs }
  Change { plan }
}

pub fn swap_rooms(before: Plan, one: Size, other: Size) -> Change {
  var plan = copy before
  plan.rooms.swap(one, other)
  Change { plan, shift: :swapped_rooms(one, other) }
}

pub fn remove_room(before: Plan, index: Size) -> Change {
  var plan = copy before
  plan.remove_room(index)
  Change { plan, shift: :removed_room(index) }
}

pub fn set_start(before: Plan, start: time.Date) -> Change {
  Change { plan: Plan { ..before, start } }
}

pub fn tie(before: Plan, one: Place, other: Place) -> Change {
  Change { plan: before.with_tie(one, other) }
}

pub fn untie(before: Plan, place: Place) -> Change {
  var plan = copy before
  plan.untie(place)
  Change { plan }
}

// Books this job's whole visit for that date, or releases it if that's none.
pub fn book(before: Schedule, place: Place, date: time.Date?) -> Change {
  var plan = copy before.plan
  plan.book(before.visits[before.visit_index(place)].places, date)
  Change { plan, rebooked: place }
}
