// A handover is a tie that has one room get its sink or shower back before another room's is taken
// out. It joins the fitting, or a job below it, to the removal, or a job above it.
import ./plans { Facility, Place, Plan, Room }

// `slack` counts the steps from the fitting down to `one`, and from `other` down to the removal.
pub data Handover { one: Place, other: Place, slack: Int }

// Those with the least slack come first. None has a booked job, but some may make a circle.
pub fn find(plan: Plan, facility: Facility) -> List<Handover> {
  if plan.rooms.any(room => always_has(room, facility)) { return [] }

  var found = List<Handover>()
  unbooked = plan.places().filter(place => plan.job(place).booked is none)
  removals = plan.rooms.map(room => first_removal(room, facility))
  for one in unbooked {
    fitting = last_fitting(plan.rooms[one.room], facility) else continue
    if one.step < fitting { continue }
    for other in unbooked {
      removal = removals[other.room] else continue
      if other.room == one.room or other.step > removal { continue }
      if plan.job(one).trade != plan.job(other).trade { continue }
      found.push(Handover { one, other, slack: one.step - fitting + removal - other.step })
    }
  }

  found.sorted_by(handover => handover.slack)
}

fn always_has(room: Room, facility: Facility) -> Bool {
  room.starts_with(facility) and first_removal(room, facility) is none
}

// The step at which a room loses the one that it started with.
fn first_removal(room: Room, facility: Facility) -> Size? {
  if not room.starts_with(facility) { return none }
  room.jobs.find_where(job => job.effect_on(facility).takes_out)
}

fn last_fitting(room: Room, facility: Facility) -> Size? {
  room.jobs.find_last_where(job => job.effect_on(facility).puts_in)
}
