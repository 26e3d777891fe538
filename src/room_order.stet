// Orders the rooms within one visit, by the working sinks and showers that each gains from it.
import ./plans { Facility, Place, Plan }
import ./visits { is_tied_set }

// A plumber who has one sink to fit and another to take out should fit first. The sort is stable,
// so each room's jobs stay together and in the order of their lane.
pub fn in_working_order(plan: Plan, places: [Place]) -> List<Place> {
  proved require is_tied_set(plan, places)
  claim every place: Place { result.has(place) == places.has(place) }
  claim plans.is_in_lane_order(result)
  claim is_tied_set(plan, result)

  places.sorted_by(place => {
    places.sum(other => if other.room == place.room { disruption(plan, other) } else { 0 })
  })
}

// How many fewer facilities work in the room once this job is finished and dry. Added up over a
// room's jobs in a visit, that's what the room loses by the visit.
fn disruption(plan: Plan, place: Place) -> Int {
  room = plan.rooms[place.room]
  Facility.all.sum(facility => {
    effect = plan.job(place).effect_on(facility)
    if effect is :leaves { return 0 }
    Int(room.works_before(place.step, facility)) - Int(effect.puts_in)
  })
}
