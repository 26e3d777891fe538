// Gathers jobs into visits, and works out which visits wait for which.
import ./plans { Facility, Place, Plan }

// The jobs of each visit are in the order in which they're done. `visit_at` has the shape of the
// lanes, and gives each job's position in `members`.
pub type Visits { pub readonly members: List<List<Place>>, visit_at: List<List<Size>> }

// Two jobs of different trades are tied.
pub data MixedTrades { one: Place, other: Place }

// In this room's lane, the job at `later` has to wait for the one at `earlier`.
pub data Wait { room: Size, earlier: Size, later: Size }

// The later job of each wait shares a visit with the earlier job of the next, and the last leads
// back to the first.
pub data Circle { waits: List<Wait> }

pub fn Visits.of(plan: Plan) -> Visits {
  var members = List<List<Place>>(), visit_of_tie = Map<Int, Size>()
  var visit_at = List.filled(plan.rooms.size, List<Size>())
  for place in plan.places() {
    job = plan.job(place)
    visit = if job.tie is some(tie) {
      visit_of_tie.get_or_insert(tie, members.size)
    } else {
      members.size
    }

    if visit == members.size { members.push([]) }
    if members[visit].first() is some(first) and plan.job(first).trade != job.trade {
      fail MixedTrades { one: first, other: place }
    }

    members[visit].push(place)
    visit_at[place.room].push(visit)
  }

  for edit places in members {
    if places.size > 1 { places = in_working_order(plan, places) }
  }

  Visits { members, visit_at }
}

// A plumber who has one sink to fit and another to take out should fit first. The sort is stable,
// so each room's jobs stay together and in the order of their lane.
fn in_working_order(plan: Plan, places: [Place]) -> List<Place> {
  places.sorted_by(place => {
    places.sum(other => if other.room == place.room { disruption(plan, other) } else { 0 })
  })
}

// The number of facilities that a job takes out, less the number that it puts in.
fn disruption(plan: Plan, place: Place) -> Int {
  job = plan.job(place)
  Facility.all.count(facility => job.effect_on(facility).takes_out)
    - Facility.all.count(facility => job.effect_on(facility).puts_in)
}

// The jobs that share a visit with this one, including itself.
pub fn Visits.with_job(self, place: Place) -> [Place] {
  @members[@visit_at[place.room][place.step]]
}

// Returns what holds up the visit of a room's next job, given how many jobs each lane has had. A
// job needn't wait for one in its own visit, unless that has to dry.
pub fn Visits.hold_up(self, plan: Plan, done: [Size], room: Size) -> Wait? {
  for place in @with_job(Place { room, step: done[room] }) {
    if place.step == done[place.room] { continue }
    lane = @visit_at[place.room]
    follows_on = lane[place.step - 1] == lane[place.step]
      and plan.rooms[place.room].jobs[place.step - 1].drying_days == 0
    if not follows_on {
      return Wait { room: place.room, earlier: done[place.room], later: place.step }
    }
  }

  none
}

// When every unfinished room is held up, following the waits from any of them comes round again.
pub fn Visits.circle_from(self, plan: Plan, done: [Size], stuck_room: Size) -> Circle {
  var waits = List<Wait>(), room = stuck_room
  loop {
    wait = @hold_up(plan, done, room) else panic("every unfinished room is held up")
    if waits.find_where(seen => seen.room == wait.room) is some(first) {
      return Circle { waits: [wait] + waits[first + 1..].reversed() }
    }

    waits.push(wait)
    room = wait.room
  }
}
