// A slow model of dating a plan with bookings, which lives through it a day at a time. It's written
// from the rules alone, and calls none of the code that dates a plan.
import ./by_hand { is_weekday }
import ./plans { Place, Plan, Room }
import ./samples { at }

// `worked` has each job's working days. If a booking is missed, it stops there.
pub data Lived { worked: Map<Place, List<Int>>, missed: List<Place>? }

// The jobs of each visit in working order, starting with the visits that have a room furthest left.
pub fn visits_of(plan: Plan) -> List<List<Place>> {
  var visits = List<List<Place>>()
  for place in plan.places() {
    tie = plan.job(place).tie
    if tie is not none and visits.find_where(visit => plan.job(visit[0]).tie == tie) is some(i) {
      visits[i].push(place)
    } else {
      visits.push([place])
    }
  }

  visits.map(visit => visit.sorted_by(place => {
    steps = visit.filter(other => other.room == place.room).map(other => other.step)
    room = plan.rooms[place.room]
    working_after(room, steps[0]) - working_after(room, steps[steps.size - 1] + 1)
  }))
}

// How many of its sink and shower a room has working after its first so many jobs.
fn working_after(room: Room, jobs: Size) -> Int {
  var has_sink = room.has_sink, has_shower = room.has_shower
  for job in room.jobs[..jobs] {
    if job.sink is not :leaves { has_sink = job.sink is not :removes }
    if job.shower is not :leaves { has_shower = job.shower is not :removes }
  }

  Int(has_sink) + Int(has_shower)
}

// The working days that each of a visit's jobs gets, if it starts on that day.
pub fn laid_out(plan: Plan, visit: [Place], first: Int) -> List<List<Int>> {
  var day = first, found = List<List<Int>>()
  for place in visit {
    var taken = List<Int>()
    while taken.size < plan.job(place).work_days {
      if is_weekday(day) { taken.push(day) }
      day += 1
    }

    found.push(taken)
  }

  found
}

fn days_of(plan: Plan, visit: [Place], first: Int) -> List<Int> {
  laid_out(plan, visit, first).flat_map(taken => taken)
}

pub fn booked_for(plan: Plan, visit: [Place]) -> Int? {
  (try plan.job(visit[0]).booked).day_number()
}

// Whether this visit would share a day with another of its trade that's booked.
pub fn meets_a_booking(plan: Plan, visit: [Place], first: Int) -> Bool {
  visits_of(plan).any(other => {
    other != visit
      and plan.job(other[0]).trade == plan.job(visit[0]).trade
      and booked_for(plan, other) is some(day)
      and days_of(plan, other, day).any(taken => days_of(plan, visit, first).has(taken))
  })
}

fn Lived.is_free(self, plan: Plan, visit: [Place], day: Int) -> Bool {
  are_rooms_ready = visit.filter(place => place.step > 0).all(place => {
    above = at(place.room, place.step - 1)
    visit.has(above)
      or (@worked.get(above) is some(taken)
        and taken[taken.size - 1] + plan.job(above).drying_days < day)
  })

  day >= plan.start.day_number()
    and is_weekday(day)
    and are_rooms_ready
    and not @worked.any(
      (place, taken) => plan.job(place).trade == plan.job(visit[0]).trade and taken.has(day)
    )
}

// The plan mustn't have a circle.
pub fn live_through(plan: Plan) -> Lived {
  var left = visits_of(plan), lived = Lived { worked: Map(), missed: none }
  var day: Int = plan.start.day_number()
  for visit in left { day = min(day, booked_for(plan, visit) else day) }
  while not left.is_empty() {
    for visit in left {
      booked = booked_for(plan, visit)
      is_free = lived.is_free(plan, visit, day)
      if booked == day and not is_free { return Lived { ..lived, missed: visit } }
      if booked == day or (booked is none and is_free and not meets_a_booking(plan, visit, day)) {
        for index, taken in laid_out(plan, visit, day) { lived.worked[visit[index]] = taken }
      }
    }

    left.retain(visit => not lived.worked.has(visit[0]))
    day += 1
  }

  lived
}

// The first and last days of a job's work.
pub fn Lived.ends(self, place: Place) -> (Int, Int) {
  taken = @worked.get(place) else panic("it has no dates")
  (taken[0], taken[taken.size - 1])
}
