// Gathers jobs into visits, by their ties.
import ./plans { Place, Plan }
import ./room_order

// The jobs of each visit are in the order in which they're done. `visit_at` has the shape of the
// lanes, and gives each job's position in `members`.
pub type Visits { pub readonly members: List<List<Place>>, visit_at: List<List<Size>> }

// These are a job and all that are tied to it, each once.
pub spec fn is_tied_set(plan: Plan, places: [Place]) -> Bool {
  places.size > 0
    and plans.is_in_lane_order(places)
    and (every place in places { plan.shares_visit(places[0], place) })
    and every place: Place {
      if plan.shares_visit(places[0], place) { places.has(place) }
    }
}

pub spec fn is_tied_set_of_one_trade(plan: Plan, places: [Place]) -> Bool {
  is_tied_set(plan, places)
    and every place in places { plan.job(place).trade == plan.job(places[0]).trade }
}

// The job above this one is in the same visit, and needs no time to dry.
pub spec fn follows_on(plan: Plan, place: Place) -> Bool {
  plan.job_above(place) is some(above)
    and plan.shares_visit(above, place)
    and plan.job(above).drying_days == 0
}

spec fn index_in(visit_at: [List<Size>], place: Place) -> Size? {
  if place.room < visit_at.size and place.step < visit_at[place.room].size {
    visit_at[place.room][place.step]
  } else {
    none
  }
}

// Every job is in a tied set, and `visit_at` says which.
pub spec fn Visits.are_tied_sets(self, plan: Plan) -> Bool {
  (every place: Place {
    if plan.has_job(place) {
      index_in(@visit_at, place) is some(index)
        and index < @members.size
        and @members[index].has(place)
    }
  })
    and every index, places in @members {
      is_tied_set(plan, places) and every place in places { index_in(@visit_at, place) == index }
    }
}

pub spec fn Visits.are_tied_sets_of_one_trade(self, plan: Plan) -> Bool {
  @are_tied_sets(plan) and every places in @members { is_tied_set_of_one_trade(plan, places) }
}

// The working days in this job's visit.
pub spec fn Visits.length_of(self, plan: Plan, place: Place) -> Int {
  index = index_in(@visit_at, place) else return 0
  if index < @members.size { plan.work_days_in(@members[index]) } else { 0 }
}

pub fn Visits.of(plan: Plan) -> Visits {
  claim result.are_tied_sets(plan)
  claim plan.places() returns _

  var members = List<List<Place>>(), visit_of_tie = Map<Int, Size>()
  var visit_at = List.filled(plan.rooms.size, List<Size>())
  all = plan.places()
  for count, place in all {
    invariant visit_at.size == plan.rooms.size
    invariant every i, seen in all { (seen.step < visit_at[seen.room].size) == (i < count) }
    invariant every seen: Place {
      if index_in(visit_at, seen) is some(index) {
        plan.has_job(seen)
          and index < members.size
          and members[index].has(seen)
          and if plan.job(seen).tie is some(tie) { visit_of_tie.get(tie) == index }
      }
    }

    invariant every places in members { places.size > 0 and plans.is_in_lane_order(places) }
    invariant every index, places in members {
      every seen in places {
        index_in(visit_at, seen) == index and plan.shares_visit(places[0], seen)
      }
    }

    invariant every tie, index in visit_of_tie {
      index < members.size and plan.job(members[index][0]).tie == tie
    }

    spec next = Place { room: place.room, step: visit_at[place.room].size }
    prove all.has(next)
    prove next == place
    job = plan.job(place)
    visit = if job.tie is some(tie) {
      visit_of_tie.get_or_insert(tie, members.size)
    } else {
      members.size
    }

    if visit == members.size { members.push([]) }
    members[visit].push(place)
    visit_at[place.room].push(visit)
  }

  spec unordered = members
  prove every places in unordered { is_tied_set(plan, places) }
  for edit places in members {
    invariant members.size == unordered.size
    invariant every index, listed in members {
      is_tied_set(plan, listed)
        and every place: Place { listed.has(place) == unordered[index].has(place) }
    }

    if places.size > 1 { places = room_order.in_working_order(plan, places) }
  }

  Visits { members, visit_at }
}

// The job needn't wait for the one above it.
pub fn Visits.can_follow_on(self, plan: Plan, place: Place) -> Bool {
  proved require @are_tied_sets(plan) and plan.has_job(place) and place.step > 0
  claim result == follows_on(plan, place)

  lane = @visit_at[place.room]
  lane[place.step - 1] == lane[place.step]
    and plan.rooms[place.room].jobs[place.step - 1].drying_days == 0
}

// The jobs that share a visit with this one, including itself.
pub fn Visits.with_job(self, place: Place) -> [Place] {
  @members[@visit_at[place.room][place.step]]
}
