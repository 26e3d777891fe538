// Works out which visits wait for which, and finds those that would wait for each other.
part circles_proof

import ./plans { Place, Plan }
import ./visits { Visits, follows_on }

// In this room's lane, the job at `later` has to wait for the one at `earlier`.
pub data Wait { room: Size, earlier: Size, later: Size }

// The later job of each wait shares a visit with the earlier job of the next, and the last leads
// back to the first.
pub data Circle { waits: List<Wait> }

pub spec fn Wait.earlier_job(self) -> Place { Place { room: @room, step: @earlier } }

pub spec fn Wait.later_job(self) -> Place { Place { room: @room, step: @later } }

// The later job's visit can't start until the earlier job is over.
pub spec fn Wait.is_real(self, plan: Plan) -> Bool {
  @earlier < @later and plan.has_job(@later_job()) and not follows_on(plan, @later_job())
}

pub spec fn Circle.is_real(self, plan: Plan) -> Bool {
  @waits.size > 0 and every index, wait in @waits {
    next = @waits[if index + 1 < @waits.size { index + 1 } else { 0 }]
    wait.is_real(plan) and plan.shares_visit(wait.later_job(), next.earlier_job())
  }
}

pub spec fn has_circle(plan: Plan) -> Bool {
  any circle: Circle { circle.is_real(plan) }
}

// With this many jobs done in each lane, every visit is either over or not begun.
pub spec fn splits_no_visit(plan: Plan, done: [Size]) -> Bool {
  done.size == plan.rooms.size and every one: Place {
    every other: Place {
      if plan.shares_visit(one, other) {
        (one.step < done[one.room]) == (other.step < done[other.room])
      }
    }
  }
}

// The room has no job left, or its next one is tied to a job whose turn hasn't come.
pub spec fn is_stuck(plan: Plan, done: [Size], room: Size) -> Bool {
  step = done.get(room) else return true
  next = Place { room, step }
  not plan.has_job(next) or any place: Place {
    plan.shares_visit(next, place)
      and done.get(place.room) != place.step
      and not follows_on(plan, place)
  }
}

// Returns what holds up the visit of a room's next job, given how many jobs each lane has had. A
// job needn't wait for one in its own visit, unless that has to dry.
pub fn hold_up(plan: Plan, gathered: Visits, done: [Size], room: Size) -> Wait? {
  proved require gathered.are_tied_sets(plan) and splits_no_visit(plan, done)
  proved require room < done.size and done[room] < plan.rooms[room].jobs.size
  spec next = Place { room, step: done[room] }
  claim (result is not none) == is_stuck(plan, done, room)
  claim if result is some(wait) {
    wait.is_real(plan)
      and plan.shares_visit(next, wait.later_job())
      and wait.earlier == done[wait.room]
  }

  places = gathered.with_job(Place { room, step: done[room] })
  prove every place: Place { places.has(place) == plan.shares_visit(next, place) }
  for place in places {
    if place.step == done[place.room] { continue }
    prove plan.shares_visit(next, place) and place.step > done[place.room]
    if not gathered.can_follow_on(plan, place) {
      return Wait { room: place.room, earlier: done[place.room], later: place.step }
    }
  }

  none
}

// Crosses off visits that aren't held up, until none is left or none can go.
pub fn find(plan: Plan, gathered: Visits) -> Circle? {
  proved require gathered.are_tied_sets(plan) and plan.places() returns _
  claim if result is some(circle) { circle.is_real(plan) } else { not has_circle(plan) }

  var done = List.filled(plan.rooms.size, Size(0))
  spec jobs = plan.places()
  while first_unfinished(plan, done) is some(unfinished) {
    // No visit in a circle is ever crossed off, so there's none if they all are.
    invariant splits_no_visit(plan, done) and enters_no_circle(plan, done)
    decreases jobs.count(place => not is_done(done, place))

    if not sweep(plan, gathered, edit done) { return circle_from(plan, gathered, done, unfinished) }
  }

  none
}

pub fn first_unfinished(plan: Plan, done: [Size]) -> Size? {
  proved require done.size == plan.rooms.size
  claim if result is some(room) {
    room < done.size and done[room] < plan.rooms[room].jobs.size
  } else {
    every room, lane in plan.rooms { done[room] >= lane.jobs.size }
  }

  for room, lane in plan.rooms {
    if done[room] < lane.jobs.size { return room }
  }

  none
}

// Crosses off the next visit of each room that isn't held up. Returns whether there was any.
fn sweep(plan: Plan, gathered: Visits, edit done: List<Size>) -> Bool {
  proved require gathered.are_tied_sets(plan)
  proved require splits_no_visit(plan, done) and enters_no_circle(plan, done)
  claim splits_no_visit(plan, done) and enters_no_circle(plan, done)
  claim if result {
    has_advanced(plan, old done, done)
  } else {
    done == old done and every room in 0..done.size { is_stuck(plan, done, room) }
  }

  var has_moved = false
  for room, lane in plan.rooms {
    invariant if has_moved {
      has_advanced(plan, old done, done)
    } else {
      done == old done and every passed in 0..room { is_stuck(plan, done, passed) }
    }

    if done[room] >= lane.jobs.size or hold_up(plan, gathered, done, room) is not none { continue }
    next = Place { room, step: done[room] }
    spec before = done
    cross_off(plan, gathered, edit done, next)
    proof crossing_off_enters_no_circle(plan, before, done, next)
    has_moved = true
  }

  has_moved
}

fn cross_off(plan: Plan, gathered: Visits, edit done: List<Size>, next: Place) {
  proved require gathered.are_tied_sets(plan)
    and splits_no_visit(plan, done)
    and is_free(plan, done, next)
  claim crosses_off(plan, old done, done, next)

  places = gathered.with_job(next)
  prove every place: Place { places.has(place) == plan.shares_visit(next, place) }
  for index, place in places {
    invariant done.size == plan.rooms.size
    invariant every other: Place {
      is_done(done, other) == (is_done(old done, other) or places[..index].has(other))
    }

    prove not places[..index].has(place) and not is_done(old done, place)
    prove if follows_on(plan, place) and plan.job_above(place) is some(above) {
      places[..index].has(above) and is_done(done, above)
    }

    prove place.step == done[place.room]
    done[place.room] += 1
  }
}

// When every unfinished room is held up, following the waits from any of them comes round again.
fn circle_from(plan: Plan, gathered: Visits, done: [Size], stuck_room: Size) -> Circle {
  proved require gathered.are_tied_sets(plan) and splits_no_visit(plan, done)
  proved require stuck_room < done.size and done[stuck_room] < plan.rooms[stuck_room].jobs.size
  proved require every room in 0..done.size { is_stuck(plan, done, room) }
  claim result.is_real(plan)
  claim never panics
  claim terminates

  var waits = List<Wait>(), room = stuck_room
  loop {
    invariant every seen in waits { seen.is_real(plan) and seen.earlier == done[seen.room] }
    invariant every i in 1..waits.size {
      plan.shares_visit(waits[i].later_job(), waits[i - 1].earlier_job())
    }

    invariant waits.is_empty() or waits[waits.size - 1].room == room
    decreases done.size - waits.size

    wait = hold_up(plan, gathered, done, room) else panic("every unfinished room is held up")
    if waits.find_where(seen => seen.room == wait.room) is some(first) {
      return Circle { waits: [wait] + waits[first + 1..].reversed() }
    }

    proof pigeonhole_in_range(waits + [wait], seen => Int(seen.room), 0, done.size)
    waits.push(wait)
    room = wait.room
  }
}
