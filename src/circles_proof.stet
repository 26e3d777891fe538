// Why a plan has no circle exactly when all of its visits can be crossed off.
part of circles

spec fn is_done(done: [Size], place: Place) -> Bool {
  place.room < done.size and place.step < done[place.room]
}

// It's the next job of its room, and nothing holds up its visit.
spec fn is_free(plan: Plan, done: [Size], next: Place) -> Bool {
  done.get(next.room) == next.step and not is_stuck(plan, done, next.room)
}

// That job's visit has been done, and nothing else has.
spec fn crosses_off(plan: Plan, before: [Size], after: [Size], next: Place) -> Bool {
  after.size == before.size and every place: Place {
    is_done(after, place) == (is_done(before, place) or plan.shares_visit(next, place))
  }
}

spec fn has_advanced(plan: Plan, before: [Size], after: [Size]) -> Bool {
  (every place: Place { is_done(after, place) or not is_done(before, place) })
    and any place: Place {
      plan.has_job(place) and is_done(after, place) and not is_done(before, place)
    }
}

spec fn Circle.is_untouched(self, done: [Size]) -> Bool {
  every wait in @waits { not is_done(done, wait.later_job()) }
}

spec fn enters_no_circle(plan: Plan, done: [Size]) -> Bool {
  every circle: Circle {
    if circle.is_real(plan) { circle.is_untouched(done) }
  }
}

proof fn crossing_off_enters_no_circle(plan: Plan, before: [Size], after: [Size], next: Place) {
  require splits_no_visit(plan, before), enters_no_circle(plan, before)
  require is_free(plan, before, next), crosses_off(plan, before, after, next)
  claim splits_no_visit(plan, after) and enters_no_circle(plan, after)
  claim has_advanced(plan, before, after)

  prove every circle: Circle {
    if circle.is_real(plan) { circle.is_untouched(after) }
  } by {
    prove every index in 0..circle.waits.size {
      not plan.shares_visit(next, circle.waits[index].later_job())
    } by {
      a_circle_holds_up_its_visits(plan, before, next, circle, index)
    }
  }
}

// Each waits for a job of the one before it, which isn't done either.
proof fn a_circle_holds_up_its_visits(
  plan: Plan,
  done: [Size],
  next: Place,
  circle: Circle,
  index: Int,
) {
  require splits_no_visit(plan, done), is_free(plan, done, next)
  require circle.is_real(plan), circle.is_untouched(done), 0 <= index < circle.waits.size
  claim not plan.shares_visit(next, circle.waits[index].later_job())

  previous = circle.waits[if index > 0 { index - 1 } else { circle.waits.size - 1 }]
  prove plan.shares_visit(previous.later_job(), circle.waits[index].earlier_job())
}

pub proof fn only_a_circle_stops_every_room(
  plan: Plan,
  gathered: Visits,
  done: [Size],
  unfinished: Size,
) {
  require gathered.are_tied_sets(plan), splits_no_visit(plan, done)
  require unfinished < done.size, done[unfinished] < plan.rooms[unfinished].jobs.size
  claim has_circle(plan) or any room in 0..done.size { not is_stuck(plan, done, room) }

  if every room in 0..done.size { is_stuck(plan, done, room) } {
    prove circle_from(plan, gathered, done, unfinished) returns _
    circle = circle_from(plan, gathered, done, unfinished)
    prove circle.is_real(plan)
  }
}
