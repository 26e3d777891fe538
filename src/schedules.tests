import time
import ./by_hand
import ./circles { Wait }
import ./samples { DrawnBookings, DrawnPlan, DrawnRing, at, january, job, plan_of, refusal_of }

// Each visit's trade, with its first and last days of January.
fn dated(plan: Plan) -> List<Text> {
  Schedule.of(plan).visits.map(visit => {
    "{visit.trade} {visit.span.first - january(0)}-{visit.span.last - january(0)}"
  })
}

test "a shared visit waits until every room in it is dry" {
  plan = plan_of([
    [job("painter", 1, tie: 1), job("joiner")],
    [job("plasterer", 4, 4), job("painter", 2, tie: 1)],
  ])
  expect dated(plan) == ["plasterer 11-14", "painter 19-21", "joiner 20-20"]
}

test "a trade that's waiting for one room works in another" {
  plan = plan_of([[job("plasterer", 1, 7), job("painter")], [job("painter")], [job("painter")]])
  expect dated(plan) == ["plasterer 11-11", "painter 11-11", "painter 12-12", "painter 19-19"]
}

test "two visits that wait for each other are refused" {
  (plumber, tiler) = (job("plumber", tie: 1), job("tiler", tie: 2))
  expect Schedule.of(plan_of([[plumber, tiler], [tiler, plumber]])) fails :circle(Circle {
    waits: [Wait { room: 1, earlier: 0, later: 1 }, Wait { room: 0, earlier: 0, later: 1 }],
  })
}

test "jobs in one room share a visit only if nothing comes between them" {
  tied = job("tiler", tie: 1)
  expect dated(plan_of([[tied, tied]])) == ["tiler 11-12"]
  expect dated(plan_of([[tied, job("plumber"), tied]])) fails :circle(_)
  expect dated(plan_of([[job("tiler", 1, 1, tie: 1), tied]])) fails :circle(_)
}

test "an empty plan has no visits and no last day" {
  expect Schedule.of(plan_of([[], []])).last_day() is none and dated(plan_of([])).is_empty()
}

// What follows is a slow model, which counts days one by one and uses none of the code above.

fn share_a_visit(plan: Plan, a: Place, b: Place) -> Bool {
  a == b or (plan.job(a).tie is not none and plan.job(a).tie == plan.job(b).tie)
}

// Crosses off visits that wait for nothing, until none is left or none can go.
fn can_be_carried_out(plan: Plan) -> Bool {
  var left = plan.places()
  while not left.is_empty() {
    free = left.find_where(one => {
      left.all(
        member => not share_a_visit(plan, one, member) or left.all(before => {
          before.room != member.room
            or before.step >= member.step
            or (share_a_visit(plan, one, before) and plan.job(before).drying_days == 0)
        })
      )
    }) else return false

    gone = copy left[free]
    left.retain(place => not share_a_visit(plan, gone, place))
  }

  true
}

fn is_real(plan: Plan, circle: Circle) -> Bool {
  for index, wait in circle.waits {
    next = circle.waits[(index + 1) % circle.waits.size]
    (earlier, later) = (at(wait.room, wait.earlier), at(wait.room, wait.later))
    can_follow_on = plan.rooms[wait.room].jobs[wait.earlier..wait.later].all(between => {
      between.tie is not none and between.tie == plan.job(later).tie and between.drying_days == 0
    })

    if earlier.step >= later.step or can_follow_on { return false }
    if not share_a_visit(plan, later, at(next.room, next.earlier)) { return false }
  }

  not circle.waits.is_empty()
}

test "a plan is refused exactly when it can't be carried out, with a real circle" (
  drawn: DrawnPlan,
) {
  plan = drawn.plan()
  _ = Schedule.of(plan) catch refusal {
    expect refusal is :circle(circle) and is_real(plan, circle) and not can_be_carried_out(plan)
    return
  }

  expect can_be_carried_out(plan)
}

test "a circle through every room is found, and is gone once any of its ties is" (ring: DrawnRing) {
  plan = ring.plan()
  expect refusal_of(plan) is some(:circle(circle))
    and is_real(plan, circle)
    and circle.waits.size == plan.rooms.size

  for place in plan.places().filter(listed => plan.job(listed).tie is not none) {
    var opened = copy plan
    opened.untie(place)
    expect Schedule.of(opened) succeeds
  }
}

type OtherFault = booked_visit(u8) | booked_job(u8) | other_trade | late_start

test "a circle is the reason that's given, whatever else is wrong with the plan" (
  ring: DrawnRing,
  is_closed: Bool,
  faults: List<(u8, OtherFault)>,
) {
  var plan = if is_closed { ring.plan() } else { ring.house.plan() }
  places = plan.places()
  if places.is_empty() { return }
  for (pick, fault) in faults.first_items(3) {
    place = places[Int(pick) % places.size]
    visit = places.filter(other => share_a_visit(plan, place, other))
    match fault {
      :booked_visit(day) => plan.book(visit, samples.date(january(day)))
      :booked_job(day) => plan.book([place], samples.date(january(day)))
      :other_trade => plan.job(place).trade = "roofer"
      :late_start => plan.start = samples.date(days.last_day)
    }
  }

  shows_circle = refusal_of(plan) is some(:circle(circle)) and is_real(plan, circle)
  expect shows_circle == not can_be_carried_out(plan)
}

fn weekday_from(earliest: Int) -> Int {
  var day = earliest
  while time.Date.from_day_number(day).weekday() > 5 { day += 1 }
  day
}

test "each visit has just its tied jobs, unbroken and as early as they can be" (drawn: DrawnPlan) {
  schedule = drawn.schedule()
  plan = schedule.plan
  var finished = Map<Place, Int>(), trade_left = Map<Text, Int>()
  for visit in schedule.visits {
    expect Set.of(visit.places)
      == Set.of(plan.places().filter(place => share_a_visit(plan, visit.places[0], place)))

    var day: Int = plan.start.day_number()
    if trade_left.get(visit.trade) is some(left) { day = left + 1 }
    for before, last in finished {
      if visit.places.any(place => place.room == before.room) { day = max(day, last + 1) }
    }

    expect visit.span.first == weekday_from(day)
    for place in visit.places {
      expect plan.job(place).trade == visit.trade and not finished.has(place)
      expect place.step == 0 or finished.has(at(place.room, place.step - 1))
      expect schedule.span(place).first == weekday_from(day)
      for _ in 0..plan.job(place).work_days { day = weekday_from(day) + 1 }
      expect schedule.span(place).last == day - 1
      finished[place] = day - 1 + plan.job(place).drying_days
    }

    expect visit.span.last == day - 1
    trade_left[visit.trade] = day - 1
  }

  expect finished.size == plan.places().size and schedule.last_day() == finished.values().max()
  expect schedule.visits.map(visit => visit.span.first).is_sorted()
}

fn leftmost_room(visit: Visit) -> Size { visit.places.map(place => place.room).sorted()[0] }

fn was_ready(schedule: Schedule, visit: Visit, day: Day) -> Bool {
  visit.places.filter(place => place.step > 0).all(place => {
    above = at(place.room, place.step - 1)
    visit.places.has(above)
      or schedule.span(above).last + schedule.plan.job(above).drying_days < day
  })
}

test "of the visits that are ready for a trade, the one furthest left gets it" (drawn: DrawnPlan) {
  schedule = drawn.schedule()
  for index, visit in schedule.visits {
    for later in schedule.visits[index + 1..] {
      if later.trade == visit.trade and was_ready(schedule, later, visit.span.first) {
        expect leftmost_room(visit) < leftmost_room(later)
      }
    }
  }
}

test "within a visit, the room that gains most comes first, and in a draw the one further left" (
  drawn: DrawnBookings,
) {
  schedule = drawn.schedule(drawn.house.jobs.size)
  for visit in schedule.visits {
    order = visit.places.map(place => {
      own = visit.places.filter(other => other.room == place.room)
      (first, last) = (schedule.span(own[0]).first, schedule.finish_day(own[own.size - 1]))
      before = by_hand.working_at_dawn(schedule, place.room, first)
      after = by_hand.working_at_dawn(schedule, place.room, last + 1)
      (before - after, place.room, place.step)
    })

    expect order.is_sorted()
  }
}
