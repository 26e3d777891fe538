import json
import ./by_hand
import ./outages { Hardship }
import ./plans { Effect, Facility, Job, Plan, Room }
import ./samples {
  DrawnBookings, DrawnPlan, Pick, at, date, january, job, plan_of, small_refit, tile,
}

fn trades_in_order(schedule: Schedule) -> Text {
  schedule.visits.map(visit => visit.trade).join(" ")
}

test "it passes over a tie that would rule out two others" {
  (plumber, tiler, painter) = (job("plumber"), job("tiler"), job("painter"))
  schedule = Schedule.of(plan_of([[plumber, tiler, painter], [tiler, painter, plumber]]))
  expect trades_in_order(combine(schedule)) == "plumber tiler painter plumber"
}

test "it staggers two bathrooms, though doing both at once would take fewer visits" {
  refit: List<Job> = [
    Job { ..job("plumber"), shower: :removes },
    job("tiler", 2),
    Job { ..job("plumber"), shower: :fits },
  ]
  var plan = plan_of([refit, refit])
  for edit room in plan.rooms { room.has_shower = true }
  combined = combine(Schedule.of(plan))
  expect trades_in_order(combined) == "plumber tiler plumber tiler plumber"
  expect Hardship.of(combined).shower == 0
}

const house: [u8] = embed "../examples/house.json"

test "the sample house needs 10 visits, and at most 22 days without its one shower" {
  combined = combine(Schedule.of(json.decode<Plan>(house)))
  expect combined.visits.size <= 10
  expect Hardship.of(combined).is_within(Hardship { sink: 0, shower: 22 })
}

// slow/two_bathrooms.stet tries every number of halls up to 20.
test "the sample house with an en suite and two more halls keeps a shower, in 12 visits" {
  set_time_limit(120s)
  var plan = json.decode<Plan>(house)
  (en_suite, hall) = (Room { ..plan.rooms[1], name: "En suite" }, plan.rooms[2])
  plan.rooms += each([en_suite, hall, hall], [hall, hall, en_suite])
  combined = combine(Schedule.of(plan))
  expect combined.visits.size <= 12 and Hardship.of(combined) == Hardship { sink: 0, shower: 0 }
}

// README.md gives this as a limit, so a search that does better should take it out of there.
test "two sample bathrooms with no other room are left a day without a shower" {
  var plan = json.decode<Plan>(house)
  plan.rooms = [plan.rooms[1], plan.rooms[1]]
  expect Hardship.of(combine(Schedule.of(plan))).shower == 1
}

test "seven rooms that each take six steps of one ten-step routine need just ten visits" {
  lanes = """
    plumber joiner plasterer joiner painter electrician
    plumber joiner joiner tiler plumber electrician
    joiner joiner plumber painter electrician floorer
    plumber joiner plumber painter electrician floorer
    joiner electrician plasterer joiner painter electrician
    plumber joiner plasterer joiner plumber electrician
    plumber joiner joiner plumber painter floorer
    """
  plan = plan_of(lanes.lines().map(lane => lane.words().map(trade => job(trade))))
  expect combine(Schedule.of(plan)).visits.size == 10
}

test "a plan with no jobs is left alone" {
  expect combine(Schedule.of(plan_of([[]]))).plan == plan_of([[]])
}

test "it keeps the jobs and the owner's ties, and adds no day without" (
  drawn: DrawnPlan,
  is_narrow: Bool,
) {
  before = drawn.with_first_jobs(12).schedule()
  if before.visits.is_empty() { return }
  after = if is_narrow { best_found(before, 1) } else { combine(before) }

  expect Hardship.of(after).sink <= Hardship.of(before).sink
  expect Hardship.of(after).shower <= Hardship.of(before).shower
  expect after.plan.places() == before.plan.places() and suggest(after).is_empty()
  for visit in before.visits {
    for place in visit.places {
      expect after.visit_index(place) == after.visit_index(visit.places[0])
      expect Job { ..after.plan.job(place), tie: none }
        == Job { ..before.plan.job(place), tie: none }
    }
  }
}

test "it combines the rest around a booked visit" {
  combined = combine(Schedule.of(small_refit([(tile, 18)])))
  expect combined.visits.size == 6 and combined.is_booked(tile)
  expect combined.span(tile).short_text() == "Mon 18 Jan – Tue 19 Jan"
}

test "it makes a tie that would break a booking, if a second tie mends that" {
  first: List<Job> = [Job { ..job("plumber", 1, 4), sink: :swaps }, job("plumber"), job("plumber")]
  var plan =
    plan_of([[job("tiler"), Job { ..job("plumber"), sink: :fits }], first, [job("plumber", 5)]])
  plan.book([at(1, 1)], date(january(20)))
  before = Schedule.of(plan)
  expect with_tie(before, at(0, 1), at(1, 0)) is none
  expect combine(before).visits.size == 4
}

test "it leaves every booked visit as it was" (drawn: DrawnBookings) {
  before = drawn.with_first_wishes(4).schedule(12)
  after = combine(before)
  expect by_hand.booked_visits(after) == by_hand.booked_visits(before) and suggest(after).is_empty()
}

// How many of the two facilities are ever out, then the visits, and then the days without.
fn score(schedule: Schedule) -> (Int, Int, Int) {
  hardship = Hardship.of(schedule)
  (
    min(hardship.sink, 1) + min(hardship.shower, 1),
    schedule.visits.size,
    hardship.sink + hardship.shower,
  )
}

// Tries every way to share the jobs from `next` on among their trades' visits, and returns the
// best score.
fn best_possible(edit plan: Plan, next: Size, limit: Hardship) -> (Int, Int, Int)? {
  places = plan.places()
  if next == places.size {
    schedule = Schedule.of(plan) catch _ { return none }
    hardship = Hardship.of(schedule)
    if hardship.sink > limit.sink or hardship.shower > limit.shower { return none }
    return score(schedule)
  }

  var results = List<(Int, Int, Int)>()
  for leader in 0..=next {
    if leader < next and plan.job(places[leader]).tie != leader { continue }
    if plan.job(places[leader]).trade != plan.job(places[next]).trade { continue }
    if leader < next and [leader, next].any(i => plan.job(places[i]).booked is not none) {
      continue
    }

    plan.job(places[next]).tie = leader
    if best_possible(edit plan, next + 1, limit) is some(found) { results.push(found) }
  }

  results.min()
}

test "for a small house it does as well as trying every set of ties" (drawn: DrawnPlan) {
  before = drawn.with_first_jobs(7).without_ties().schedule()
  after = combine(before)
  var plan = copy before.plan
  expect best_possible(edit plan, 0, Hardship.of(before)) == score(after)
}

test "with bookings it also does as well as trying every set of ties" (drawn: DrawnBookings) {
  untied = DrawnBookings { ..drawn, house: drawn.house.without_ties() }
  before = untied.with_first_wishes(2).schedule(7)
  var plan = copy before.plan
  expect best_possible(edit plan, 0, Hardship.of(before)) == score(combine(before))
}

// `rooms` has a bit for each of the other rooms that needs this job too.
data RoutineJob { trade: u8, work: Pick, drying: Pick, rooms: u8 }

// The larger the house, the narrower its search, so this gives a small house the narrowest.
test "rooms that need only some of another room's jobs cost no further call-out" (
  drawn: List<RoutineJob>,
  position: u8,
) {
  var routine = List<Job>(), lanes = List.filled(8, List<Job>())
  for step in drawn.first_items(10) {
    work = job("trade {step.trade % 5}", 1 + step.work, step.drying)
    routine.push(work)
    for room, edit lane in lanes {
      if (Int(step.rooms) >> room) % 2 == 1 { lane.push(work) }
    }
  }

  if routine.is_empty() { return }
  lanes.insert(position % 9, routine)
  alone = combine(Schedule.of(plan_of([routine])))
  original = Candidate.original(Schedule.of(plan_of(lanes)))
  expect search_from_scratch(original, 1).schedule.visits.size == alone.visits.size
}

// One refit can follow the other, with the plumber ending the first and beginning the second.
test "two rooms with the same refit are staggered at the least cost, among any other rooms" (
  drawn: List<RoutineJob>,
  positions: [u8; 2],
  facility: Facility,
  is_removed_by_plumber: Bool,
) {
  steps = [RoutineJob { trade: 0, work: 0, drying: 0, rooms: 255 }] + drawn.first_items(4)
  var refit: List<Job> = [job("plumber")], plan = plan_of(List.filled(4, List<Job>()))
  if not is_removed_by_plumber { refit.push(job("laborer")) }
  refit[refit.size - 1].set_effect(facility, :removes)
  for step in steps {
    work = job("trade {step.trade % 5}", 1 + step.work, step.drying)
    refit.push(work)
    for index, edit room in plan.rooms {
      if (Int(step.rooms) >> index) % 2 == 1 { room.jobs.push(work) }
    }
  }

  refit.push(job("plumber"))
  refit[refit.size - 1].set_effect(facility, :fits)
  bathroom = Room { name: "Bathroom", has_sink: true, has_shower: true, jobs: refit }
  for position in positions { plan.rooms.insert(position % 5, copy bathroom) }

  alone = combine(Schedule.of(plan_of([refit])))
  combined = best_found(Schedule.of(plan), 1)
  expect Hardship.of(combined).total() == 0 and combined.visits.size == 2 * alone.visits.size - 1
}

fn Job.set_effect(edit self, facility: Facility, effect: Effect) {
  match facility {
    :sink => @sink = effect
    :shower => @shower = effect
  }
}

test "two kitchens and two bathrooms are both staggered, even by the narrowest search" {
  var plan = plan_of([])
  for (facility, fitter) in [(Facility.sink, "joiner"), (Facility.shower, "plumber")] {
    var jobs: List<Job> = [job(fitter), job("plasterer"), job("tiler"), job(fitter)]
    jobs[0].set_effect(facility, :removes)
    jobs[3].set_effect(facility, :fits)
    room = Room { name: "Room", has_sink: facility is :sink, has_shower: facility is :shower, jobs }
    plan.rooms.grow_by(2, room)
  }

  combined = best_found(Schedule.of(plan), 1)
  expect Hardship.of(combined).total() == 0 and combined.visits.size == 10
}
